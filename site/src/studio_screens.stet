// The producers' lists of segments.
import icons { Icon }
import ../../share/lagos
import ../../src/schedule
import ../../src/studio { Overview }
import ./layout { Shell }
import ./meter { Meter }
import ./segment_forms { NewSegment }

view StudioScreen() at "/studio" in Shell {
  live segments = await Server.studio.from_today()
  live suggestion = await Server.schedule.suggestion()
  var is_adding = false

  <title>"Studio"</title>
  <header>
    <hgroup><h1>"Studio"</h1><p>"Today's segments, and those to come."</p></hgroup>
    <a class="button ghost" href="/earlier">"Earlier segments"</a>
    <button class="primary" on.click={@is_adding = true}>
      <Icon name={icons.plus}/>"New segment"
    </button>
  </header>
  <SegmentList segments={@segments} empty="Add a segment, and listeners can start ordering."/>
  if @is_adding {
    <NewSegment suggestion={@suggestion} on.close={@is_adding = false}/>
  }
}

view EarlierScreen(cursor: Text = "") at "/earlier" in Shell {
  live page = await Server.studio.earlier(cursor)

  <title>"Earlier segments"</title>
  <header>
    <h1>"Earlier segments"</h1>
    <a class="button ghost" href="/studio">"Back to the studio"</a>
  </header>
  <SegmentList segments={@page.segments} empty="There are none before today."/>
  if @page.next is some(next) { <a href="/earlier?cursor={next}">"Older still"</a> }
}

view SegmentList(segments: List<Overview>, empty: Str) {
  if segments.is_empty() { <p class="empty">{empty}</p> }
  <ul class="segments">
    for segment in segments key segment.listing.id { <SegmentRow segment={segment}/> }
  </ul>
}

view SegmentRow(segment: Overview) {
  live slot = segment.listing.slot

  <li class="card">
    <div class="calendar" aria-hidden="true">
      <small>{lagos.weekday(@slot.day).first_bytes(3)}</small>
      <strong>{@slot.day.day}</strong>
    </div>
    <div>
      <a class="cover" href="/studio/{segment.listing.id}">{@slot.when()}</a>
      if segment.to_review > 0 {
        <span class="badge warning">"{segment.to_review} to review"</span>
      }
      <p class="muted">
        "{@slot.name} · {segment.scripts.with_noun("script", "scripts")}"
        if segment.read > 0 { ", {segment.read} read" }
      </p>
    </div>
    <Meter listing={segment.listing} left={segment.seconds_left}/>
  </li>
}
