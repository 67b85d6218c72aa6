// What everyone in a family sees of a greeting.
import ../../share/airtime
import ../../share/wording { Line }
import ../../src/greetings { Celebration, OwnOrder }
import ./badges { StageBadge }
import ./booking_views { WordsBooked }
import ./meter { Meter, seconds }
import ./script_view { ScriptText }
import ./warnings { LineWarning }
import ./wording_fields { OccasionIcon }

pub view CelebrationHeader(celebration: Celebration, children: view()) {
  live occasion = celebration.introduction.occasion

  <header class="celebration">
    <span class="emblem {@occasion.name}"><OccasionIcon occasion={@occasion}/></span>
    <hgroup>
      <h1>{celebration.introduction.celebrant}</h1>
      <p>
        "{@occasion.label} greeting, ordered by {celebration.host}"
        if celebration.listing is some(listing) { " · {listing.slot.when()} WAT" }
      </p>
    </hgroup>
    <StageBadge stage={celebration.stage}/>
    children()
  </header>
}

// `children` go beside the words that are booked.
pub view ScriptCard(celebration: Celebration, children: view()) {
  <div class="card stack paper" id="script">
    <h2 class="eyebrow">
      if celebration.stage is :read(_) { "As it was read" } else { "The script" }
    </h2>
    if celebration.reading is some(reading) {
      <ScriptText introduction={reading.introduction} lines={reading.lines}/>
      <p class="timing">"{reading.words} words · {seconds(reading.seconds)}"</p>
    } else if celebration.stage is :canceled {
      <p class="muted">"There's no script, since this greeting won't be read."</p>
    } else {
      <p class="muted">
        "Nothing is approved yet. Wording appears here as the producer approves it."
      </p>
    }
    if celebration.allowance is some(allowance) and celebration.stage is not :canceled {
      <div class="row booked">
        <WordsBooked allowance={allowance}/>
        children()
      </div>
    }
    if celebration.why_closed is none and celebration.listing is some(listing) {
      <Meter listing={listing} title="The whole segment"/>
    }
  </div>
}

// What a line that's being typed would add to the script. Until there's one, it's timed after just
// the introduction.
pub view LineCost(
  celebration: Celebration,
  line: Line?,
  in_place_of: Line? = none,
  order: OwnOrder? = none,
) {
  if line is some(typed) and celebration.listing is some(listing) {
    before = celebration.reading?.words else celebration.introduction.words()
    after = before - (in_place_of?.words() else 0) + typed.words()
    added = airtime.seconds_for(after, listing.slot.speed)
      - airtime.seconds_for(before, listing.slot.speed)
    <p class="timing" role="status">
      "{typed.words()} words · {if added < 0 { "saves" } else { "adds" }} {seconds(added.abs())}"
    </p>
    if celebration.allowance is not none {
      <LineWarning celebration={celebration} order={order} line={typed} in_place_of={in_place_of}/>
    } else if added > listing.seconds_free {
      <p class="alert warning">
        "That's more than the segment has free. A shorter line is likelier to be approved."
      </p>
    }
  }
}
