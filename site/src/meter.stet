// How much of a segment's airtime is free.
import ../../share/airtime
import ../../src/access { Listing }

// Only producers are sent the seconds that the scripts have `left`.
pub view Meter(listing: Listing, title: Str? = none, left: Int? = none) {
  live length = listing.slot.length
  live used = @length - listing.seconds_free

  <div class="meter" class.tight={listing.seconds_free * 5 < @length}>
    if title is some(text) { <h3 class="eyebrow">{text}</h3> }
    <div class="track" aria-hidden="true">
      <span style.width="{share_of(@used, @length)}%"></span>
    </div>
    <p>
      <strong>
        if listing.seconds_free == 0 { "Full" } else { "{seconds(listing.seconds_free)} free" }
      </strong>
      <span class="muted">" of {airtime.clock(@length)}"</span>
      if left is some(count) { <span class="muted">" · {count} left"</span> }
    </p>
  </div>
}

// For a select in which a segment is chosen.
pub view SegmentOptions(listings: List<Listing>) {
  for listing in listings {
    <option value={listing.id}>
      "{listing.slot.when()} ({seconds(listing.seconds_free)} free)"
    </option>
  }
}

// As a percentage.
pub fn share_of(part: Int, whole: airtime.Length) -> F64 { F64(part) * 100.0 / F64(whole) }

pub fn seconds(count: Int) -> Text { count.with_noun("second", "seconds") }

pub fn words(count: Int) -> Text { count.with_noun("word", "words") }
