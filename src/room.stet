// Whether a segment has room for a greeting that's being ordered or moved there.
import calls
import ../share/airtime { BookedWords, seconds_for }
import ../share/wording { Introduction, Line }
import ./access { Listing }
import ./placement { Placement }

// Two counts of words, which each have to fit in the free seconds. A greeting from before bookings
// has nothing `booked`. `wording` is the words that have to be cut if they don't fit, since it
// wouldn't be enough to book fewer.
pub type Need { booked: BookedWords?, wording: Int }

pub fn Need.of_order(booked: BookedWords, introduction: Introduction, line: Line) -> Need {
  Need { booked, wording: introduction.words() + line.words() }
}

// A producer may mean to join it to a script, so only its booking has to fit. That can't go below
// its approved words.
pub fn Need.of_producers_move(placement: Placement) -> Need {
  booked = placement.booked_words else return Need { booked: none, wording: 0 }
  Need { booked, wording: placement.approved_words() }
}

// A host needs the same, and room for their introduction and their `line` as last saved.
pub fn Need.of_hosts_move(placement: Placement, line: Line) -> Need {
  Need { booked, wording } = Need.of_producers_move(placement)
  Need { booked, wording: max(wording, placement.introduction.words() + line.words()) }
}

pub fn check_room(listing: Listing, need: Need) {
  claim succeeds
    == (max(need.booked else 0, need.wording) * 60 <= listing.seconds_free * listing.slot.speed)

  (free, speed) = (listing.seconds_free, listing.slot.speed)
  held = if need.booked is some(words) { seconds_for(words, speed) } else { 0 }
  spoken = seconds_for(need.wording, speed)
  advice = advice_for(held > free, spoken > free) else return
  needed = max(held, spoken)
  fail calls.invalid(
    "This needs {needed.with_noun("second", "seconds")}, and that segment has {free} free. That's {needed - free} too few. {advice}, or choose another segment."
  )
}

table advice_for(is_booking_over: Bool, is_wording_over: Bool) -> Str? {
  true  | false => "Book fewer words"
  false | true  => "Shorten the wording"
  true  | true  => "Shorten the wording and book fewer words"
  false | false => none
}
