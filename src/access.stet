// Who may see and do what. Queries and mutations get their rows from these functions, and don't
// test the user themselves. An export that takes `Staff` is for producers alone.
import calls
import server/backend { Staff }
import ../share/slot { Slot }
import ./segment { Segment }
import ./state { State }

// ## Segments

// All that a listener may know of a segment.
pub data Listing { key id: Text, slot: Slot, seconds_left: Int }

pub fn Listing.new(id: Str, segment: Segment) -> Listing {
  Listing { id, slot: segment.slot, seconds_left: segment.seconds_left() }
}

// The segments that haven't started, soonest first.
pub fn coming_segments(db: State, now: Moment) -> List<Listing> {
  db.segments.all_by(it => it.start).after(now).map(row => Listing(row.key(), row.value()))
}

// A whole segment has every family's script.
pub fn segment(db: State, _: Staff, id: Str) -> Segment {
  db.segments.get(id) else fail calls.not_found("That segment has been deleted.")
}
