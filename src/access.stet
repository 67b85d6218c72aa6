// Who may see and do what. Queries and mutations get their rows from these functions, and don't
// test the user themselves. An export that takes `Staff` is for producers alone.
import ../share/slot { Slot }
import ./state { State }

// All that a listener may know of a segment.
pub data Listing { key id: Text, slot: Slot }

// The segments that haven't started, soonest first.
pub fn coming_segments(db: State, now: Moment) -> List<Listing> {
  coming = db.segments.all_by(it => it.start).after(now).to_list()
  coming.map(((id, segment)) => Listing { id, slot: segment.slot })
}
