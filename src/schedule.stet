// The list of segments, which producers keep and listeners choose from.
import calls
import server/backend { Staff, Tx, User }
import ../share/slot { Slot }
import ./access { Listing }
import ./segment { Segment }
import ./state { State }

export query coming(_: User, db: State, now: backend.Now) -> List<Listing> {
  access.coming_segments(db, now)
}

export mutation add(_: Staff, edit db: State, edit tx: Tx, slot: Slot) -> Text {
  check_is_ahead(slot, tx.now)
  id = tx.new_id()
  db.segments.insert(id, Segment { slot })
  id
}

fn check_is_ahead(slot: Slot, now: Moment) {
  if slot.has_started(now) {
    fail calls.invalid("That time has already passed in Nigeria.")
  }
}
