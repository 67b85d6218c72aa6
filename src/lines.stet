// Adding a line to a greeting by its code, and editing or removing it. None of these is told whose
// line it is, since it's always the caller's.
import calls { Edit, Seen }
import server/backend { Now, Tx, User }
import server/private_rows { Private }
import ../share/wording { Line }
import ./access
import ./greetings { Celebration }
import ./state { State, WrittenLine, edits_segment, keeps_all_read }

pub data Invitation { celebration: Celebration, has_added: Bool }

export query invitation(user: User, db: State, now: Now, code: Text) -> Invitation {
  placement = access.placement_by_code(db, code)
  Invitation {
    celebration: Celebration.of(db, placement, now),
    has_added: db.lines.has((placement.id, user.id)),
  }
}

// Returns the greeting's id.
export mutation add(user: User, edit db: State, edit tx: Tx, code: Text, line: Line) -> Text {
  placement = access.placement_by_code(db, code)
  placement.check_open(tx.now)
  if db.lines.has((placement.id, user.id)) {
    fail calls.invalid("You already have a line in this greeting. You can edit that one.")
  }

  db.lines.insert((placement.id, user.id), Private(user.id, WrittenLine { line, added_at: tx.now }))
  placement.id
}

// This leaves the script alone. Saving clears the producer's note, even with the same words, since
// what they asked for may have been something else, such as payment.
export mutation change(
  user: User,
  edit db: State,
  edit tx: Tx,
  id: Text,
  line: Edit<Line>,
) -> Line {
  access.placement(db, user, id, :see).check_open(tx.now)
  saved = access.own_line(db, user, id)
  edited = WrittenLine { line: line.over(saved.line), added_at: saved.added_at }
  db.lines.put((id, user.id), Private(user.id, edited))
  edited.line
}

export mutation remove(user: User, edit db: State, id: Text, seen: Seen<Line>) {
  claim if succeeds {
    edits_segment(old db, db, id, it => it.without_line(id, user.id))
  }

  claim if succeeds and (old db).is_valid() { db.is_valid() and keeps_all_read(old db, db) }

  placement = access.placement(db, user, id, :remove_line)
  segment_id = placement.unfinished_in()
  seen.check_unchanged(access.own_line(db, user, id).line)
  db.lines.remove((id, user.id))
  _ = db.segments.update(segment_id, segment => { segment = segment.without_line(id, user.id) })
}
