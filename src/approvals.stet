// Approving wording, and sending it back.
part approvals_spec

import calls { Seen }
import server/backend { Staff, User }
import server/private_rows { Private }
import ../share/wording { Introduction, Line }
import ./access
import ./placement { Placement, Review }
import ./script { Script, ScriptLine }
import ./segment {
  Segment, are_well_formed, is_open, is_read_out, is_scripted, keeps_read_scripts, rewords_only,
  with_introduction, with_line,
}
import ./state { State, WrittenLine, adds_only_written, edits_segment, suits_occasions }

pub type Note = state.Note

pub type Wording = introduction(Introduction) | line(author_id: Text, line: Line)

// Something that a listener has written, and where it stands.
pub data Piece { wording: Wording, review: Review }

// A greeting's introduction and then its lines, which is all that a decision depends on. If any of
// it has changed since the producer saw it, they have to look again. So nobody can slip in other
// words while Approve is being pressed.
pub data Submission { greeting_id: Text, segment_id: Text?, pieces: List<Piece> }

pub fn Submission.of(db: State, staff: Staff, placement: Placement) -> Submission {
  claim if succeeds {
    result.greeting_id == placement.id and result.segment_id == placement.listing?.id
  }

  claim if succeeds { are_as_written(db, placement, result.pieces) }

  user = User.of_staff(staff)
  review = placement.introduction_review(access.order(db, user, placement.id).note)
  var pieces: List<Piece> = [Piece { wording: :introduction(placement.introduction), review }]
  for author_id in access.authors(db, placement) {
    invariant are_as_written(db, placement, pieces)

    written = access.line(db, user, placement.id, author_id) else panic("producers see every line")
    wording: Wording = :line(author_id, written.line)
    pieces.push(Piece { wording, review: placement.line_review(author_id, written) })
  }

  Submission { greeting_id: placement.id, segment_id: placement.listing?.id, pieces }
}

// The pieces that wait for the producer. Lines can't be approved while a new greeting's
// introduction is back with its host.
pub fn Submission.waiting(self, placement: Placement) -> List<Piece> {
  if placement.script is none and @pieces[0].review is :sent_back(_) { return [] }
  @pieces.filter(piece => piece.review is :waiting | :edit_waiting)
}

fn Submission.piece_at(self, position: Int) -> Piece {
  piece = @pieces.get(position) else fail calls.invalid("That isn't part of this greeting.")
  if piece.review is :shared {
    fail calls.invalid("This greeting shares another's introduction, so its own isn't read.")
  }

  piece
}

// The scripts as they would be with these pieces approved. They may be too long.
pub fn with_pieces(scripts: [Script], greeting_id: Str, pieces: [Piece]) -> List<Script> {
  claim gains_just(scripts, result, greeting_id, pieces)
  claim rewords_only(scripts, result, greeting_id)
  claim if are_well_formed(scripts) { are_well_formed(result) }
  claim every id: Text {
    if is_scripted(result, id) { id == greeting_id or is_scripted(scripts, id) }
  }

  claim every line: ScriptLine {
    if is_read_out(result, line) {
      is_read_out(scripts, line) or has_line(pieces, greeting_id, line)
    }
  }

  spec can_go_in = can_all_go_in(scripts, greeting_id, pieces)
  claim if can_go_in { are_in_script(result, greeting_id, pieces) }

  var proposed: List<Script> = copy scripts
  for at, piece in pieces {
    invariant gains_just(scripts, proposed, greeting_id, pieces)
    invariant rewords_only(scripts, proposed, greeting_id)
    invariant if are_well_formed(scripts) { are_well_formed(proposed) }
    invariant if can_go_in { are_in_script(proposed, greeting_id, pieces[..at]) }

    proposed = match piece.wording {
      :introduction(introduction) => with_introduction(proposed, greeting_id, introduction)
      :line(author_id, line) => with_line(proposed, ScriptLine { greeting_id, author_id, line })
    }
  }

  proposed
}

// This works on a piece that was sent back too, if the producer changes their mind.
export mutation approve(staff: Staff, edit db: State, seen: Seen<Submission>, position: Int) {
  claim if succeeds {
    approves_just(old db, db, seen.value.greeting_id, seen.value.segment_id, [
      seen.value.pieces[position],
    ])
  }

  claim if succeeds and (old db).is_valid() {
    every id: Text {
      if (old db).segments.row(id) is some(was) and db.segments.row(id) is some(now) {
        was.scripts == now.scripts or adds_only_written(db, was.scripts, now.scripts)
      }
    }
  }

  placement = unchanged_placement(db, staff, seen)
  piece = seen.value.piece_at(position)
  put_in(edit db, staff, placement, [piece])
  set_note(edit db, staff, placement, piece.wording, none)
}

// Approves every piece that's waiting, or none of them if they don't fit.
export mutation approve_all(staff: Staff, edit db: State, seen: Seen<Submission>) {
  claim if succeeds {
    approves_just(
      old db,
      db,
      seen.value.greeting_id,
      seen.value.segment_id,
      seen.value.pieces.filter(is_waiting),
    )
  }

  placement = unchanged_placement(db, staff, seen)
  put_in(edit db, staff, placement, seen.value.waiting(placement))
}

// If the script has this wording, it's taken out. If this is an edit, the earlier wording stays
// unless the producer `drops_earlier` too. Otherwise an author could protect a line by editing it.
export mutation send_back(
  staff: Staff,
  edit db: State,
  seen: Seen<Submission>,
  position: Int,
  note: Note,
  drops_earlier: Bool = false,
) {
  spec id = seen.value.greeting_id
  claim if succeeds and seen.value.pieces.get(position) is some(shown) {
    if shown.review is :approved or drops_earlier {
      edits_segment(old db, db, id, it => less_wording(it, id, shown.wording))
    } else {
      identical(db.segments, (old db).segments)
    }
  }

  placement = unchanged_placement(db, staff, seen)
  piece = seen.value.piece_at(position)
  set_note(edit db, staff, placement, piece.wording, note)
  if piece.review is :approved or drops_earlier {
    take_out(edit db, staff, placement, piece.wording)
  }
}

// Returns the greeting, if it's as the producer saw it and hasn't been read or canceled.
pub fn unchanged_placement(db: State, staff: Staff, seen: Seen<Submission>) -> Placement {
  claim if succeeds {
    result.is_current(db)
      and result.id == seen.value.greeting_id
      and result.listing is some(listing)
      and listing.id == seen.value.segment_id
      and are_as_written(db, result, seen.value.pieces)
  }

  placement = access.placement(db, User.of_staff(staff), seen.value.greeting_id, :see)
  _ = placement.unfinished_in()
  seen.check_unchanged(Submission.of(db, staff, placement))
  placement
}

fn put_in(edit db: State, staff: Staff, placement: Placement, pieces: [Piece]) {
  proved require placement.is_current(db) and can_be_approved(db, placement, pieces)
  claim if succeeds {
    approves_just(old db, db, placement.id, placement.listing?.id, pieces)
  }

  claim identical(db, State { ..old db, segments: db.segments })
  claim if succeeds and (old db).is_valid() { db.is_valid() }
  claim if succeeds and (old db).is_valid() {
    placement.listing is some(listing)
      and (old db).segments.row(listing.id) is some(was)
      and db.segments.row(listing.id) is some(now)
      and adds_only_written(db, was.scripts, now.scripts)
      and suits_occasions(db, was.scripts, now.scripts)
      and keeps_read_scripts(was.scripts, now.scripts)
  }

  segment_id = placement.unfinished_in()
  saved = access.segment(db, staff, segment_id)
  scripts = saved.scripts
  proposed = with_pieces(scripts, placement.id, pieces)
  proof approval_keeps_rules(db, placement, pieces, scripts, proposed)
  if not proposed.any(script => script.has(placement.id)) {
    fail calls.invalid("Approve the introduction first.")
  }

  if scripts.any(script => changes_shared_occasion(script, placement.id, pieces)) {
    fail calls.invalid(
      "A birthday and a wedding can't share an introduction. Separate the other orders first."
    )
  }

  proof approval_suits_occasions(db, placement, pieces, scripts, proposed)
  db.segments.put(segment_id, saved.with_approved(placement.id, proposed))
}

fn changes_shared_occasion(script: Script, greeting_id: Str, pieces: [Piece]) -> Bool {
  script.has(greeting_id) and script.greeting_ids.size > 1 and pieces.any(piece => {
    piece.wording is :introduction(edited) and edited.occasion != script.introduction.occasion
  })
}

fn take_out(edit db: State, staff: Staff, placement: Placement, wording: Wording) {
  segment_id = placement.unfinished_in()
  segment = access.segment(db, staff, segment_id)
  trimmed = match wording {
    :introduction(_) => segment.without_script(placement.id)
    :line(author_id, _) => segment.without_line(placement.id, author_id)
  }

  db.segments.put(segment_id, trimmed)
}

fn set_note(edit db: State, staff: Staff, placement: Placement, wording: Wording, note: Note?) {
  claim identical(db, State { ..old db, orders: db.orders, lines: db.lines })
  claim db.differs_only_in_notes(old db)

  match wording {
    :introduction(_) => access.set_order_note(edit db, staff, placement.id, note)
    :line(author_id, _) => {
      written = access.line(db, User.of_staff(staff), placement.id, author_id)
        else panic("the submission has this line")
      db.lines.put((placement.id, author_id), Private(author_id, WrittenLine { ..written, note }))
    }
  }
}
