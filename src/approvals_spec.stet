// What the claims in approvals.stet are written in. None of this is built.
part of approvals

spec fn is_waiting(piece: Piece) -> Bool { piece.review is :waiting | :edit_waiting }

// The segments differ only by these pieces of the greeting that the producer saw.
spec fn approves_just(
  before: State,
  after: State,
  greeting_id: Str,
  placed_in: Text?,
  pieces: [Piece],
) -> Bool {
  segment_id = placed_in else return false
  was = before.segments.row(segment_id) else return false
  now = after.segments.row(segment_id) else return false
  after.segments.differs_only_at(before.segments, segment_id)
    and now.slot == was.slot
    and now.sponsor_message == was.sponsor_message
    and gains_just(was.scripts, now.scripts, greeting_id, pieces)
    and are_in_script(now.scripts, greeting_id, pieces)
}

// Only the greeting's own script differs, and only by these pieces. If it had none, it may have
// one at the end.
spec fn gains_just(was: [Script], now: [Script], greeting_id: Str, pieces: [Piece]) -> Bool {
  was.size <= now.size <= was.size + 1
    and every i, earlier in was {
      if earlier.greeting_ids.has(greeting_id) {
        is_reworded(earlier, now[i], greeting_id, pieces)
      } else {
        now[i] == earlier
      }
    }
    and if now.size > was.size {
      is_started(now[was.size], greeting_id, pieces)
        and every earlier in was { not earlier.greeting_ids.has(greeting_id) }
    }
}

spec fn is_reworded(was: Script, now: Script, greeting_id: Str, pieces: [Piece]) -> Bool {
  now.greeting_ids == was.greeting_ids
    and now.read_at == was.read_at
    and (now.introduction == was.introduction
      or (was.greeting_ids.get(0) == greeting_id and has_introduction(pieces, now.introduction)))
    and every line in now.lines { was.lines.has(line) or has_line(pieces, greeting_id, line) }
    and every line in was.lines { now.lines.has(line) or replaces(pieces, greeting_id, line) }
}

spec fn is_started(script: Script, greeting_id: Str, pieces: [Piece]) -> Bool {
  script.greeting_ids == [greeting_id]
    and script.read_at is none
    and has_introduction(pieces, script.introduction)
    and every line in script.lines { has_line(pieces, greeting_id, line) }
}

spec fn has_introduction(pieces: [Piece], introduction: Introduction) -> Bool {
  any piece in pieces {
    piece.wording is :introduction(written) and written == introduction
  }
}

spec fn has_line(pieces: [Piece], greeting_id: Str, it: ScriptLine) -> Bool {
  it.greeting_id == greeting_id and any piece in pieces {
    piece.wording is :line(author_id, line) and author_id == it.author_id and line == it.line
  }
}

spec fn replaces(pieces: [Piece], greeting_id: Str, it: ScriptLine) -> Bool {
  it.greeting_id == greeting_id and any piece in pieces {
    piece.wording is :line(author_id, _) and author_id == it.author_id
  }
}

spec fn are_in_script(scripts: [Script], greeting_id: Str, pieces: [Piece]) -> Bool {
  every piece in pieces {
    any script in scripts { has_wording(script, greeting_id, piece.wording) }
  }
}

spec fn has_wording(script: Script, greeting_id: Str, wording: Wording) -> Bool {
  script.greeting_ids.has(greeting_id) and match wording {
    :introduction(introduction) => script.introduction == introduction
    :line(author_id, line) => script.lines.has(ScriptLine { greeting_id, author_id, line })
  }
}

// A line needs a script, an introduction needs to lead its own, and no piece may undo another.
spec fn can_all_go_in(scripts: [Script], greeting_id: Str, pieces: [Piece]) -> Bool {
  has_place = if every script in scripts { not script.greeting_ids.has(greeting_id) } {
    pieces.get(0)?.wording is some(:introduction(_))
  } else {
    (any script in scripts { script.greeting_ids.get(0) == greeting_id })
      or every piece in pieces { piece.wording is :line(_, _) }
  }

  has_place and every a in pieces {
    every b in pieces { agree(a.wording, b.wording) }
  }
}

spec fn agree(a: Wording, b: Wording) -> Bool {
  match (a, b) {
    (:introduction(_), :introduction(_)) => a == b
    (:line(author_a, _), :line(author_b, _)) => author_a != author_b or a == b
    else => true
  }
}

// The introduction and then the lines, each as its author last saved it.
spec fn are_as_written(db: State, placement: Placement, pieces: [Piece]) -> Bool {
  pieces.size > 0
    and pieces[0].wording == :introduction(placement.introduction)
    and (pieces[0].review is :shared) == placement.is_joined()
    and (placement.script is not none
      or placement.listing is none
      or pieces[0].review is :waiting | :sent_back(_))
    and every i in 1..pieces.size {
      pieces[i].wording is :line(author_id, line)
        and db.written_line(placement.id, author_id) == line
    }
}

// Each is as its author last saved it. An introduction comes first, and isn't a shared one.
spec fn can_be_approved(db: State, placement: Placement, pieces: [Piece]) -> Bool {
  every i, piece in pieces {
    match piece.wording {
      :introduction(introduction) =>
        i == 0 and introduction == placement.introduction and not placement.is_joined()
      :line(author_id, line) => db.written_line(placement.id, author_id) == line
    }
  }
}

proof fn approval_keeps_rules(
  db: State,
  placement: Placement,
  pieces: [Piece],
  was: [Script],
  now: [Script],
) {
  require can_be_approved(db, placement, pieces) and gains_just(was, now, placement.id, pieces)
  require db.greetings.row(placement.id)?.introduction == placement.introduction
  claim if is_open(was, placement.id) {
    adds_only_written(db, was, now) and keeps_read_scripts(was, now)
  }
}

proof fn approval_suits_occasions(
  db: State,
  placement: Placement,
  pieces: [Piece],
  was: [Script],
  now: [Script],
) {
  require can_be_approved(db, placement, pieces) and gains_just(was, now, placement.id, pieces)
  require db.greetings.row(placement.id)?.introduction == placement.introduction
  require every script in was { not changes_shared_occasion(script, placement.id, pieces) }
  claim suits_occasions(db, was, now)

  prove every i, earlier in was {
    now[i].greeting_ids == earlier.greeting_ids
      and (now[i].introduction.occasion == earlier.introduction.occasion
        or (now[i].introduction == placement.introduction
          and earlier.greeting_ids == [placement.id]))
  }
}

spec fn less_wording(segment: Segment, greeting_id: Str, wording: Wording) -> Segment {
  if wording is :line(author_id, _) {
    segment.without_line(greeting_id, author_id)
  } else {
    segment.without_script(greeting_id)
  }
}
