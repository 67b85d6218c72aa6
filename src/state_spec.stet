// What claims about the saved data are written in. None of this is built.
part of state

// Rule 4 in NOTES.md. The proofs of the other rules about scripts rest on this.
pub spec fn State.is_valid(self) -> Bool {
  every id: Text { @is_valid_at(id) }
}

spec fn State.is_valid_at(self, segment_id: Str) -> Bool {
  segment = @segments.row(segment_id) else return true
  are_well_formed(segment.scripts) and are_placed(self, segment_id, segment.scripts)
}

pub proof fn new_state_is_valid() { claim State {}.is_valid() }

// Each booking that isn't canceled is held in its greeting's segment, and nothing else is held.
pub spec fn State.holds_each_booking(self) -> Bool {
  (every id: Text {
    if @greetings.row(id) is some(greeting)
        and greeting.segment_id is some(segment_id)
        and greeting.booked_words is some(words) {
      @segments.row(segment_id) is some(segment) and segment.holds.get(id) == words
    }
  })
    and every segment_id: Text {
      every id: Text {
        if @segments.row(segment_id) is some(segment) and segment.holds.get(id) is some(words) {
          @greetings.row(id)?.segment_id == segment_id and @greetings.row(id)?.booked_words == words
        }
      }
    }
}

pub proof fn new_state_holds_each_booking() { claim State {}.holds_each_booking() }

// Rule 13 in NOTES.md. A segment only knows its own holds, and this is about what the family
// booked.
pub proof fn nothing_is_approved_beyond_a_booking(db: State, id: Text, segment_id: Text) {
  require db.is_valid() and db.holds_each_booking()
  claim if db.greetings.row(id)?.booked_words is some(booked)
      and db.segments.row(segment_id) is some(segment) {
    every script in segment.scripts {
      if script.greeting_ids.has(id) { own_words(script, id) <= booked }
    }
  }
}

// Each script's greetings are in this segment, and each of its lines is one that they still have.
spec fn are_placed(db: State, segment_id: Str, scripts: [Script]) -> Bool {
  (every id: Text {
    if is_scripted(scripts, id) { db.greetings.row(id)?.segment_id == segment_id }
  })
    and every line: ScriptLine {
      if is_read_out(scripts, line) {
        db.greetings.row(line.greeting_id)?.segment_id == segment_id
          and db.lines.row((line.greeting_id, line.author_id)) is not none
      }
    }
}

// All that has gone is the user's own line, or belongs to a greeting that they host.
spec fn takes_only_own(db: State, user_id: Str, was: [Script], now: [Script]) -> Bool {
  (every id: Text {
    if is_scripted(was, id) {
      is_scripted(now, id) or db.greetings.row(id)?.host_id == user_id
    }
  })
    and every line: ScriptLine {
      if is_read_out(was, line) {
        is_read_out(now, line)
          or line.author_id == user_id
          or not is_scripted(now, line.greeting_id)
      }
    }
}

// Any wording that's new is just what its author has saved.
pub spec fn adds_only_written(db: State, was: [Script], now: [Script]) -> Bool {
  every script in now {
    (had_introduction(was, script)
        or (script.greeting_ids.get(0) is some(id)
          and db.greetings.row(id)?.introduction == script.introduction))
      and every line in script.lines {
        is_read_out(was, line) or db.written_line(line.greeting_id, line.author_id) == line.line
      }
  }
}

// No greeting has been put under an introduction for an occasion that its host didn't ask for.
pub spec fn suits_occasions(db: State, was: [Script], now: [Script]) -> Bool {
  every script in now {
    every id in script.greeting_ids {
      db.greetings.row(id)?.introduction.occasion == script.introduction.occasion
        or any earlier in was {
          earlier.introduction.occasion == script.introduction.occasion
            and earlier.greeting_ids.has(id)
        }
    }
  }
}

// The segment that the greeting was in has had this edit, and no other segment has had any.
pub spec fn edits_segment(
  before: State,
  after: State,
  greeting_id: Str,
  edited: fn(Segment) -> Segment,
) -> Bool {
  id = before.greetings.row(greeting_id)?.segment_id else return false
  was = before.segments.row(id) else return false
  after.segments.differs_only_at(before.segments, id) and after.segments.row(id) == edited(was)
}

// No script that was read has changed, in any segment.
pub spec fn keeps_all_read(before: State, after: State) -> Bool {
  every id: Text {
    if before.segments.row(id) is some(was) and after.segments.row(id) is some(now) {
      was.scripts == now.scripts or keeps_read_scripts(was.scripts, now.scripts)
    }
  }
}

// No segment has gained any wording, or lost a greeting or a line.
pub spec fn keeps_wording(before: State, after: State) -> Bool {
  if before.is_valid() {
    every segment_id: Text {
      match (before.segments.row(segment_id), after.segments.row(segment_id)) {
        (some(was), some(now)) =>
          adds_no_wording(was.scripts, now.scripts) and loses_nothing(was.scripts, now.scripts)
        (was, now) => was is none and now is none
      }
    }
  }
}

spec fn loses_nothing(was: [Script], now: [Script]) -> Bool {
  (every id: Text {
    if is_scripted(was, id) { is_scripted(now, id) }
  })
    and every line: ScriptLine {
      if is_read_out(was, line) { is_read_out(now, line) }
    }
}

spec fn State.sells_twice(self, a: Str, b: Str) -> Bool {
  a != b
    and @segments.row(a) is some(first)
    and @segments.row(b) is some(second)
    and share_airtime(first.slot, second.slot)
}

// Any two segments that overlap did so before.
pub spec fn adds_no_overlap(before: State, after: State) -> Bool {
  every a: Text {
    every b: Text {
      if after.sells_twice(a, b) { before.sells_twice(a, b) }
    }
  }
}

// A line as its author last saved it.
pub spec fn State.written_line(self, greeting_id: Str, author_id: Str) -> Line? {
  inside(try @lines.row((greeting_id, author_id))).line
}

pub spec fn State.price_of(self, id: Str) -> Price? { inside(try @orders.row(id)).price }

pub spec fn State.is_unpaid(self, id: Str) -> Bool {
  @orders.row(id) is some(row) and not inside(row).is_paid and inside(row).amount_paid == 0
}

// Whether the orders and lines are the same as in `was`, apart from the producer's notes.
pub spec fn State.differs_only_in_notes(self, was: State) -> Bool {
  (every id: Text {
    match (was.orders.row(id), @orders.row(id)) {
      (some(earlier), some(row)) => row.owner == earlier.owner
        and inside(row) == Order { ..inside(earlier), note: inside(row).note }
      (earlier, row) => earlier is none and row is none
    }
  })
    and every key: LineKey {
      @lines.row(key) == was.lines.row(key)
        or (@lines.row(key)?.owner == key.1
          and @written_line(key.0, key.1) == was.written_line(key.0, key.1))
    }
}
