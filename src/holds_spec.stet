// What the claims in holds.stet are written in, and why they hold. None of this is built.
part of segment

// The fewest whole seconds in which so many words can be read.
spec fn time_for(words: Int, speed: Speed) -> Int {
  claim (result - 1) * speed < words * 60 <= result * speed

  (words * 60).ceil_div(speed)
}

spec fn all_words(script: Script) -> Int {
  script.introduction.typed_words() + script.lines.sum(it => it.line.typed_words())
}

// A greeting's lines, and the introduction if that's its own.
pub spec fn own_words(script: Script, greeting_id: Str) -> Int {
  is_own = script.greeting_ids.get(0) == greeting_id and not script.is_inherited
  (if is_own { script.introduction.typed_words() } else { 0 })
    + script.lines.sum(it => if it.greeting_id == greeting_id { it.line.typed_words() } else { 0 })
}

spec fn uncovered_words(script: Script, holds: Holds) -> Int {
  is_covered = script.greeting_ids.get(0) is some(id) and holds.has(id) and not script.is_inherited
  (if is_covered { 0 } else { script.introduction.typed_words() })
    + script.lines.sum(it => if holds.has(it.greeting_id) { 0 } else { it.line.typed_words() })
}

spec fn time_taken(scripts: [Script], speed: Speed) -> Int {
  scripts.sum(script => time_for(all_words(script), speed))
}

spec fn uncovered_time(scripts: [Script], holds: Holds, speed: Speed) -> Int {
  scripts.sum(script => time_for(uncovered_words(script, holds), speed))
}

spec fn time_booked(holds: Holds, speed: Speed) -> Int {
  holds.values().sum(words => time_for(words, speed))
}

spec fn time_held(scripts: [Script], holds: Holds, speed: Speed) -> Int {
  time_booked(holds, speed) + uncovered_time(scripts, holds, speed)
}

pub spec fn are_within_bookings(scripts: [Script], holds: Holds) -> Bool {
  every script in scripts {
    every id in script.greeting_ids {
      if holds.get(id) is some(booked) { own_words(script, id) <= booked }
    }
  }
}

spec fn is_released(holds: Holds, rest: Holds, greeting_id: Str) -> Bool {
  every id: Text {
    rest.get(id) == if id == greeting_id { none } else { holds.get(id) }
  }
}

// All that differs is this greeting's own wording. Any script that's new has nobody else's.
pub spec fn rewords_only(was: [Script], now: [Script], greeting_id: Str) -> Bool {
  was.size <= now.size and every i, script in now {
    if i < was.size {
      keeps_others(was[i], script, greeting_id)
    } else {
      script.greeting_ids == [greeting_id]
        and not script.is_inherited
        and keeps_other_lines([], script.lines, greeting_id)
    }
  }
}

spec fn keeps_others(was: Script, now: Script, greeting_id: Str) -> Bool {
  now.greeting_ids == was.greeting_ids
    and keeps_other_lines(was.lines, now.lines, greeting_id)
    and ((now.introduction == was.introduction and now.is_inherited == was.is_inherited)
      or (now.greeting_ids.get(0) == greeting_id and not now.is_inherited))
}

spec fn keeps_other_lines(was: [ScriptLine], now: [ScriptLine], greeting_id: Str) -> Bool {
  was.size <= now.size and every i, line in now {
    if i < was.size {
      line == was[i] or (line.greeting_id == greeting_id and was[i].greeting_id == greeting_id)
    } else {
      line.greeting_id == greeting_id
    }
  }
}

// ## Harms

// Airtime isn't sold twice: at its speed, the presenter could read every booked word, all the
// wording that no booking covers and the sponsor's message, before the segment ends.
pub proof fn every_booked_word_has_time(segment: Segment) {
  (scripts, holds, speed) = (segment.scripts, segment.holds, segment.slot.speed)
  claim (
    holds.values().sum(words => Int(words)) + scripts.sum(it => uncovered_words(it, holds))
      + words_in(segment.sponsor_message)
  ) * 60 <= (segment.slot.length - segment.seconds_free()) * speed

  sum_le(holds.values(), words => words * 60, words => time_for(words, speed) * speed)
  sum_le(
    scripts,
    it => uncovered_words(it, holds) * 60,
    it => time_for(uncovered_words(it, holds), speed) * speed,
  )
  sponsors_time_is_exact(segment.sponsor_message, speed)
  prove holds.values().sum(words => Int(words)) * 60 <= time_booked(holds, speed) * speed
  prove scripts.sum(it => uncovered_words(it, holds)) * 60
    <= uncovered_time(scripts, holds, speed) * speed
}

// Every second that a script takes is held. So a free second is really empty, and an approval that
// keeps to the holds keeps to the segment's length.
pub proof fn scripts_fit_holds(scripts: [Script], holds: Holds, speed: Speed) {
  require are_well_formed(scripts) and are_within_bookings(scripts, holds)
  claim time_taken(scripts, speed) <= time_held(scripts, holds, speed)

  decreases holds.size

  // Release the bookings one at a time, until all of the wording holds its own seconds.
  if holds.size > 0 {
    id = holds.key_at(0)
    rest = released(holds, id)
    release_holds_no_more(scripts, holds, rest, id, speed)
    scripts_fit_holds(scripts, rest, speed)
  } else {
    prove every script in scripts { uncovered_words(script, holds) == all_words(script) }
  }
}

// ## Lemmas

proof fn release_holds_no_more(
  scripts: [Script],
  holds: Holds,
  rest: Holds,
  greeting_id: Str,
  speed: Speed,
) {
  require is_released(holds, rest, greeting_id) and are_within_bookings(scripts, holds)
  claim if are_well_formed(scripts) {
    uncovered_time(scripts, rest, speed)
      <= uncovered_time(scripts, holds, speed)
        + if is_scripted(scripts, greeting_id) {
          time_for(holds.get(greeting_id) else 0, speed)
        } else {
          0
        }
  }

  if scripts.size > 0 and are_well_formed(scripts) {
    (others, last) = (scripts[..scripts.size - 1], scripts[scripts.size - 1])
    release_holds_no_more(others, holds, rest, greeting_id, speed)
    release_uncovers(last, holds, rest, greeting_id)
    prove are_well_formed(others)
    if last.greeting_ids.has(greeting_id) {
      prove not is_scripted(others, greeting_id)
      rounding_adds_up(
        uncovered_words(last, rest),
        uncovered_words(last, holds),
        holds.get(greeting_id) else 0,
        speed,
      )
    } else {
      prove own_words(last, greeting_id) == 0
    }
  }
}

// Once a greeting has no hold, its wording holds its own seconds, so taking that out frees them.
proof fn leaving_uncovers_nothing(scripts: [Script], holds: Holds, greeting_id: Str, speed: Speed) {
  require not holds.has(greeting_id)

  spec trimmed = scripts.map(it => less_greeting(it, greeting_id))
  claim uncovered_time(trimmed.filter(it => it.greeting_ids.size > 0), holds, speed)
    <= uncovered_time(scripts, holds, speed)

  prove every script in scripts {
    0
      <= time_for(uncovered_words(less_greeting(script, greeting_id), holds), speed)
      <= time_for(uncovered_words(script, holds), speed)
  } by {
    less_greeting_uncovers_nothing(script, holds, greeting_id)
    rounding_adds_up(
      uncovered_words(less_greeting(script, greeting_id), holds),
      uncovered_words(script, holds),
      0,
      speed,
    )
  }
}

proof fn less_greeting_uncovers_nothing(script: Script, holds: Holds, greeting_id: Str) {
  require not holds.has(greeting_id)
  claim 0
    <= uncovered_words(less_greeting(script, greeting_id), holds)
    <= uncovered_words(script, holds)

  prove script.introduction.typed_words() == script.introduction.words()
  prove every it in script.lines { it.line.typed_words() == it.line.words() }
}

proof fn release_uncovers(script: Script, holds: Holds, rest: Holds, greeting_id: Str) {
  require is_released(holds, rest, greeting_id)
  claim uncovered_words(script, rest)
    == uncovered_words(script, holds)
      + if holds.has(greeting_id) { own_words(script, greeting_id) } else { 0 }
}

proof fn rounding_adds_up(whole: Int, first: Int, second: Int, speed: Speed) {
  require whole <= first + second
  claim time_for(whole, speed) <= time_for(first, speed) + time_for(second, speed)
}

proof fn booked_wording_fits(segment: Segment, now: [Script], greeting_id: Str) {
  (was, holds, speed) = (segment.scripts, segment.holds, segment.slot.speed)

  require rewords_only(was, now, greeting_id)

  claim if are_well_formed(now) and holds.get(greeting_id) is some(booked) {
    are_within_bookings(now, holds)
      == every script in now { own_words(script, greeting_id) <= booked }
  }

  claim if are_well_formed(now) and holds.has(greeting_id) and are_within_bookings(now, holds) {
    time_taken(now, speed) <= time_held(now, holds, speed) <= time_held(was, holds, speed)
  }

  if are_well_formed(now) and holds.has(greeting_id) {
    prove every i, script in was {
      every id in script.greeting_ids {
        id == greeting_id or own_words(now[i], id) <= own_words(script, id)
      }
    } by {
      others_gain_nothing(script, now[i], holds, greeting_id)
    }

    prove every script in now {
      script.greeting_ids.has(greeting_id) or own_words(script, greeting_id) == 0
    }

    rewording_uncovers_nothing(was, now, holds, greeting_id, speed)
    if are_within_bookings(now, holds) { scripts_fit_holds(now, holds, speed) }
  }
}

proof fn rewording_uncovers_nothing(
  was: [Script],
  now: [Script],
  holds: Holds,
  greeting_id: Str,
  speed: Speed,
) {
  require rewords_only(was, now, greeting_id) and holds.has(greeting_id)
  claim uncovered_time(now, holds, speed) <= uncovered_time(was, holds, speed)

  last = now.size - 1
  if now.size > was.size {
    rewording_uncovers_nothing(was, now[..last], holds, greeting_id, speed)
    prove uncovered_words(now[last], holds) == 0
  } else if now.size > 0 {
    rewording_uncovers_nothing(was[..last], now[..last], holds, greeting_id, speed)
    others_gain_nothing(was[last], now[last], holds, greeting_id)
    rounding_adds_up(uncovered_words(now[last], holds), uncovered_words(was[last], holds), 0, speed)
  }
}

proof fn others_gain_nothing(was: Script, now: Script, holds: Holds, greeting_id: Str) {
  require keeps_others(was, now, greeting_id) and holds.has(greeting_id)
  claim uncovered_words(now, holds) <= uncovered_words(was, holds)
  claim every id: Text {
    id == greeting_id or own_words(now, id) <= own_words(was, id)
  }

  prove was.introduction.typed_words() == was.introduction.words()  // so it isn't negative

  other_lines_add_up(was.lines, now.lines, greeting_id, it => if holds.has(it.greeting_id) {
    0
  } else {
    it.line.typed_words()
  })

  prove every id: Text {
    id == greeting_id or own_words(now, id) <= own_words(was, id)
  } by {
    if id != greeting_id {
      other_lines_add_up(was.lines, now.lines, greeting_id, it => if it.greeting_id == id {
        it.line.typed_words()
      } else {
        0
      })
    }
  }
}

proof fn other_lines_add_up(
  was: [ScriptLine],
  now: [ScriptLine],
  greeting_id: Str,
  words: fn(ScriptLine) -> Int,
) {
  require keeps_other_lines(was, now, greeting_id)
  require every line: ScriptLine { line.greeting_id != greeting_id or words(line) == 0 }
  claim now.sum(words) == was.sum(words)

  if now.size > 0 {
    other_lines_add_up(was[..min(was.size, now.size - 1)], now[..now.size - 1], greeting_id, words)
  }
}
