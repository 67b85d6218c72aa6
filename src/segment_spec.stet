// What the claims in segment.stet are written in. None of this is built, and none of it calls the
// code that edits a script, so that one slip can't change both.
part of segment

spec fn Segment.seconds_taken(self) -> Int { @scripts.sum(script => script.seconds(@slot.speed)) }

spec fn Segment.sponsored_time(self) -> Int { sponsors_time(@sponsor_message, @slot.speed) }

spec fn less_line(script: Script, greeting_id: Str, author_id: Str) -> Script {
  lines = script.lines.filter(it => it.greeting_id != greeting_id or it.author_id != author_id)
  Script { ..script, lines }
}

spec fn less_greeting(script: Script, greeting_id: Str) -> Script {
  Script {
    ..script,
    greeting_ids: script.greeting_ids.filter(id => id != greeting_id),
    lines: script.lines.filter(it => it.greeting_id != greeting_id),
    is_inherited: script.is_inherited or script.greeting_ids.get(0) == greeting_id,
  }
}

// The script has this greeting's own introduction, or one of its lines.
pub spec fn is_heard_in(script: Script, greeting_id: Str) -> Bool {
  (script.greeting_ids.get(0) == greeting_id and not script.is_inherited)
    or any line in script.lines { line.greeting_id == greeting_id }
}

// The script as it is once this greeting's has been marked as read.
spec fn after_mark(script: Script, greeting_id: Str, at: Moment) -> Script {
  if not script.greeting_ids.has(greeting_id) { return script }
  greeting_ids = script.greeting_ids.filter(id => is_heard_in(script, id))
  Script { ..script, greeting_ids, read_at: at }
}

pub spec fn is_scripted(scripts: [Script], greeting_id: Str) -> Bool {
  any script in scripts { script.greeting_ids.has(greeting_id) }
}

pub spec fn is_read_out(scripts: [Script], line: ScriptLine) -> Bool {
  any script in scripts { script.lines.has(line) }
}

// Whose line it is, and in which greeting.
spec fn place_of(line: ScriptLine) -> (Text, Text) { (line.greeting_id, line.author_id) }

// The line takes the place of its author's earlier one, or else goes last.
spec fn is_with_line(was: Script, now: Script, approved: ScriptLine) -> Bool {
  is_first = every line in was.lines { place_of(line) != place_of(approved) }
  now == Script { ..was, lines: now.lines }
    and if is_first {
      now.lines == was.lines + [approved]
    } else {
      now.lines.size == was.lines.size and every i, line in was.lines {
        now.lines[i] == if place_of(line) == place_of(approved) { approved } else { line }
      }
    }
}

// `moved` is the script that the greeting had, if any. Its introduction is all that's dropped.
spec fn is_joined_by(was: Script, now: Script, greeting_id: Str, moved: Script?) -> Bool {
  now == Script { ..was, greeting_ids: now.greeting_ids, lines: now.lines } and match moved {
    some(other) => now.greeting_ids == was.greeting_ids + other.greeting_ids
      and now.lines == was.lines + other.lines
    none => now.greeting_ids == was.greeting_ids + [greeting_id] and now.lines == was.lines
  }
}

// What rules.stet asks of an edit that approves nothing.
spec fn is_rearranged(was: [Script], now: [Script]) -> Bool {
  if are_well_formed(was) { are_well_formed(now) and adds_no_wording(was, now) }
}

// Each script's first greeting already had that introduction, and each line was there.
pub spec fn adds_no_wording(was: [Script], now: [Script]) -> Bool {
  every script in now {
    had_introduction(was, script) and every line in script.lines { is_read_out(was, line) }
  }
}

pub spec fn had_introduction(was: [Script], script: Script) -> Bool {
  leader_id = script.greeting_ids.get(0) else return false
  any earlier in was {
    earlier.introduction == script.introduction and earlier.greeting_ids.has(leader_id)
  }
}

// Each script that had been read is still there, just as it was. Any that's newly marked has
// something of each of its greetings.
pub spec fn keeps_read_scripts(was: [Script], now: [Script]) -> Bool {
  (every script in was { script.read_at is none or now.has(script) }) and marks_only_heard(was, now)
}

// Each script is still there, with or without its mark.
pub spec fn only_unmarks(was: [Script], now: [Script]) -> Bool {
  every script in was {
    now.has(script) or now.has(Script { ..script, read_at: none })
  }
}

pub spec fn marks_only_heard(was: [Script], now: [Script]) -> Bool {
  every script in now {
    script.read_at is none
      or was.has(script)
      or every id in script.greeting_ids { is_heard_in(script, id) }
  }
}

spec fn keeps_what_is_heard(was: [Script], now: [Script]) -> Bool {
  every script in was {
    (every line in script.lines { is_read_out(now, line) }) and every id in script.greeting_ids {
      if is_heard_in(script, id) { is_scripted(now, id) }
    }
  }
}

// Each script's greetings were together under its introduction before.
pub spec fn moves_no_greeting(was: [Script], now: [Script]) -> Bool {
  every script in now {
    any earlier in was {
      earlier.introduction == script.introduction
        and every id in script.greeting_ids { earlier.greeting_ids.has(id) }
    }
  }
}

// The scripts are well formed, and this greeting's, if it has one, hasn't been read.
pub spec fn is_open(scripts: [Script], greeting_id: Str) -> Bool {
  are_well_formed(scripts) and every script in scripts {
    script.read_at is none or not script.greeting_ids.has(greeting_id)
  }
}
