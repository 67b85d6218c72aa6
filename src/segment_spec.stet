// What the claims in segment.stet are written in. None of this is built, and none of it calls the
// code that edits a script, so that one slip can't change both.
part of segment

spec fn Segment.seconds_taken(self) -> Int { @scripts.sum(script => script.seconds(@slot.speed)) }

spec fn less_line(script: Script, greeting_id: Str, author_id: Str) -> Script {
  lines = script.lines.filter(it => it.greeting_id != greeting_id or it.author_id != author_id)
  Script { ..script, lines }
}

spec fn less_greeting(script: Script, greeting_id: Str) -> Script {
  Script {
    ..script,
    greeting_ids: script.greeting_ids.filter(id => id != greeting_id),
    lines: script.lines.filter(it => it.greeting_id != greeting_id),
  }
}

spec fn is_read_out(scripts: [Script], line: ScriptLine) -> Bool {
  any script in scripts { script.lines.has(line) }
}
