// What rules.stet asks of a segment's scripts. `was` and `now` are the scripts before and after a
// change, and a segment that doesn't exist has none.
part of state

// Whether `rule` is true of each segment that has changed.
inline fn all_scripts(before: State, after: State, rule: fn([Script], [Script]) -> Bool) -> Bool {
  after.segments.all_changes(
    before.segments,
    (_, was, now) => rule(scripts_of(was), scripts_of(now)),
  )
}

fn scripts_of(segment: Segment?) -> List<Script> { segment?.scripts else [] }

// Whether all that has gone is the user's own line, or belongs to a greeting that they host.
fn loses_only_own(db: State, user_id: Str, was: [Script], now: [Script]) -> Bool {
  was.all(earlier => {
    earlier.greeting_ids.all(
      id => has_greeting(now, id) or db.greetings.get(id)?.host_id == user_id
    )
      and earlier.lines.all(line => {
        has_line(now, line) or line.author_id == user_id or not has_greeting(now, line.greeting_id)
      })
  })
}

// Whether any wording that's new is just what its author has saved.
fn gains_only_written(db: State, was: [Script], now: [Script]) -> Bool {
  now.all(script => {
    (keeps_introduction(was, script) or has_leaders_introduction(db, script))
      and script.lines.all(line => has_line(was, line) or is_as_written(db, line))
  })
}

fn keeps_introduction(was: [Script], script: Script) -> Bool {
  was.any(
    earlier => earlier.introduction == script.introduction
      and earlier.greeting_ids.any(id => script.has(id))
  )
}

fn has_leaders_introduction(db: State, script: Script) -> Bool {
  script.greeting_ids.first() is some(id)
    and db.greetings.get(id)?.introduction == script.introduction
}

fn is_as_written(db: State, approved: ScriptLine) -> Bool {
  row = db.lines.get((approved.greeting_id, approved.author_id)) else return false
  inside(row).line == approved.line
}

// The mark itself may be undone.
fn keeps_what_was_read(was: [Script], now: [Script]) -> Bool {
  was.all(
    earlier => earlier.read_at is none
      or now.has(earlier)
      or now.has(Script { ..earlier, read_at: none })
  )
}

// Whether each script's greetings are booked in this segment and in no other script, and each of
// its lines is one that they still have.
fn are_well_placed(db: State, segment_id: Str, scripts: [Script]) -> Bool {
  ids = scripts.flat_map(script => script.greeting_ids)
  Set.of(ids).size == ids.size
    and ids.all(id => db.greetings.get(id)?.segment_id == segment_id)
    and scripts.all(script => {
      not script.greeting_ids.is_empty()
        and script.lines.all(
          it => script.has(it.greeting_id) and db.lines.has((it.greeting_id, it.author_id))
        )
    })
}

// Asks that of the segment that a greeting is in, if it's in one.
fn is_segment_in_order(db: State, greeting: Greeting?) -> Bool {
  segment_id = greeting?.segment_id else return true
  are_well_placed(db, segment_id, scripts_of(db.segments.get(segment_id)))
}

fn has_greeting(scripts: [Script], id: Str) -> Bool { scripts.any(script => script.has(id)) }

fn has_line(scripts: [Script], line: ScriptLine) -> Bool {
  scripts.any(script => script.lines.has(line))
}
