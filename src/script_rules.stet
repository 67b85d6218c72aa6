// The rules about a segment's scripts. `was` and `now` are the scripts before and after a
// change, and a segment that doesn't exist has none.
part of state

inline fn check_script_rules(before: State, after: State, user: Actor, edit tx: saved_state.Tx) {
  only_trimmed = user.is_producer or all_scripts(before, after, gains_nothing)
  kept_only_trimmed =
    tx.keeps_rule("only a producer adds to a script or marks it read", only_trimmed)
  proved require kept_only_trimmed

  own_cuts = user.is_producer
    or all_scripts(before, after, (was, now) => loses_only_own(after, user.id, was, now))
  tx.guard_rule("a listener takes only their own wording out of a script", own_cuts)

  as_written = all_scripts(before, after, (was, now) => gains_only_written(after, was, now))
  tx.guard_rule("a script gains only the words that their author wrote", as_written)

  own_occasions = all_scripts(before, after, (was, now) => keeps_occasions(after, was, now))
  tx.guard_rule("a greeting is only put under an introduction for its occasion", own_occasions)

  read_stays = all_scripts(before, after, keeps_what_was_read)
  tx.guard_rule("a script that has been read doesn't change", read_stays)

  all_heard = all_scripts(before, after, reads_each_follower)
  tx.guard_rule("a joined greeting is only read with a line of its own", all_heard)

  // Those five are proved from any state that's valid, which `State.invariants` checks.
  if not tx.skips_proof {
    proved require if before.is_valid() { after.is_valid() }
    proved require if before.is_valid() { own_cuts }
    proved require if before.is_valid() { as_written }
    proved require if before.is_valid() { own_occasions }
    proved require if before.is_valid() { read_stays }
    proved require if before.is_valid() { all_heard }
  }
}

// Whether `rule` is true of each segment whose scripts have changed. An order changes only the
// holds.
inline fn all_scripts(before: State, after: State, rule: fn([Script], [Script]) -> Bool) -> Bool {
  after.segments.all_changes(before.segments, (_, was, now) => {
    scripts_of(was) == scripts_of(now) or rule(scripts_of(was), scripts_of(now))
  })
}

fn scripts_of(segment: Segment?) -> List<Script> { segment?.scripts else [] }

// Whether all that has gone is the user's own line, or belongs to a greeting that they host.
fn loses_only_own(db: State, user_id: Str, was: [Script], now: [Script]) -> Bool {
  claim if takes_only_own(db, user_id, was, now) { result }

  was.all(earlier => {
    earlier.greeting_ids.all(
      id => has_greeting(now, id) or db.greetings.get(id)?.host_id == user_id
    )
      and earlier.lines.all(line => {
        has_line(now, line) or line.author_id == user_id or not has_greeting(now, line.greeting_id)
      })
  })
}

// Whether any wording that's new is just what its author has saved.
fn gains_only_written(db: State, was: [Script], now: [Script]) -> Bool {
  claim if adds_no_wording(was, now) or adds_only_written(db, was, now) { result }

  now.all(script => {
    (keeps_introduction(was, script) or has_leaders_introduction(db, script))
      and script.lines.all(line => has_line(was, line) or is_as_written(db, line))
  })
}

fn keeps_introduction(was: [Script], script: Script) -> Bool {
  was.any(
    earlier => earlier.introduction == script.introduction
      and earlier.greeting_ids.any(id => script.has(id))
  )
}

fn has_leaders_introduction(db: State, script: Script) -> Bool {
  script.greeting_ids.first() is some(id)
    and db.greetings.get(id)?.introduction == script.introduction
}

fn is_as_written(db: State, approved: ScriptLine) -> Bool {
  row = db.lines.get((approved.greeting_id, approved.author_id)) else return false
  inside(row).line == approved.line
}

// Whether each greeting is read under the occasion that its host has saved. While their edit of it
// waits, the greeting may stay under the one that it had.
fn keeps_occasions(db: State, was: [Script], now: [Script]) -> Bool {
  claim if gains_nothing(was, now) or moves_no_greeting(was, now) or suits_occasions(db, was, now) {
    result
  }

  now.all(script => script.greeting_ids.all(id => {
    occasion = script.introduction.occasion
    db.greetings.get(id)?.introduction.occasion == occasion
      or was.any(earlier => earlier.introduction.occasion == occasion and earlier.has(id))
  }))
}

// The mark itself may be undone.
fn keeps_what_was_read(was: [Script], now: [Script]) -> Bool {
  claim if keeps_read_scripts(was, now) or only_unmarks(was, now) { result }

  was.all(
    earlier => earlier.read_at is none
      or now.has(earlier)
      or now.has(Script { ..earlier, read_at: none })
  )
}

// Whether each greeting that follows another's introduction has a line in its script, if that has
// just been marked as read. Scripts that an earlier release marked may have one that doesn't.
fn reads_each_follower(was: [Script], now: [Script]) -> Bool {
  claim result == marks_only_heard(was, now)

  now.all(script => {
    script.read_at is none
      or was.has(script)
      or script.greeting_ids.all(id => script.has_words_of(id))
  })
}

// A script can be put out of step by changing it, by moving a greeting or by removing a line.
fn are_scripts_in_place(before: State, after: State) -> Bool {
  claim if after.is_valid() { result }
  claim if result and before.segments.size() == 0 { after.is_valid() }

  State { segments, greetings, lines, .. } = after

  // At a start, `before` is empty. A proof can follow a walk of every row, but not of the changes.
  if before.segments.size() == 0 {
    return segments.all().keys().all(id => is_in_order(after, id))
  }

  segments.all_changes(before.segments, (id, _, _) => is_in_order(after, id))
    and greetings.all_old_rows(before.greetings, was => is_in_order(after, was.segment_id))
    and lines.all_changes(before.lines, ((greeting_id, _), _, now) => {
      now is not none or is_in_order(after, greetings.get(greeting_id)?.segment_id)
    })
}

// A canceled greeting has no segment, and a deleted segment has no scripts.
fn is_in_order(db: State, segment_id: Str?) -> Bool {
  claim result == if segment_id is some(id) { db.is_valid_at(id) }

  id = segment_id else return true
  Segment { scripts, .. } = db.segments.get(id) else return true
  segment.is_each_part_in_one_place(scripts) and scripts.all(script => {
    script.greeting_ids.all(it => db.greetings.get(it)?.segment_id == id)
      and script.lines.all(it => db.lines.has((it.greeting_id, it.author_id)))
  })
}

fn has_greeting(scripts: [Script], id: Str) -> Bool { scripts.any(script => script.has(id)) }

fn has_line(scripts: [Script], line: ScriptLine) -> Bool {
  scripts.any(script => script.lines.has(line))
}
