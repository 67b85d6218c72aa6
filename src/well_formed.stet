// The shape that a segment's scripts always have, the test of it that guards each change, and why
// each edit in segment.stet keeps it.
part of segment

// A greeting is in one script at most, and each of its authors has one line there at most.
pub spec fn are_well_formed(scripts: [Script]) -> Bool {
  are_apart(scripts) and every script in scripts { is_well_formed(script) }
}

spec fn is_well_formed(script: Script) -> Bool {
  script.greeting_ids.size > 0
    and script.greeting_ids.all_distinct(id => id)
    and script.lines.all_distinct(place_of)
    and every line in script.lines { script.greeting_ids.has(line.greeting_id) }
}

// No two scripts have the same greeting.
spec fn are_apart(scripts: [Script]) -> Bool {
  every j in 0..scripts.size {
    every i in 0..j { have_none_in_common(scripts[i], scripts[j]) }
  }
}

spec fn have_none_in_common(a: Script, b: Script) -> Bool {
  every id in a.greeting_ids { not b.greeting_ids.has(id) }
}

// ## The test

// Whether each greeting is in just one script, and each of its lines is there and only once.
pub fn is_each_part_in_one_place(scripts: [Script]) -> Bool {
  claim result == are_well_formed(scripts)

  var seen = Set<Text>()
  for at, script in scripts {
    invariant are_well_formed(scripts[..at])
    invariant every id: Text {
      seen.has(id) == any earlier in scripts[..at] { earlier.greeting_ids.has(id) }
    }

    if not is_whole(script) or script.greeting_ids.any(id => seen.has(id)) { return false }
    for id in script.greeting_ids { seen.add(id) }
  }

  true
}

fn is_whole(script: Script) -> Bool {
  claim result == is_well_formed(script)

  not script.greeting_ids.is_empty()
    and has_no_repeats(script.greeting_ids)
    and has_no_repeats(script.lines.map(it => (it.greeting_id, it.author_id)))
    and script.lines.all(it => script.has(it.greeting_id))
}

fn has_no_repeats<T: Key + Copy>(items: [T]) -> Bool {
  claim result == items.all_distinct(item => item)

  Set.of(items).size == items.size
}

// ## Lemmas

proof fn less_line_is_well_formed(scripts: [Script], greeting_id: Str, author_id: Str) {
  claim every script in scripts {
    if is_well_formed(script) { is_well_formed(less_line(script, greeting_id, author_id)) }
  }
}

proof fn less_greeting_is_well_formed(was: [Script], trimmed: [Script], greeting_id: Str) {
  require trimmed == was.map(script => less_greeting(script, greeting_id))
  claim if are_well_formed(was) {
    are_well_formed(trimmed.filter(script => script.greeting_ids.size > 0))
  }

  if are_well_formed(was) {
    prove are_apart(trimmed)
    prove every script in was {
      script.lines.filter(it => it.greeting_id != greeting_id).all_distinct(place_of)
    }

    prove every script in trimmed { script.greeting_ids.size == 0 or is_well_formed(script) }
  }
}

// A line's own greeting keeps its script from being dropped.
proof fn less_greeting_keeps_other_lines(was: [Script], trimmed: [Script], greeting_id: Str) {
  require trimmed == was.map(script => less_greeting(script, greeting_id))
  claim every line: ScriptLine {
    if are_well_formed(was) and is_read_out(was, line) and line.greeting_id != greeting_id {
      is_read_out(trimmed.filter(script => script.greeting_ids.size > 0), line)
    }
  }

  if are_well_formed(was) {
    prove every i, script in was {
      every line in script.lines {
        line.greeting_id == greeting_id
          or (trimmed[i].lines.has(line) and trimmed[i].greeting_ids.has(line.greeting_id))
      }
    }
  }
}

proof fn less_greeting_keeps_read_scripts(was: [Script], trimmed: [Script], greeting_id: Str) {
  require trimmed == was.map(script => less_greeting(script, greeting_id))
  claim if is_open(was, greeting_id) {
    keeps_read_scripts(was, trimmed.filter(script => script.greeting_ids.size > 0))
  }

  if is_open(was, greeting_id) {
    prove every i, script in was { script.read_at is none or trimmed[i] == script }
  }
}

proof fn mark_keeps_rules(was: [Script], marked: [Script], greeting_id: Str, at: Moment) {
  require marked == was.map(script => after_mark(script, greeting_id, at))

  spec now = marked.filter(script => script.greeting_ids.size > 0)
  claim moves_no_greeting(was, now)
  claim if are_well_formed(was) { are_well_formed(now) }
  claim if are_well_formed(was) { adds_no_wording(was, now) }
  claim if are_well_formed(was) { keeps_what_is_heard(was, now) }
  claim if is_open(was, greeting_id) { keeps_read_scripts(was, now) }

  // Each script keeps its wording, and loses only greetings that weren't heard.
  prove every i, script in was {
    marked[i].introduction == script.introduction
      and marked[i].lines == script.lines
      and (every id in marked[i].greeting_ids { script.greeting_ids.has(id) })
      and (every id in script.greeting_ids {
        if is_heard_in(script, id) { marked[i].greeting_ids.has(id) }
      })
      and (marked[i] == script or every id in marked[i].greeting_ids { is_heard_in(marked[i], id) })
      and if is_well_formed(script) {
        marked[i].greeting_ids.size == 0 or is_well_formed(marked[i])
      }
  }

  if are_well_formed(was) { prove are_apart(marked) }
}

proof fn join_is_well_formed(scripts: [Script], others: [Script], own: Script?, greeting_id: Str) {
  require own == scripts.first_where(it => it.greeting_ids.has(greeting_id))
  require others == scripts.filter(it => not it.greeting_ids.has(greeting_id))
  claim if are_well_formed(scripts) {
    every it in others {
      is_well_formed(it)
        and (every now: Script {
          if is_joined_by(it, now, greeting_id, own) { is_well_formed(now) }
        })
        and if own is some(moved) { have_none_in_common(it, moved) }
    }
  }

  if are_well_formed(scripts) and own is some(moved) {
    prove every it in others { is_well_formed(it) and have_none_in_common(it, moved) }
  }
}
