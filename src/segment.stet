// A segment of the show that's set aside for greetings, and the scripts that will be read in it.
part holds, holds_spec, segment_spec, well_formed

import calls
import ../share/airtime { BookedWords, Speed, seconds_for, word_count, words_in }
import ../share/slot { Slot }
import ../share/sponsor { SponsorMessage, sponsor_seconds, sponsors_time, sponsors_time_is_exact }
import ../share/wording { Introduction }
import ./script { Script, ScriptLine, gains_nothing }

// The scripts are in the order that they'll be read, and the sponsor's message follows them. That
// isn't in the slot, which listeners are sent. No code can make, save or load a Segment whose
// scripts or holds leave too little time for it, or in which a greeting goes beyond its booking.
pub data Segment {
  slot: Slot,
  scripts: List<Script> = [],
  holds: Holds = Map(),
  sponsor_message: SponsorMessage = "",
}
  where total_seconds(scripts, slot.speed) <= time_for_greetings(slot, sponsor_message)
    and held_seconds(scripts, holds, slot.speed) <= time_for_greetings(slot, sponsor_message)
    and words_over(scripts, holds) is none

fn time_for_greetings(slot: Slot, sponsor_message: Str) -> Int {
  claim result == slot.length - sponsors_time(sponsor_message, slot.speed)

  slot.length - sponsor_seconds(sponsor_message, slot.speed)
}

// Each script is rounded up by itself.
pub fn total_seconds(scripts: [Script], speed: Speed) -> Int {
  claim result == time_taken(scripts, speed)

  scripts.sum(script => script.seconds(speed))
}

// The harm that the limit is there to stop: at its speed, the presenter gets through every word of
// a segment before it ends, including the sponsor's.
pub proof fn presenter_finishes_in_time(segment: Segment) {
  claim (segment.scripts.sum(script => script.words()) + words_in(segment.sponsor_message)) * 60
    <= segment.slot.length * segment.slot.speed

  (scripts, speed) = (segment.scripts, segment.slot.speed)
  sum_le(scripts, script => script.words() * 60, script => script.seconds(speed) * speed)
  sponsors_time_is_exact(segment.sponsor_message, speed)
}

// These two change one part of a segment, unless `Segment.fitting` refuses the result.
pub fn Segment.with_slot(self, slot: Slot) -> Segment {
  Segment.fitting(slot, @scripts, @holds, @sponsor_message)
}

pub fn Segment.with_scripts(self, scripts: [Script]) -> Segment {
  Segment.fitting(@slot, scripts, @holds, @sponsor_message)
}

// Refuses wording that's too long for its booking, or holds that are too long for the slot, and
// says by how much.
fn Segment.fitting(
  slot: Slot,
  scripts: [Script],
  holds: Holds,
  sponsor_message: SponsorMessage,
) -> Segment {
  spec room = slot.length - sponsors_time(sponsor_message, slot.speed)
  claim succeeds
    == (scripts.sum(script => script.seconds(slot.speed)) <= room
      and time_held(scripts, holds, slot.speed) <= room
      and are_within_bookings(scripts, holds))
  claim if succeeds {
    result.slot == slot
      and result.scripts == scripts
      and identical(result.holds, holds)
      and result.sponsor_message == sponsor_message
  }

  if words_over(scripts, holds) is some(words) {
    fail calls.invalid("That would be {words.with_noun("word", "words")} over the booking.")
  }

  needed = max(held_seconds(scripts, holds, slot.speed), total_seconds(scripts, slot.speed))
  over = needed - time_for_greetings(slot, sponsor_message)
  if over > 0 {
    subject = if sponsor_message == "" {
      "The holds"
    } else {
      "The holds and the sponsor's message"
    }

    fail calls.invalid(
      "{subject} would run {over.with_noun("second", "seconds")} over the segment."
    )
  }

  Segment { slot, scripts, holds, sponsor_message }
}

// The message may take the free seconds, and those of the one that it replaces.
pub fn Segment.with_sponsor_message(self, message: SponsorMessage) -> Segment {
  claim if succeeds {
    identical(result, Segment { ..self, sponsor_message: result.sponsor_message })
      and result.sponsor_message == if words_in(message) > 0 { message[..] } else { "" }
  }

  claim succeeds
    == (words_in(message) * 60
      <= (@slot.length - time_held(@scripts, @holds, @slot.speed)) * @slot.speed)

  proof sponsors_time_is_exact(message, @slot.speed)
  needed = sponsor_seconds(message, @slot.speed)
  room = @seconds_free() + sponsor_seconds(@sponsor_message, @slot.speed)
  if needed > room {
    fail calls.invalid(
      "The sponsor's message needs {needed.with_noun("second", "seconds")}, and the segment has {room} for it. That's {needed - room} too few."
    )
  }

  Segment { ..copy self, sponsor_message: if word_count(message) > 0 { message } else { "" } }
}

pub fn Segment.seconds_left(self) -> Int {
  claim result >= 0

  time_for_greetings(@slot, @sponsor_message) - total_seconds(@scripts, @slot.speed)
}

// Otherwise the claims that compare the seconds left would all pass if there were never any.
pub proof fn no_second_goes_missing(segment: Segment) {
  claim segment.seconds_left() + segment.seconds_taken() + segment.sponsored_time()
    == segment.slot.length
}

pub fn Segment.script_for(self, greeting_id: Str) -> Script? {
  claim if are_well_formed(@scripts) and result?.read_at is none { is_open(@scripts, greeting_id) }

  @scripts.first_where(script => script.has(greeting_id))
}

// Marks a script as read. One that's only an inherited introduction has no greeting left, and goes.
pub fn Segment.with_mark(self, greeting_id: Str, at: Moment) -> Segment {
  claim result.slot == @slot and is_rearranged(@scripts, result.scripts)
  claim moves_no_greeting(@scripts, result.scripts)
  claim if is_open(@scripts, greeting_id) { keeps_read_scripts(@scripts, result.scripts) }
  claim result.scripts == @scripts
    .map(script => after_mark(script, greeting_id, at))
    .filter(script => script.greeting_ids.size > 0)

  // The harm: that a line is lost, or a greeting that was heard.
  claim if are_well_formed(@scripts) { keeps_what_is_heard(@scripts, result.scripts) }

  marked = @with_marked_script(greeting_id, at)
  proof mark_keeps_rules(@scripts, marked.scripts, greeting_id, at)
  marked.without_empty_scripts()
}

fn Segment.with_marked_script(self, greeting_id: Str, at: Moment) -> Segment {
  claim result.slot == @slot
  claim result.scripts == @scripts.map(script => after_mark(script, greeting_id, at))

  scripts = @scripts.map(it => if it.has(greeting_id) { it.marked_read(at) } else { it })
  Segment { ..self, scripts }
}

pub fn Segment.without_mark(self, greeting_id: Str) -> Segment {
  claim moves_no_greeting(@scripts, result.scripts) and only_unmarks(@scripts, result.scripts)
  claim is_rearranged(@scripts, result.scripts) and marks_only_heard(@scripts, result.scripts)
  claim if is_open(@scripts, greeting_id) { keeps_read_scripts(@scripts, result.scripts) }
  claim result.slot == @slot and result.scripts.size == @scripts.size and every i, was in @scripts {
    result.scripts[i]
      == if was.greeting_ids.has(greeting_id) { Script { ..was, read_at: none } } else { was }
  }

  scripts =
    @scripts.map(it => if it.has(greeting_id) { Script { ..it, read_at: none } } else { it })
  Segment { ..self, scripts }
}

// ## Taking wording out
// None of these can be refused, since they never add time.

pub fn Segment.without_line(self, greeting_id: Str, author_id: Str) -> Segment {
  claim result.slot == @slot and result.seconds_left() >= @seconds_left()
  claim gains_nothing(@scripts, result.scripts) and is_rearranged(@scripts, result.scripts)
  claim if is_open(@scripts, greeting_id) { keeps_read_scripts(@scripts, result.scripts) }
  claim result.scripts == @scripts.map(script => less_line(script, greeting_id, author_id))
  claim identical(result.holds, @holds) and result.sponsor_message == @sponsor_message

  // The harms: that the line is read out all the same, or that someone else's wording is lost.
  claim every id: Text { is_scripted(result.scripts, id) == is_scripted(@scripts, id) }
  claim every line: ScriptLine {
    is_read_out(result.scripts, line)
      == (is_read_out(@scripts, line)
        and (line.greeting_id != greeting_id or line.author_id != author_id))
  }

  proof less_line_is_well_formed(@scripts, greeting_id, author_id)
  trimmed = Segment {
    ..copy self,
    scripts: @scripts.map(script => script.without_line(greeting_id, author_id)),
  }

  proof sum_le(
    @scripts,
    it => it.without_line(greeting_id, author_id).seconds(@slot.speed),
    it => it.seconds(@slot.speed),
  )
  prove trimmed.seconds_taken() <= @seconds_taken()
  trimmed
}

// A script goes with the last of its greetings.
pub fn Segment.without_greeting(self, greeting_id: Str) -> Segment {
  claim result.slot == @slot and result.seconds_left() >= @seconds_left()
  claim gains_nothing(@scripts, result.scripts) and is_rearranged(@scripts, result.scripts)
  claim if is_open(@scripts, greeting_id) { keeps_read_scripts(@scripts, result.scripts) }
  claim result.scripts == @scripts
    .map(script => less_greeting(script, greeting_id))
    .filter(script => script.greeting_ids.size > 0)
  claim identical(result.holds, @holds)

  // The harms: that any of it is read out all the same, or that another family loses anything.
  claim every id: Text {
    is_scripted(result.scripts, id) == (is_scripted(@scripts, id) and id != greeting_id)
  }

  claim every line: ScriptLine {
    if is_read_out(result.scripts, line) {
      is_read_out(@scripts, line) and line.greeting_id != greeting_id
    } else if are_well_formed(@scripts) {
      not is_read_out(@scripts, line) or line.greeting_id == greeting_id
    }
  }

  claim every was in @scripts {
    every id in was.greeting_ids {
      id == greeting_id or any now in result.scripts {
        now.greeting_ids.has(id)
          and now.introduction == was.introduction
          and every line in was.lines { line.greeting_id == greeting_id or now.lines.has(line) }
      }
    }
  }

  trimmed = @without_part(greeting_id)
  prove gains_nothing(@scripts, trimmed.scripts)
  proof less_greeting_is_well_formed(@scripts, trimmed.scripts, greeting_id)
  proof less_greeting_keeps_other_lines(@scripts, trimmed.scripts, greeting_id)
  proof less_greeting_keeps_read_scripts(@scripts, trimmed.scripts, greeting_id)
  trimmed.without_empty_scripts()
}

fn Segment.without_part(self, greeting_id: Str) -> Segment {
  claim result.slot == @slot and result.seconds_taken() <= @seconds_taken()
  claim identical(result.holds, @holds)
  claim result.scripts == @scripts.map(script => less_greeting(script, greeting_id))

  Segment { ..copy self, scripts: @scripts.map(script => script.without_greeting(greeting_id)) }
}

fn Segment.without_empty_scripts(self) -> Segment {
  claim result.slot == @slot and result.seconds_taken() <= @seconds_taken()

  Segment { ..self, scripts: @scripts.filter(script => script.greeting_ids.size > 0) }
}

// Takes out the whole script that has this greeting, with any that are joined to it.
pub fn Segment.without_script(self, greeting_id: Str) -> Segment {
  claim result.slot == @slot and result.seconds_left() >= @seconds_left()
  claim gains_nothing(@scripts, result.scripts) and is_rearranged(@scripts, result.scripts)
  claim if is_open(@scripts, greeting_id) { keeps_read_scripts(@scripts, result.scripts) }
  claim result.scripts == @scripts.filter(script => not script.greeting_ids.has(greeting_id))
  claim identical(result.holds, @holds) and result.sponsor_message == @sponsor_message

  proof sum_le(
    @scripts,
    it => if not it.has(greeting_id) { it.seconds(@slot.speed) } else { 0 },
    it => it.seconds(@slot.speed),
  )
  proof filter_sum(@scripts, it => not it.has(greeting_id), it => it.seconds(@slot.speed))
  Segment { ..self, scripts: @scripts.filter(script => not script.has(greeting_id)) }
}

// ## Putting wording in
// These only propose a list of scripts, which may be too long. `Segment.with_scripts` decides.

// A greeting's first approval starts a script, at the end.
pub fn with_introduction(
  scripts: [Script],
  greeting_id: Str,
  introduction: Introduction,
) -> List<Script> {
  claim if are_well_formed(scripts) { are_well_formed(result) }
  claim if every script in scripts { not script.greeting_ids.has(greeting_id) } {
    result
      == scripts + [Script { greeting_ids: [greeting_id], introduction, lines: [], read_at: none }]
  } else {
    result.size == scripts.size and every i, was in scripts {
      result[i]
        == if was.greeting_ids.get(0) == greeting_id {
          Script { ..was, introduction, is_inherited: false }
        } else {
          was
        }
    }
  }

  // The harm: that a line comes or goes with it.
  claim every line: ScriptLine { is_read_out(result, line) == is_read_out(scripts, line) }

  if not scripts.any(script => script.has(greeting_id)) {
    return scripts + [Script { greeting_ids: [greeting_id], introduction }]
  }

  scripts.map(it => if it.is_led_by(greeting_id) {
    Script { ..it, introduction, is_inherited: false }
  } else {
    it
  })
}

pub fn with_line(scripts: [Script], approved: ScriptLine) -> List<Script> {
  claim if are_well_formed(scripts) { are_well_formed(result) }
  claim result.size == scripts.size and every i, was in scripts {
    if was.greeting_ids.has(approved.greeting_id) {
      is_with_line(was, result[i], approved)
    } else {
      result[i] == was
    }
  }

  // The harm: that anyone else's line comes or goes with it.
  claim every line: ScriptLine {
    place_of(line) == place_of(approved) or is_read_out(result, line) == is_read_out(scripts, line)
  }

  scripts.map(it => if it.has(approved.greeting_id) { it.with_line(approved) } else { it })
}

// Moves a greeting, with any script that it has, into the script that has `leader_id`.
pub fn joined(scripts: [Script], greeting_id: Str, leader_id: Str) -> List<Script> {
  claim is_rearranged(scripts, result)
  claim if is_open(scripts, greeting_id) and is_open(scripts, leader_id) {
    keeps_read_scripts(scripts, result)
  }

  spec rest = scripts.filter(script => not script.greeting_ids.has(greeting_id))
  spec moved = scripts.first_where(script => script.greeting_ids.has(greeting_id))
  claim result.size == rest.size and every i, was in rest {
    if was.greeting_ids.has(leader_id) {
      is_joined_by(was, result[i], greeting_id, moved)
    } else {
      result[i] == was
    }
  }

  // The harm: that a line or another greeting comes or goes with it.
  claim if are_apart(scripts) and is_scripted(rest, leader_id) {
    (every line: ScriptLine { is_read_out(result, line) == is_read_out(scripts, line) })
      and every id: Text {
        is_scripted(result, id) == (id == greeting_id or is_scripted(scripts, id))
      }
  }

  own = scripts.first_where(it => it.has(greeting_id))
  others = scripts.filter(it => not it.has(greeting_id))
  prove if are_apart(scripts) { are_apart(others) }
  proof join_is_well_formed(scripts, others, own, greeting_id)
  others.map(it => {
    if not it.has(leader_id) { return it }
    it.joined_by(own else Script { greeting_ids: [greeting_id], introduction: it.introduction })
  })
}

// Moves the script at `from` so that it's at `to`.
pub fn reordered(scripts: [Script], from: Int, to: Int) -> List<Script> {
  require 0 <= from < scripts.size and 0 <= to < scripts.size
  claim is_permutation(result, scripts) and result[to] == scripts[from]
  claim keeps_read_scripts(scripts, result) and moves_no_greeting(scripts, result)
  claim is_rearranged(scripts, result)

  var moved: List<Script> = copy scripts
  moved.insert(to, moved.remove(from))
  moved
}
