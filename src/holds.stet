// The seconds that a segment holds for its greetings, whether or not their wording is approved yet.
part of segment

// The words that each greeting has booked, by its id. Those from before bookings aren't here.
pub type Holds = Map<Text, BookedWords>

// Each booking is rounded up by itself, and so is each script's wording that none covers.
fn held_seconds(scripts: [Script], holds: Holds, speed: Speed) -> Int {
  claim result == time_held(scripts, holds, speed)

  holds.values().sum(words => seconds_for(words, speed)) + unbooked_seconds(scripts, holds, speed)
}

pub fn unbooked_seconds(scripts: [Script], holds: Holds, speed: Speed) -> Int {
  claim result == uncovered_time(scripts, holds, speed)

  scripts.sum(script => seconds_for(unbooked_words(script, holds), speed))
}

// These are the words of greetings from before bookings, and an introduction that was left behind.
fn unbooked_words(script: Script, holds: Holds) -> Int {
  claim result == uncovered_words(script, holds)

  is_booked = not script.is_inherited and script.greeting_ids.first() is some(id) and holds.has(id)
  opening = if is_booked { 0 } else { script.introduction.words() }
  opening + script.lines.sum(it => if holds.has(it.greeting_id) { 0 } else { Int(it.line.words()) })
}

// Returns by how many words a greeting goes beyond its booking, or none if no greeting does.
pub fn words_over(scripts: [Script], holds: Holds) -> Int? {
  claim (result is none) == are_within_bookings(scripts, holds)

  for script in scripts {
    for id in script.greeting_ids {
      if holds.get(id) is some(booked) and script.words_of(id) > booked {
        return script.words_of(id) - booked
      }
    }
  }

  none
}

pub fn Segment.seconds_free(self) -> Int {
  claim result >= 0
    and result == @slot.length - time_held(@scripts, @holds, @slot.speed) - @sponsored_time()

  time_for_greetings(@slot, @sponsor_message) - held_seconds(@scripts, @holds, @slot.speed)
}

// `proposed` is the scripts with some of one greeting's wording approved.
pub fn Segment.with_approved(self, greeting_id: Str, proposed: [Script]) -> Segment {
  proved require rewords_only(@scripts, proposed, greeting_id)
  claim if succeeds {
    result.slot == @slot
      and result.scripts == proposed
      and identical(result.holds, @holds)
      and result.sponsor_message == @sponsor_message
  }

  // The harm: that a family has booked the words, and is told that there's no airtime for them.
  claim if are_well_formed(proposed) and @holds.get(greeting_id) is some(booked) {
    succeeds == every script in proposed { own_words(script, greeting_id) <= booked }
  }

  proof booked_wording_fits(self, proposed, greeting_id)
  @with_scripts(proposed)
}

// The caller has to check that there's room, and that the words cover any that are approved.
pub fn Segment.with_hold(self, greeting_id: Str, words: BookedWords) -> Segment {
  claim result.slot == @slot and identical(result.scripts, @scripts)
  claim gains_nothing(@scripts, result.scripts) and is_rearranged(@scripts, result.scripts)
  claim keeps_read_scripts(@scripts, result.scripts)
  claim every id: Text {
    result.holds.get(id) == if id == greeting_id { some(words) } else { @holds.get(id) }
  }

  var holds = copy @holds
  holds[greeting_id] = words
  Segment { ..copy self, holds }
}

// For a greeting that's canceled or moved, this takes out its wording and any hold. The hold goes
// first, since there may be no room for both that and an introduction that it leaves behind.
pub fn Segment.without_placement(self, greeting_id: Str) -> Segment {
  // The harm: that a greeting's leaving takes seconds from the others.
  claim if are_well_formed(@scripts) { result.seconds_free() >= @seconds_free() }

  unbooked = @without_hold(greeting_id)
  proof leaving_uncovers_nothing(@scripts, unbooked.holds, greeting_id, @slot.speed)
  unbooked.without_greeting(greeting_id)
}

fn Segment.without_hold(self, greeting_id: Str) -> Segment {
  claim result.slot == @slot and identical(result.scripts, @scripts)
  claim is_released(@holds, result.holds, greeting_id)

  // The harm: that its approved wording then holds more than its booking did.
  claim if are_well_formed(@scripts) { result.seconds_free() >= @seconds_free() }

  holds = released(@holds, greeting_id)
  proof release_holds_no_more(@scripts, @holds, holds, greeting_id, @slot.speed)
  Segment { ..copy self, holds }
}

fn released(holds: Holds, greeting_id: Str) -> Holds {
  claim is_released(holds, result, greeting_id)

  var rest = copy holds
  rest.swap_remove(greeting_id)
  rest
}
