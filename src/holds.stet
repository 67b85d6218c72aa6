// The seconds that a segment holds for its greetings, whether or not their wording is approved yet.
part of segment

// The words that each greeting has booked, by its id. Those from before bookings aren't here.
pub type Holds = Map<Text, BookedWords>

// Each booking is rounded up by itself, and so is each script's wording that none covers.
fn held_seconds(scripts: [Script], holds: Holds, speed: Speed) -> Int {
  holds.values().sum(words => seconds_for(words, speed)) + unbooked_seconds(scripts, holds, speed)
}

pub fn unbooked_seconds(scripts: [Script], holds: Holds, speed: Speed) -> Int {
  scripts.sum(script => seconds_for(unbooked_words(script, holds), speed))
}

// These are the words of greetings from before bookings, and an introduction that was left behind.
fn unbooked_words(script: Script, holds: Holds) -> Int {
  is_booked = not script.is_inherited and script.greeting_ids.first() is some(id) and holds.has(id)
  opening = if is_booked { 0 } else { script.introduction.words() }
  opening + script.lines.sum(it => if holds.has(it.greeting_id) { 0 } else { Int(it.line.words()) })
}

// Returns by how many words a greeting goes beyond its booking, or none if no greeting does.
pub fn words_over(scripts: [Script], holds: Holds) -> Int? {
  for script in scripts {
    for id in script.greeting_ids {
      if holds.get(id) is some(booked) and script.words_of(id) > booked {
        return script.words_of(id) - booked
      }
    }
  }

  none
}

pub fn Segment.seconds_free(self) -> Int {
  claim result >= 0

  @slot.length - held_seconds(@scripts, @holds, @slot.speed)
}

// The caller has to check that there's room, and that the words cover any that are approved.
pub fn Segment.with_hold(self, greeting_id: Str, words: BookedWords) -> Segment {
  var holds = copy @holds
  holds[greeting_id] = words
  Segment { ..copy self, holds }
}

// For a greeting that's canceled or moved. Its hold goes first, since there may be no room for both
// that and an introduction that it leaves behind.
pub fn Segment.without_booking(self, greeting_id: Str) -> Segment {
  var holds = copy @holds
  holds.swap_remove(greeting_id)
  Segment { ..copy self, holds }.without_greeting(greeting_id)
}
