// The script for one celebration. It holds approved wording and nothing else. What its authors
// have written since is kept apart, in the tables of greetings and lines.
import ../share/airtime
import ../share/airtime { Speed, is_spaced, spaced_words }
import ../share/wording { Introduction, Line }
import ./segment { own_words }

pub data ScriptLine { greeting_id: Text, author_id: Text, line: Line }

pub fn ScriptLine.is_by(self, greeting_id: Str, author_id: Str) -> Bool {
  @greeting_id == greeting_id and @author_id == author_id
}

// There are several `greeting_ids` once the producer has joined separate orders. The first leads
// the script, which means that only its introduction can be approved. If it leaves, the next one
// leads, and the introduction `is_inherited` until that one's is approved.
pub data Script {
  greeting_ids: List<Text>,
  introduction: Introduction,
  lines: List<ScriptLine> = [],
  read_at: Moment? = none,
  is_inherited: Bool = false,
}

pub fn Script.has(self, greeting_id: Str) -> Bool { @greeting_ids.has(greeting_id) }

pub fn Script.is_led_by(self, greeting_id: Str) -> Bool { @greeting_ids.first() == greeting_id }

pub fn Script.has_introduction_of(self, greeting_id: Str) -> Bool {
  @is_led_by(greeting_id) and not @is_inherited
}

// Whether a listener would hear any of this greeting, and not just someone else's introduction.
pub fn Script.has_words_of(self, greeting_id: Str) -> Bool {
  @has_introduction_of(greeting_id) or @lines.any(it => it.greeting_id == greeting_id)
}

pub fn Script.line_by(self, greeting_id: Str, author_id: Str) -> Line? {
  @lines.first_where(it => it.is_by(greeting_id, author_id))?.line
}

pub fn Script.words(self) -> Int {
  claim result == @introduction.typed_words() + @lines.sum(it => it.line.typed_words())

  @introduction.words() + @lines.sum(it => Int(it.line.words()))
}

// The words that count against this greeting's booking.
pub fn Script.words_of(self, greeting_id: Str) -> Int {
  claim result == own_words(self, greeting_id)

  opening = if @has_introduction_of(greeting_id) { @introduction.words() } else { 0 }
  opening + @lines.sum(it => if it.greeting_id == greeting_id { Int(it.line.words()) } else { 0 })
}

pub fn Script.seconds(self, speed: Speed) -> Int {
  claim (result - 1) * speed < @words() * 60 <= result * speed

  airtime.seconds_for(@words(), speed)
}

// A line that's approved again keeps its place.
pub fn Script.with_line(self, approved: ScriptLine) -> Script {
  (greeting_id, author_id) = (approved.greeting_id, approved.author_id)
  if not @lines.any(it => it.is_by(greeting_id, author_id)) {
    return Script { ..self, lines: @lines + [approved] }
  }

  Script {
    ..self,
    lines: @lines.map(it => if it.is_by(greeting_id, author_id) { approved } else { it }),
  }
}

pub fn Script.without_line(self, greeting_id: Str, author_id: Str) -> Script {
  claim result.words() <= @words()

  Script { ..self, lines: @lines.filter(it => not it.is_by(greeting_id, author_id)) }
}

pub fn Script.without_greeting(self, greeting_id: Str) -> Script {
  claim result.words() <= @words()

  Script {
    ..self,
    greeting_ids: @greeting_ids.filter(id => id != greeting_id),
    lines: @lines.filter(it => it.greeting_id != greeting_id),
    is_inherited: @is_inherited or @is_led_by(greeting_id),
  }
}

// Any greeting that had no words in it is separated, so that it can be read another time.
pub fn Script.marked_read(self, at: Moment) -> Script {
  claim result.words() == @words()

  Script { ..self, greeting_ids: @greeting_ids.filter(id => @has_words_of(id)), read_at: at }
}

// This script's introduction, followed by the lines of both.
pub fn Script.joined_by(self, other: Script) -> Script {
  // One introduction is saved, and no line is lost.
  claim result.words() == @words() + other.words() - other.introduction.words()

  Script { ..self, greeting_ids: @greeting_ids + other.greeting_ids, lines: @lines + other.lines }
}

// Whether each script is one that was there, with at most some lines and greetings taken out.
pub fn gains_nothing(was: [Script], now: [Script]) -> Bool {
  now.all(script => was.any(earlier => is_part_of(script, earlier)))
}

fn is_part_of(script: Script, whole: Script) -> Bool {
  script.introduction == whole.introduction
    and script.read_at == whole.read_at
    and script.greeting_ids.all(id => whole.greeting_ids.has(id))
    and script.lines.all(line => whole.lines.has(line))
}

// ## Spaces around a sign

// Putting spaces around a sign or an emoji, in any or all of what was typed, never changes a
// script's seconds.
pub proof fn spaces_change_no_seconds(tight: Script, spaced: Script, speed: Speed) {
  (a, b) = (tight.introduction, spaced.introduction)

  require a.occasion == b.occasion and is_spaced(a.celebrant, b.celebrant)
  require is_spaced(a.town, b.town) and is_spaced(a.detail, b.detail)
  require tight.lines.size == spaced.lines.size
  require every i, it in tight.lines {
    is_spaced(it.line.names, spaced.lines[i].line.names)
      and is_spaced(it.line.message, spaced.lines[i].line.message)
  }

  claim spaced.seconds(speed) == tight.seconds(speed)

  // Each field keeps its count, and a script's words are the sum of its fields'.
  spaced_words(a.celebrant, b.celebrant)
  spaced_words(a.town, b.town)
  spaced_words(a.detail, b.detail)
  prove every i in 0..tight.lines.size {
    tight.lines[i].line.typed_words() == spaced.lines[i].line.typed_words()
  } by {
    spaced_words(tight.lines[i].line.names, spaced.lines[i].line.names)
    spaced_words(tight.lines[i].line.message, spaced.lines[i].line.message)
  }
}
