// Counting words, and the time that it takes to read them.
import unicode

pub type Length = Int where 1 <= it <= 10_800, "Enter from 1 to 10,800 seconds, which is 3 hours."

// In words a minute.
pub type Speed = Int where 60 <= it <= 300, "Enter from 60 to 300 words a minute."

// The longest segment has room for this many at the highest speed.
pub type BookedWords = Int where 1 <= it <= 54_000, "Enter from 1 to 54,000 words."

// Only a producer can book more.
pub const max_listener_words = 150

// Such as "2:05", as a studio's clock shows it.
pub fn clock(seconds: Int) -> Text { "{seconds / 60}:{(seconds % 60).zero_pad(2)}" }

// How long it takes to read so many words, rounded up to whole seconds.
pub fn seconds_for(words: Int, speed: Speed) -> Int {
  // It's time enough for every word, and a second less wouldn't be.
  claim result * speed >= words * 60 and (result - 1) * speed < words * 60

  (words * 60).ceil_div(speed)
}

// A word is a run of letters and digits, or a sign that's read aloud. Any other sign, and any
// emoji, parts words as a space does.
pub fn word_count(text: Str) -> Size {
  claim result == words_from(:between_words, utf8_chars(text))
  claim result <= text.char_count()

  var place = Place.between_words, count = 0
  for c in text.chars {
    invariant count + words_from(place, utf8_chars(_rest))
      == words_from(:between_words, utf8_chars(text))
    invariant count + _rest.char_count() <= text.char_count()

    (next, added) = step(place, kind_of(c))
    place = next
    count += added
  }

  count
}

// The words that `word_count` counts. Each has a straight apostrophe, and nothing that's invisible.
pub fn split_words(text: Str) -> List<Text> {
  var place = Place.between_words, words = List<Text>(), before_digit = 0
  for c in text.chars {
    kind = kind_of(c)
    (next, added) = step(place, kind)
    if added > 0 { words.push("") } else if added < 0 { _ = words.pop() }
    if edit words.last() is some(word) {
      if kind is :digit { before_digit = word.size }
      match (place, kind) {
        (:after_apostrophe, :letter) => word.add("'{c}")
        (_, :letter | :digit | :spoken_sign) => word.push_char(c)
        (:after_digit, :keycap) => word.truncate(before_digit)
        (:after_letter | :after_first_digit | :after_digit, :mark)
          if not unicode.is_default_ignorable(c) => word.push_char(c)
        else => {}
      }
    }

    place = next
  }

  words
}

// A `mark` belongs to what it follows, as an accent does. A `keycap` makes an emoji of a digit.
type Kind = letter | digit | apostrophe | spoken_sign | mark | keycap | gap

fn kind_of(c: Char) -> Kind {
  match c {
    '\'' | '’' | '‘' => :apostrophe
    '&' | '+' => :spoken_sign
    '\u{20e3}' => :keycap
    '\u{200b}' | '\u{feff}' => :gap  // spaces with no width
    'ℹ' => :gap                      // the one emoji that Unicode calls a letter
    // A few of Unicode's letters are blanks.
    _ if unicode.is_letter(c) => if unicode.is_default_ignorable(c) { :gap } else { :letter }
    else => match unicode.category(c) {
      :decimal_number | :letter_number | :other_number => :digit
      :nonspacing_mark | :spacing_mark | :enclosing_mark => :mark
      // These can't be seen, such as a soft hyphen or the joiners inside Persian and Hindi words.
      :format if unicode.is_default_ignorable(c) => :mark
      else => :gap
    }
  }
}

// `after_first_digit` is in a word that has only a digit so far.
type Place = between_words | after_letter | after_apostrophe | after_first_digit | after_digit

// Where a character leaves the count, and how many words it adds. A word is counted as it begins,
// so it's taken back if it turns out to be an emoji such as 7️⃣.
table step(place: Place, kind: Kind) -> (Place, Int) {
  _                                   | :spoken_sign        => (:between_words, 1)
  :between_words                      | :letter             => (:after_letter, 1)
  _                                   | :letter             => (:after_letter, 0)
  :between_words or :after_apostrophe | :digit              => (:after_first_digit, 1)
  _                                   | :digit              => (:after_digit, 0)
  :after_letter                       | :apostrophe         => (:after_apostrophe, 0)
  :after_first_digit                  | :keycap             => (:between_words, -1)
  :after_digit                        | :keycap             => (:between_words, 0)
  _                                   | :mark or :keycap    => (place, 0)
  _                                   | :apostrophe or :gap => (:between_words, 0)
}

// ## Spaces around a sign

// Wherever a sign or an emoji stands, putting spaces around it doesn't change the count.
pub proof fn spaces_change_nothing(tight: Str, spaced: Str, before: Str, sign: Str, after: Str) {
  require is_sign(utf8_chars(sign))
  require tight == "{before}{sign}{after}" and spaced == "{before} {sign} {after}"
  claim word_count(spaced) == word_count(tight)

  spacing_from(:between_words, utf8_chars(before), utf8_chars(sign), utf8_chars(after))
}

// `spaced` is `tight`, or is that with spaces put around one of its signs or emoji.
pub spec fn is_spaced(tight: Str, spaced: Str) -> Bool {
  spaced == tight
    or any parts: (Text, Text, Text) { is_spaced_at(tight, spaced, parts.0, parts.1, parts.2) }
}

spec fn is_spaced_at(tight: Str, spaced: Str, before: Str, sign: Str, after: Str) -> Bool {
  is_sign(utf8_chars(sign))
    and tight == "{before}{sign}{after}"
    and spaced == "{before} {sign} {after}"
}

// A claim that assumes `is_spaced` would say nothing if this weren't true of any real wording.
pub proof fn some_are_spaced() {
  claim is_spaced("Mum&Dad", "Mum & Dad") and is_spaced("Obi🎂", "Obi 🎂 ")

  prove is_spaced_at("Mum&Dad", "Mum & Dad", "Mum", "&", "Dad")
  prove is_spaced_at("Obi🎂", "Obi 🎂 ", "Obi", "🎂", "")
}

pub proof fn spaced_words(tight: Str, spaced: Str) {
  claim if is_spaced(tight, spaced) { words_in(spaced) == words_in(tight) }

  prove every parts: (Text, Text, Text) {
    if is_spaced_at(tight, spaced, parts.0, parts.1, parts.2) {
      words_in(spaced) == words_in(tight)
    }
  } by {
    spacing_from(:between_words, utf8_chars(parts.0), utf8_chars(parts.1), utf8_chars(parts.2))
  }
}

// An emoji may be several code points, as ❤️, 🙏🏾 and 7️⃣ are.
spec fn is_sign(codes: [Int]) -> Bool {
  if codes.size == 0 { return false }
  match kind_at(codes[0]) {
    :gap | :spoken_sign => is_silent(codes[1..])
    :digit => codes[1..] == [0x20e3] or codes[1..] == [0xfe0f, 0x20e3]
    else => false
  }
}

spec fn is_silent(codes: [Int]) -> Bool {
  every code in codes { kind_at(code) is :gap | :mark | :keycap }
}

spec fn kind_at(code: Int) -> Kind {
  if 0 <= code <= 0x10ffff and Char.of(u32(code)) is some(c) { kind_of(c) } else { :gap }
}

// How many words the rest of a text adds.
spec fn words_from(place: Place, codes: [Int]) -> Int {
  if codes.size == 0 { return 0 }
  (next, added) = step(place, kind_at(codes[0]))
  added + words_from(next, codes[1..])
}

proof fn spacing_from(place: Place, before: [Int], sign: [Int], after: [Int]) {
  require is_sign(sign)
  claim words_from(place, before + ([32] + (sign + ([32] + after))))
    == words_from(place, before + (sign + after))

  if before.size > 0 {
    spacing_from(step(place, kind_at(before[0])).0, before[1..], sign, after)
  } else {
    // The sign ends any word that's under way, so a space on either side has none to end.
    sign_ends_word(place, sign, after)
    sign_ends_word(:between_words, sign, [32] + after)
  }
}

proof fn sign_ends_word(place: Place, sign: [Int], after: [Int]) {
  require is_sign(sign)

  spec spoken = if kind_at(sign[0]) is :spoken_sign { 1 } else { 0 }
  claim words_from(place, sign + after) == spoken + words_from(:between_words, after)

  if kind_at(sign[0]) is not :digit { silence_adds_nothing(sign[1..], after) }
}

proof fn silence_adds_nothing(silence: [Int], after: [Int]) {
  require is_silent(silence)
  claim words_from(:between_words, silence + after) == words_from(:between_words, after)

  if silence.size > 0 { silence_adds_nothing(silence[1..], after) }
}

// ## Putting texts together

// What `word_count` returns.
pub spec fn words_in(text: [u8]) -> Int { words_from(:between_words, utf8_chars(text)) }

// No word runs across a space, a comma, a colon or an exclamation mark.
pub proof fn words_add_up(first: [u8], separator: u8, rest: [u8]) {
  require is_utf8(first) and separator is ' ' | ',' | ':' | '!'
  claim words_in(first + [separator] + rest) == words_in(first) + words_in(rest)

  gap_parts(:between_words, utf8_chars(first), separator, utf8_chars(rest))
}

proof fn gap_parts(place: Place, before: [Int], gap: Int, after: [Int]) {
  require kind_at(gap) is :gap
  claim words_from(place, before + ([gap] + after))
    == words_from(place, before) + words_from(:between_words, after)

  if before.size > 0 {
    gap_parts(step(place, kind_at(before[0])).0, before[1..], gap, after)
  }
}

pub spec fn is_gap(c: Char) -> Bool { kind_of(c) is :gap }

pub proof fn last_gap_adds_nothing(first: [u8], last: [u8], gap: Char) {
  require is_utf8(first) and utf8_chars(last) == [Int(gap)] and is_gap(gap)
  claim words_in(first + last) == words_in(first)

  gap_parts(:between_words, utf8_chars(first), Int(gap), [])
}
