// Counting words, and the time that it takes to read them.
import unicode

pub type Length = Int where 1 <= it <= 10_800, "Enter from 1 to 10,800 seconds, which is 3 hours."

// In words a minute.
pub type Speed = Int where 60 <= it <= 300, "Enter from 60 to 300 words a minute."

// Such as "2:05", as a studio's clock shows it.
pub fn clock(seconds: Int) -> Text { "{seconds / 60}:{(seconds % 60).zero_pad(2)}" }

// How long it takes to read so many words, rounded up to whole seconds.
pub fn seconds_for(words: Int, speed: Speed) -> Int {
  // It's time enough for every word, and a second less wouldn't be.
  claim result * speed >= words * 60 and (result - 1) * speed < words * 60

  (words * 60).ceil_div(speed)
}

// A word is a run of letters and digits, or a sign that's read aloud. Any other sign, and any
// emoji, parts words as a space does.
pub fn word_count(text: Str) -> Size {
  var place = Place.between_words, count = 0
  for c in text.chars {
    (next, added) = step(place, kind_of(c))
    place = next
    count += added
  }

  count
}

// A `mark` belongs to what it follows, as an accent does. A `keycap` makes an emoji of a digit.
type Kind = letter | digit | apostrophe | spoken_sign | mark | keycap | gap

fn kind_of(c: Char) -> Kind {
  match c {
    '\'' | '’' | '‘' => :apostrophe
    '&' | '+' => :spoken_sign
    '\u{20e3}' => :keycap
    '\u{200b}' | '\u{feff}' => :gap  // spaces with no width
    'ℹ' => :gap                      // the one emoji that Unicode calls a letter
    // A few of Unicode's letters are blanks.
    _ if unicode.is_letter(c) => if unicode.is_default_ignorable(c) { :gap } else { :letter }
    else => match unicode.category(c) {
      :decimal_number | :letter_number | :other_number => :digit
      :nonspacing_mark | :spacing_mark | :enclosing_mark => :mark
      // These can't be seen, such as a soft hyphen or the joiners inside Persian and Hindi words.
      :format if unicode.is_default_ignorable(c) => :mark
      else => :gap
    }
  }
}

// `after_first_digit` is in a word that has only a digit so far.
type Place = between_words | after_letter | after_apostrophe | after_first_digit | after_digit

// Where a character leaves the count, and how many words it adds. A word is counted as it begins,
// so it's taken back if it turns out to be an emoji such as 7️⃣.
table step(place: Place, kind: Kind) -> (Place, Int) {
  _                                   | :spoken_sign        => (:between_words, 1)
  :between_words                      | :letter             => (:after_letter, 1)
  _                                   | :letter             => (:after_letter, 0)
  :between_words or :after_apostrophe | :digit              => (:after_first_digit, 1)
  _                                   | :digit              => (:after_digit, 0)
  :after_letter                       | :apostrophe         => (:after_apostrophe, 0)
  :after_first_digit                  | :keycap             => (:between_words, -1)
  :after_digit                        | :keycap             => (:between_words, 0)
  _                                   | :mark or :keycap    => (place, 0)
  _                                   | :apostrophe or :gap => (:between_words, 0)
}
