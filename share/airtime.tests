expect clock(0) == "0:00" and clock(65) == "1:05" and clock(3_600) == "60:00"

expect seconds_for(0, 150) == 0
expect seconds_for(5, 150) == 2
expect seconds_for(6, 150) == 3
expect seconds_for(1, 300) == 1

expect word_count("") == 0
expect word_count("  Long life,\n and  prosperity! ") == 4
expect word_count("Tunde,Bisi/Kemi") == 3
expect word_count("mother-in-law") == 3
expect word_count("God's grace — always…") == 3
expect word_count("Ẹ kú ọjọ́\u{a0}ìbí") == 4

// An apostrophe joins only letters, and a sign parts a number as it does any word.
test word_count {
  "'tis the Okafors' day" => 4
  "70's"                  => 2
  "class'99"              => 2
  "Sa‘id says ‘amen’"     => 3
  "God' s"                => 2
  "1,000"                 => 2
  "7️⃣0️⃣"                  => 0
  "\u{3164}\u{200d}"      => 0
  "Mum\u{feff}Dad"        => 2
}

test split_words {
  "'tis God’s 70's"             => ["tis", "God's", "70", "s"]
  "Mum&Dad+"                    => ["Mum", "&", "Dad", "+"]
  "o\u{323}jo\u{301} \u{301}❤️" => ["o\u{323}jo\u{301}"]
  "birth\u{ad}day"              => ["birthday"]
  "7️⃣ Obi 7️⃣ 70️⃣ Ada7️⃣Eze"      => ["Obi", "7", "Ada", "Eze"]
}

test "any text splits into as many words as it counts" (text: Text) {
  expect split_words(text).size == word_count(text) and not split_words(text).has("")
}

// ## Any wording
// These build text from parts whose count is known, so they don't rely on how the code counts.

// Each is one word.
const words: List<Text> = [
  "a",
  "Obi",
  "7",
  "70th",
  "1½",
  "God's",
  "God’s",
  "rock'n’roll",
  "Ẹ",
  "ọjọ\u{301}",
  "o\u{323}jo\u{323}\u{301}’s",
  "ƙauna",
  "مُبَارَك",
  "٧٠",
  "می\u{200c}خواهم",
  "बधाई",
  "любовь",
  "生日快乐",
  "birth\u{ad}day",
]

// Each parts words, and takes this many to read.
const signs: List<(Text, Int)> = [
  ("&", 1),
  ("+", 1),
  (" ", 0),
  ("\n", 0),
  ("\u{a0}", 0),
  ("\u{200b}", 0),
  (",", 0),
  ("-", 0),
  ("_", 0),
  ("(", 0),
  ("\"", 0),
  ("”", 0),
  ("''", 0),
  ("*", 0),
  ("₦", 0),
  ("🎂", 0),
  ("➕", 0),
  ("❤\u{fe0f}", 0),
  ("🙏🏾", 0),
  ("🏾", 0),
  ("🇳🇬", 0),
  ("👩🏾\u{200d}❤\u{fe0f}\u{200d}👨🏿", 0),
  ("🏴\u{e0067}\u{e0062}\u{e0065}\u{e006e}\u{e0067}\u{e007f}", 0),
  ("7\u{fe0f}\u{20e3}", 0),
  ("0\u{20e3}", 0),
  ("#\u{fe0f}\u{20e3}", 0),
  ("ℹ\u{fe0f}", 0),
]

// A word, or none, and the sign after it.
pub data Typed { word: u8?, sign: u8 }

// Returns the text, with `padding` on both sides of each sign, and how many words it has.
pub fn typed_out(parts: [Typed], padding: Str) -> (Text, Int) {
  var text = "", count = 0
  for part in parts {
    if part.word is some(n) {
      text.add(words[Int(n) % words.size])
      count += 1
    }

    (sign, spoken) = signs[Int(part.sign) % signs.size]
    text.add("{padding}{sign}{padding}")
    count += spoken
  }

  (text, count)
}

test "wording has the words that it was built from, with or without spaces" (parts: List<Typed>) {
  (text, count) = typed_out(parts, each("", " "))
  expect word_count(text) == count and split_words(text).size == count
}

test "each sign parts each pair of words, and is read only if it's & or +" {
  for (sign, spoken) in signs {
    expect word_count(sign) == spoken
    for first in words {
      for second in words { expect word_count("{first}{sign}{second}") == 2 + spoken }
    }
  }
}

// Every character that has a property in Unicode's tables.
pub fn characters(property: Str) -> List<Char> {
  ranges = unicode.property_ranges(property) else panic("not a property")
  var found = List<Char>()
  for range in ranges.chunks(2) {
    for code in range[0]..=range[1] { found.push(Char.of(u32(code)) else panic("a surrogate")) }
  }

  found
}

test "every other sign, emoji and space in Unicode parts words and takes no time" {
  for c in characters(each("Punctuation", "Symbol", "Extended_Pictographic", "White_Space")) {
    if c is '&' | '+' | '\'' | '’' | '‘' { continue }
    expect word_count("{c}") == 0 and word_count("{c}\u{fe0f}") == 0
    expect word_count("Mum{c}Dad") == 2
  }
}

test "every accent and tone mark belongs to its letter, and isn't a word by itself" {
  for c in characters("Mark") {
    expect word_count("o{c}’s{c}a") == 1 and word_count("{c}") == 0
  }
}
