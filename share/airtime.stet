// Counting words, and the time that it takes to read them.
import unicode

pub type Length = Int where 1 <= it <= 10_800, "Enter from 1 to 10,800 seconds, which is 3 hours."

// In words a minute.
pub type Speed = Int where 60 <= it <= 300, "Enter from 60 to 300 words a minute."

// Such as "2:05", as a studio's clock shows it.
pub fn clock(seconds: Int) -> Text { "{seconds / 60}:{(seconds % 60).zero_pad(2)}" }

// How long it takes to read so many words, rounded up to whole seconds.
pub fn seconds_for(words: Int, speed: Speed) -> Int {
  // It's time enough for every word, and a second less wouldn't be.
  claim result * speed >= words * 60 and (result - 1) * speed < words * 60

  (words * 60).ceil_div(speed)
}

// Punctuation parts words as a space does, so "Tunde,Bisi,Kemi" can't pass for one.
pub fn word_count(text: Str) -> Size {
  unicode.words(text).flat_map(run => unicode.split_where(run, is_break)).count(it => it != "")
}

fn is_break(c: Char) -> Bool {
  c is ',' | '.' | ';' | ':' | '!' | '?' | '/' | '_' | '-' | '–' | '—' | '…' | '\u{200b}'
}
