// What listeners write, and the sentences that the presenter reads from it.
import text_search
import unicode
import ./airtime { word_count }

pub table Occasion | label: Str | opening: Str {
  birthday         | "Birthday" | "Happy birthday to"
  wedding          | "Wedding"  | "Happy married life to"
}

pub type Names = Text
  where word_count(it) > 0 and it.char_count() <= 120, "Enter a name, in up to 120 characters."

pub type Message = Text
  where word_count(it) > 0 and it.char_count() <= 300, "Enter a message of up to 300 characters."

pub type Phrase = Text where it.char_count() <= 120, "Keep this to 120 characters."

// People leave a phrase out by typing a dash or some dots, as well as by leaving it blank.
pub fn is_filled_in(phrase: Str) -> Bool {
  phrase.chars.any(c => not c.is_space() and not is_filler(c))
}

fn is_filler(c: Char) -> Bool {
  c is ',' | '.' | ';' | ':' | '!' | '?' | '/' | '_' | '-' | '–' | '—' | '…' | '\u{200b}'
    | '\u{feff}'
}

// What opens a script, however many people add a line to it. The phrases may be blank.
pub data Introduction {
  occasion: Occasion = :birthday,
  celebrant: Names,
  town: Phrase = "",
  detail: Phrase = "",
  pronunciation: Phrase = "",  // This is a hint for the presenter, and isn't read out.
}

pub fn Introduction.text(self) -> Text {
  var text = "{@occasion.opening} {unicode.trim(@celebrant)}"
  if word_count(@town) > 0 { text.add(" in") }  // A flag, say, is shown with nothing to read.
  if is_filled_in(@town) { text.add(" {unicode.trim(@town)}") }
  if is_filled_in(@detail) { text.add(", {unicode.trim(@detail)}") }
  if not text.ends_with("!") { text.add("!") }
  text
}

pub fn Introduction.words(self) -> Size { word_count(@text()) }

// Whether two orders might be for the same celebration, since every name in one is in the other.
// It's only a hint for the producer.
pub fn Introduction.resembles(self, other: Introduction) -> Bool {
  (ours, theirs) = (proper_names(@celebrant), proper_names(other.celebrant))
  @occasion == other.occasion
    and not ours.is_empty()
    and not theirs.is_empty()
    and (ours.all(name => theirs.has(name)) or theirs.all(name => ours.has(name)))
}

const titles = "and alhaja alhaji aunty baba barr chief daddy dr engr hajiya iya madam mallam mama miss mr mrs mummy papa pastor prof rev uncle"

// In lower case, and without accents or titles.
fn proper_names(celebrant: Str) -> List<Text> {
  folded = text_search.fold(celebrant)
  words = unicode.split_where(folded, c => not unicode.is_letter(c))
  words
    .filter(word => word != "" and not titles.words().any(title => title == word))
    .map(word => Text(word))
}

// One person's part of a script. `names` may be a whole household.
pub data Line { names: Names, message: Message }

pub fn Line.lead_in(self) -> Text { "From {unicode.trim(@names)}:" }

pub fn Line.text(self) -> Text { "{@lead_in()} {unicode.trim(@message)}" }

pub fn Line.words(self) -> Size { word_count(@text()) }
