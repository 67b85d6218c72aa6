// What listeners write, and the sentences that the presenter reads from it.
import text_search
import unicode
import ./airtime { split_words, word_count, words_add_up, words_in }
import ./blanks { is_filled_in, trim }

pub table Occasion | label: Str | opening: Str {
  birthday         | "Birthday" | "Happy birthday to"
  wedding          | "Wedding"  | "Happy married life to"
}

pub type Names = Text
  where word_count(it) > 0, "A name needs a word for the presenter to read.",
    it.char_count() <= 120, "Enter a name, in up to 120 characters."

pub type Message = Text
  where word_count(it) > 0, "A message needs a word for the presenter to read.",
    it.char_count() <= 300, "Enter a message of up to 300 characters."

pub type Phrase = Text where it.char_count() <= 120, "Keep this to 120 characters."

// What opens a script, however many people add a line to it. The phrases may be blank.
pub data Introduction {
  occasion: Occasion = :birthday,
  celebrant: Names,
  town: Phrase = "",
  detail: Phrase = "",
  pronunciation: Phrase = "",  // This is a hint for the presenter, and isn't read out.
}

pub fn Introduction.text(self) -> Text {
  claim words_in(result) == @typed_words()

  var text = "{@occasion.opening} {trim(@celebrant)}"
  proof words_add_up(@occasion.opening, ' ', trim(@celebrant))
  proof words_add_up(text, ' ', "in")
  if word_count(@town) > 0 { text.add(" in") }  // A flag, say, is shown with nothing to read.
  proof words_add_up(text, ' ', trim(@town))
  if is_filled_in(@town) { text.add(" {trim(@town)}") }
  proof words_add_up(text, ',', " {trim(@detail)}")
  proof words_add_up("", ' ', trim(@detail))
  if is_filled_in(@detail) { text.add(", {trim(@detail)}") }
  proof words_add_up(text, '!', "")
  if not text.ends_with("!") { text.add("!") }
  text
}

// The claims here and on `text` say that this is the count of the sentence, without building it.
pub fn Introduction.words(self) -> Size {
  claim result == @typed_words()

  town = word_count(@town)
  fixed = word_count(@occasion.opening) + if town > 0 { word_count("in") } else { 0 }
  fixed + word_count(@celebrant) + town + word_count(@detail)
}

// Putting the sentence together loses no word, runs none into the next, and reads out no hint.
pub spec fn Introduction.typed_words(self) -> Int {
  town = if words_in(@town) > 0 { words_in("in") + words_in(@town) } else { 0 }
  words_in(@occasion.opening) + words_in(@celebrant) + town + words_in(@detail)
}

// Whether they're for the same occasion, and their names have the same words in the same order.
pub fn Introduction.repeats(self, other: Introduction) -> Bool {
  @occasion == other.occasion and name_words(@celebrant) == name_words(other.celebrant)
}

// In lower case, with their accents. Unicode calls "ʼ" a letter, but it's an apostrophe to a
// reader.
fn name_words(celebrant: Str) -> List<Text> {
  split_words(celebrant.replace("ʼ", "'")).map(word => unicode.name_key(word))
}

// Whether two orders might be for the same celebration, since every name in one is in the other.
// It's only a hint for the producer.
pub fn Introduction.resembles(self, other: Introduction) -> Bool {
  (ours, theirs) = (proper_names(@celebrant), proper_names(other.celebrant))
  @occasion == other.occasion
    and not ours.is_empty()
    and not theirs.is_empty()
    and (ours.all(name => theirs.has(name)) or theirs.all(name => ours.has(name)))
}

const titles = "and alhaja alhaji aunty baba barr chief daddy dr engr hajiya iya madam mallam mama miss mr mrs mummy papa pastor prof rev uncle"

// In lower case, and without accents or titles.
fn proper_names(celebrant: Str) -> List<Text> {
  folded = text_search.fold(celebrant)
  words = unicode.split_where(folded, c => not unicode.is_letter(c))
  words
    .filter(word => word != "" and not titles.words().any(title => title == word))
    .map(word => Text(word))
}

// One person's part of a script. `names` may be a whole household.
pub data Line { names: Names, message: Message }

pub fn Line.lead_in(self) -> Text {
  claim words_in(result) == words_in("From") + words_in(@names)

  proof words_add_up("From", ' ', trim(@names))
  proof words_add_up("From {trim(@names)}", ':', "")
  "From {trim(@names)}:"
}

pub fn Line.text(self) -> Text {
  claim words_in(result) == @typed_words()

  (lead_in, message) = (@lead_in(), trim(@message))
  proof words_add_up(lead_in, ' ', message)
  "{lead_in} {message}"
}

pub fn Line.words(self) -> Size {
  claim result == @typed_words()

  word_count("From") + word_count(@names) + word_count(@message)
}

pub spec fn Line.typed_words(self) -> Int {
  words_in("From") + words_in(@names) + words_in(@message)
}
