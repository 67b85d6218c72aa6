import ../share/airtime
import ../share/wording { for_mama, for_the_couple, line_of }
import ./helpers { slot_on }

pub fn approved_line(greeting_id: Str, author_id: Str, words: Int) -> ScriptLine {
  ScriptLine { greeting_id, author_id, line: line_of(author_id, words) }
}

// Mama's script has 5 + 4 + 6 words, which is 7.5 seconds. The couple's has 7 + 4, which is 5.5.
pub fn two_scripts() -> List<Script> {
  var scripts = with_introduction([], "mama", for_mama())
  scripts = with_introduction(scripts, "couple", for_the_couple())
  scripts = with_line(scripts, approved_line("mama", "ada", 4))
  scripts = with_line(scripts, approved_line("couple", "dayo", 4))
  with_line(scripts, approved_line("mama", "bola", 6))
}

fn booked(mamas: BookedWords, couples: BookedWords) -> Holds {
  Map.of_pairs([("mama", mamas), ("couple", couples)])
}

test "an introduction counts once, and each script is rounded up by itself" {
  expect two_scripts().map(script => script.seconds(120)) == [8, 6]
  expect Segment.fitting(slot_on(length: 20), two_scripts(), Map(), "").seconds_left() == 6
}

test "scripts may fill a segment to the second, and no more" {
  expect Segment.fitting(slot_on(length: 14), two_scripts(), Map(), "").seconds_left() == 0
  expect Segment.fitting(slot_on(length: 13), two_scripts(), Map(), "") fails e
    and e.message == "The holds would run 1 second over the segment."
  expect Segment.fitting(slot_on(length: 14, speed: 100), two_scripts(), Map(), "") fails e
    and e.message == "The holds would run 2 seconds over the segment."
}

test "wording that's approved again replaces the old, in its place" {
  var scripts = with_line(two_scripts(), approved_line("mama", "ada", 9))
  scripts = with_introduction(scripts, "mama", Introduction { ..for_mama(), town: "Enugu" })
  expect scripts.size == 2 and scripts[0].introduction.town == "Enugu"
  expect scripts[0].lines == [approved_line("mama", "ada", 9), approved_line("mama", "bola", 6)]
  expect scripts[1] == two_scripts()[1]
}

test "a joined greeting's line goes in the shared script, and only the leader's introduction does" {
  shared = joined(two_scripts(), "couple", "mama")
  expect shared.size == 1 and shared[0].greeting_ids == ["mama", "couple"]
  expect with_introduction(shared, "couple", for_the_couple()) == shared

  // Bola has a line in Mama's greeting too, which this doesn't replace.
  second = approved_line("couple", "bola", 3)
  expect with_line(shared, second) == [Script { ..shared[0], lines: shared[0].lines + [second] }]
}

test "taking out a line or a greeting gives its seconds back" {
  full = Segment.fitting(slot_on(length: 14), two_scripts(), Map(), "")
  expect full.without_line("mama", "bola").seconds_left() == 3
  expect full.without_line("couple", "bola") == full
  expect full.without_greeting("mama").scripts == [two_scripts()[1]]
}

test "a greeting that leaves a joined script takes only its own lines, and the last takes it all" {
  shared = Segment.fitting(slot_on(), joined(two_scripts(), "couple", "mama"), Map(), "")
  expect shared.without_greeting("couple").scripts == [two_scripts()[0]]
  expect shared.without_greeting("mama").scripts
    == [Script { ..two_scripts()[1], introduction: for_mama(), is_inherited: true }]
  expect shared.without_greeting("mama").without_greeting("couple").scripts.is_empty()
  expect shared.without_greeting("another") == shared
}

test "a script's count is that of the words that are read out" {
  script = copy two_scripts()[0]
  read_out = "{script.introduction.text()} {script.lines.map(it => it.line.text()).join(" ")}"
  expect read_out == "Happy birthday to Mama Ngozi! From ada: joy joy From bola: joy joy joy joy"
  expect script.words() == airtime.word_count(read_out)
}

// ## The sponsor's message

// This takes a second and a half.
const zobo = "Drink Zobo Fresh"

test "a sponsor's message is rounded up by itself, and its seconds are neither free nor left" {
  plain = Segment.fitting(slot_on(length: 20), two_scripts(), booked(21, 11), "")
  sponsored = plain.with_sponsor_message(zobo)
  expect sponsored.seconds_free() == 1 and sponsored.seconds_left() == 4
  expect sponsored.with_sponsor_message(each("", " \n")) == plain
  expect Segment.fitting(slot_on(length: 18), two_scripts(), booked(21, 11), zobo) fails e
    and e.message == "The holds and the sponsor's message would run 1 second over the segment."
}

test "a sponsor's message can take the seconds of the one before, but none that are booked" {
  sponsored = Segment.fitting(slot_on(length: 20), [], booked(21, 11), zobo)
  expect sponsored.with_sponsor_message("Brought to you by Golden Crust").seconds_free() == 0
  expect sponsored.with_sponsor_message("Brought to you by Golden Crust Bread") fails e
    and e.message
      == "The sponsor's message needs 4 seconds, and the segment has 3 for it. That's 1 too few."
}
