// A small store, for the tests that need no server. rules.tests has the tests of what may change in
// it.
import ../share/wording { for_mama, for_the_couple, line_of }
import ./helpers { slot_on }
import ./segment { approved_line }

// Ada has ordered a greeting in the early segment, and Bola has added a line to it. Dayo's
// greeting there has a script, with lines from Dayo and Bola, and Efe has ordered for the same
// wedding. Ada's in the late segment was read. Only Ada's in the booked segment has a booking.
pub fn sample_state() -> State {
  var sample = State {}
  sample.segments.insert("spare", Segment { slot: slot_on() })
  sample.greetings.insert("mama", adas_greeting())
  sample.orders.insert("mama", Private("ada", adas_order()))
  write_line(edit sample, "ada", 4)
  write_line(edit sample, "bola", 6)

  sample.greetings.insert("couple", Greeting {
    host_id: "dayo",
    segment_id: "early",
    introduction: for_the_couple(),
  })

  sample.greetings.insert("cousins", Greeting {
    host_id: "efe",
    segment_id: "early",
    introduction: for_the_couple(),
  })

  for author_id in ["dayo", "bola"] { write_line(edit sample, author_id, 4, greeting_id: "couple") }
  set_scripts(edit sample, [couples_script()])

  sample.greetings.insert("aired", Greeting { ..adas_greeting(), segment_id: "late" })
  set_scripts(edit sample, [aired_script()], "late")

  sample.segments.insert("booked", Segment { slot: slot_on(speed: 300) })
  put_booked(edit sample, "long", 160)
  sample
}

// Saves a greeting of Ada's, and its hold.
fn put_booked(edit db: State, id: Str, words: BookedWords, segment_id: Str = "booked") {
  db.greetings.put(id, Greeting { ..adas_greeting(), segment_id, booked_words: words })
  _ = db.segments.update(segment_id, segment => { segment = segment.with_hold(id, words) })
}

pub fn couples_script() -> Script {
  lines = [approved_line("couple", "dayo", 4), approved_line("couple", "bola", 4)]
  Script { greeting_ids: ["couple"], introduction: for_the_couple(), lines }
}

fn aired_script() -> Script {
  Script { greeting_ids: ["aired"], introduction: for_mama(), read_at: Moment.epoch() }
}

fn set_scripts(edit db: State, scripts: [Script], segment_id: Str = "early") {
  db.segments.put(segment_id, Segment { slot: slot_on(), scripts })
}

pub fn adas_greeting() -> Greeting {
  Greeting { host_id: "ada", segment_id: "early", introduction: for_mama() }
}

pub fn adas_order() -> Order {
  Order { phone: "0803 555 0142", code: "K7QM3-XPA29", placed_at: Moment.epoch() }
}

fn write_line(
  edit db: State,
  author_id: Str,
  words: Int,
  note: Note? = none,
  greeting_id: Str = "mama",
) {
  written = WrittenLine { line: line_of(author_id, words), added_at: Moment.epoch(), note }
  db.lines.put((greeting_id, author_id), Private(author_id, written))
}
