// What a host is told of wording that's over their booking. selling.tests has the relatives'
// warnings. Each order here begins with an introduction of 5 words, and a line of 4.
import calls { Seen }
import test_tabs { BrowserTab, css }
import server/scenarios { TestClient, becomes_true }
import ../share/wording { Introduction, Line, Names, for_mama, line_of }
import ./account { joined, signed_in }
import ./helpers {
  approve_piece, approve_waiting, book, code_of, entry_for, join_to_mama, list_segment, new_host,
  reword, reword_introduction, script_of, slot_on,
}
import ./lines
import ./main { play }
import ./rebooking
import ./selling { over_by, warnings }

with scenarios, test_tabs

pub fn together_over_by(words: Str) -> List<Text> {
  [
    "Your introduction and line are together {words} over the booking. They can't both be approved until they're shorter or more words are booked.",
  ]
}

test "a host who shortens their introduction to make room for their line isn't warned" {
  play(() => {
    producer = signed_in("admin")
    segment = list_segment(producer, slot_on(speed: 60, price: 100))
    (ada, id) = new_host("Ada", segment, words: 11)
    reword_introduction(ada, id, Introduction { celebrant: "Mama Ngozi Eze Okafor" })
    approve_waiting(producer, id)
    reword(ada, id, Line { names: "Ada", message: "Long life and joy" })
    expect warnings(ada, id) == ([], over_by("2 words"))
    reword_introduction(ada, id, for_mama())
    expect warnings(ada, id) == ([], [])
    producer.open_tab("/studio/{segment}").click("Approve all for Mama Ngozi")
    expect script_of(ada, id) == ["Happy birthday to Mama Ngozi!", "From Ada: Long life and joy"]
  })
}

test "an introduction that fits by itself is only said not to fit together with the line" {
  play(() => {
    producer = signed_in("admin")
    (ada, id) = new_host("Ada", list_segment(producer, slot_on(speed: 60, price: 100)))
    reword(ada, id, Line { names: "Ada", message: "Long life and good health" })
    approve_piece(producer, id, 0)
    reword_introduction(ada, id, Introduction { celebrant: "Mama" })
    expect warnings(ada, id) == (together_over_by("2 words"), together_over_by("2 words"))
    expect not ada.open_tab("/greetings/{id}").screen().contains("can't be approved")
    approve_piece(producer, id, 0)
    expect warnings(ada, id) == ([], over_by("2 words"))
  })
}

test "two edits that each fit, but not together, are warned of until the booking is raised" {
  play(() => {
    producer = signed_in("admin")
    (bola, id) = new_host("Bola", list_segment(producer, slot_on(speed: 60, price: 100)), words: 10)
    approve_waiting(producer, id)
    reword(bola, id, Line { names: "Bola", message: "Long life always" })
    tab = bola.open_tab("/greetings/{id}")
    expect tab.count(css(".alert")) == 0
    tab.click("Edit the introduction")
    tab.type("Whose birthday is it?", "Mama Ngozi Eze")
    expect tab.texts(css(".alert")) == [
      "Your introduction and line are together 1 word over the booking. You can send it, but they can't both be approved until they're shorter or more words are booked.",
    ]

    tab.click("Send for approval")
    expect tab.texts(css(".alert")) == together_over_by("1 word") + together_over_by("1 word")
    book(bola, id, 11)
    expect becomes_true(5s, () => tab.count(css(".alert")) == 0)
  })
}

// ## Any wording

type IntroductionWords = Int where 4 <= it <= 8
type LineWords = Int where 3 <= it <= 7
type Booked = Int where 4 <= it <= 16

type Step =
  | edit_introduction(IntroductionWords)
  | edit_line(LineWords)
  | approve_introduction
  | approve_line
  | book(Booked)
  | approve_a_relative
  | join_to_another
  | cancel_the_other

// At 5 words, it's worded like the other order's.
fn name_for(words: IntroductionWords) -> Names {
  names = ["Mama", "Ngozi", "Eze", "Okafor", "Obi"][..words - 3]
  Names.of(names.join(" ")) else panic("not a name")
}

// `id` is Ada's greeting, in which Bola has a line of 3 words. Chidi's is approved.
data Scene { producer: TestClient, segment: Text, ada: TestClient, id: Text, chidis: Text }

fn open_scene() -> Scene {
  producer = signed_in("admin")
  segment = list_segment(producer, slot_on(speed: 60, price: 100))
  ((ada, id), (_, chidis)) = (new_host("Ada", segment, words: 11), new_host("Chidi", segment))
  reword(ada, id, line_of("Ada", 4))
  _ = joined("bola").send(Server.lines.add(code_of(ada, id), line_of("Bola", 3)))
  approve_waiting(producer, chidis)
  Scene { producer, segment, ada, id, chidis }
}

fn Scene.run(self, step: Step) {
  match step {
    :edit_introduction(words) =>
      reword_introduction(@ada, @id, Introduction { celebrant: name_for(words) })
    :edit_line(words) => reword(@ada, @id, line_of("Ada", words))
    :approve_introduction => approve_piece(@producer, @id, 0)
    :approve_line => approve_piece(@producer, @id, 1)
    :book(words) => book(@ada, @id, words)
    :approve_a_relative => approve_piece(@producer, @id, 2)
    :join_to_another => join_to_mama(@producer, @id, @chidis)
    :cancel_the_other => @producer.send(Server.rebooking.cancel(@chidis, Seen.of(@segment)))
  }
}

// How far Ada is over her booking, and which of her pieces the desk would have to approve.
data Count { over: Int, introduction_waits: Bool, line_waits: Bool }

// This counts the sentences on the desk, by their spaces.
fn Scene.count(self) -> Count {
  entry = entry_for(@producer, @id)
  [introduction, line, relatives] = entry.items else panic("it has three pieces")
  var words = line.text.words().list().size
  if not entry.is_joined { words += introduction.text.words().list().size }
  if relatives.in_script is not none { words += 3 }
  Count {
    over: words - (entry.allowance?.booked else panic("it has a booking")),
    introduction_waits: introduction.piece.review is not :approved | :shared,
    line_waits: line.piece.review is not :approved,
  }
}

// What the warning in one place should say, if there's any. `is_own` is whether that place is for
// a piece that waits.
fn Count.check(self, shown: [Text], is_own: Bool, other: Str) {
  expect shown.size == if @over > 0 { 1 } else { 0 }
  warning = shown.first() else return
  are_both = @introduction_waits and @line_waits
  subject = if are_both {
    "Your introduction and line are together"
  } else if is_own {
    "That's"
  } else {
    "Your {other} is"
  }

  expect warning.starts_with("{subject} {@over.with_noun("word", "words")} over the booking.")
  expect warning.contains("can't both be approved") == are_both
  expect warning.contains("can't be approved") != are_both
}

// Returns the form's warnings just before it's sent.
fn send_form(tab: BrowserTab, button: Str, field: Str, typed: Str) -> List<Text> {
  tab.click(button)
  tab.type(field, typed)
  shown = tab.texts(css("form .alert"))
  tab.click("Send for approval")
  shown
}

test "a host is warned just when their wording is over the booking, and can't be approved" (
  steps: [Step; 10],
  typed_introduction: IntroductionWords,
  typed_line: LineWords,
) {
  set_time_limit(5m)
  play(() => {
    scene = open_scene()
    for step in steps {
      scene.run(step) catch e { expect e.kind is :invalid }
    }

    tab = scene.ada.open_tab("/greetings/{scene.id}")
    var count = scene.count()
    for (card, waits) in [
      ("#introduction", count.introduction_waits),
      ("#own-line", count.line_waits),
    ] {
      shown = tab.texts(css("{card} .alert.warning"))
      if waits { count.check(shown, true, "") } else { expect shown.is_empty() }
    }

    // A form's warning is of what will be true once it's sent.
    in_line = send_form(tab, "Edit your line", "Your message", line_of("Ada", typed_line).message)
    count = scene.count()
    count.check(in_line, count.line_waits, "introduction")
    if tab.is_visible("Edit the introduction") {
      name = name_for(typed_introduction)
      in_introduction = send_form(tab, "Edit the introduction", "Whose birthday is it?", name)
      count = scene.count()
      count.check(in_introduction, count.introduction_waits, "line")
    }

    // A shorter line may have to go first, or may have to wait for its introduction.
    for piece in [Step.approve_line, :approve_introduction, :approve_line] {
      scene.run(piece) catch e { expect e.kind is :invalid }
    }

    left = scene.count()
    expect (left.introduction_waits or left.line_waits) == (count.over > 0)
  })
}
