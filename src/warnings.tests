// What an author is told of wording that's over the booking. An order from `new_host` has an
// introduction of 5 words, and a line of 4.
import calls { Seen }
import test_tabs { BrowserTab, css }
import server/scenarios { TestClient, becomes_true }
import ../share/wording { Introduction, Line, Names, for_mama, line_of }
import ./account { joined, signed_in }
import ./helpers {
  Family, approve_piece, approve_waiting, book, code_of, entry_for, family, join_to_mama,
  list_segment, long_life, new_host, play_earlier, reading_now, reword, reword_introduction,
  script_of, send_piece_back, slot_on,
}
import ./lines
import ./main { play }
import ./on_air
import ./rebooking

with scenarios, test_tabs

// The warnings under their introduction and their line, once those are saved.
fn warnings(author: TestClient, id: Str) -> (List<Text>, List<Text>) {
  tab = author.open_tab("/greetings/{id}")
  shown =
    (tab.texts(css("#introduction .alert.warning")), tab.texts(css("#own-line .alert.warning")))
  tab.close()
  shown
}

fn over_by(words: Str) -> List<Text> {
  [
    "That's {words} over the booking. It can't be approved until it's shorter or more words are booked.",
  ]
}

fn together_over_by(words: Str) -> List<Text> {
  [
    "Your introduction and line are together {words} over the booking. They can't both be approved until they're shorter or more words are booked.",
  ]
}

// ## Relatives

test "a new line's warning counts the introduction, unless that's another order's" {
  play(() => {
    (producer, chidi) = (signed_in("admin"), joined("chidi"))
    segment = list_segment(producer, slot_on(speed: 60, price: 100))
    ((_, adas), (bola, bolas)) = (new_host("Ada", segment), new_host("Bola", segment))
    is_joined = each(true, false)
    approve_waiting(producer, adas)
    if is_joined { join_to_mama(producer, bolas, adas) }

    form = chidi.open_tab("/join/{code_of(bola, bolas)}")
    form.type("Who is it from?", "Chidi")
    form.type("Your message", "Long life and good health to you, Mama")
    expect form.has_text(css("form .alert"), if is_joined { "1 word over" } else { "6 words over" })
  })
}

test "a relative's warning counts the introduction, and the host's line only once it's approved" {
  play(() => {
    (producer, bola) = (signed_in("admin"), joined("bola"))
    segment = list_segment(producer, slot_on(length: 600, speed: 60, price: 100))
    (ada, id) = new_host("Ada", segment, words: 11)
    form = bola.open_tab("/join/{code_of(ada, id)}")
    form.type("Who is it from?", "Bola")
    form.type("Your message", "Long life and joy")
    expect form.count(css("form .alert")) == 0
    form.type("Your message", "Long life and good health")
    expect form.texts(css("form .alert")) == [
      "That's 1 word over the booking. You can send it, but it can't be approved until it's shorter or more words are booked.",
    ]

    form.click("Send to the producer")
    expect warnings(bola, id) == ([], over_by("1 word"))
    for position in [0, 1] { approve_piece(producer, id, position) }
    expect warnings(bola, id) == ([], over_by("5 words"))
  })
}

test "a relative is warned only when their line needs more words than are spare" {
  play(() => {
    Family { producer, bola, id, .. } = family(length: 10, words: 20)
    approve_waiting(producer, id)
    tab = bola.open_tab("/greetings/{id}")
    tab.click("Edit your line")
    tab.type("Your message", line_of("bola", 11).message)
    expect tab.texts(css("form .timing")) == ["11 words · adds 2 seconds"]
    expect tab.count(css("form .alert")) == 0
    tab.type("Your message", line_of("bola", 12).message)
    expect tab.has_text(css("form .alert"), "That's 1 word over the booking.")
  })
}

test "a saved line's warning stays until the booking is raised, and only its author sees it" {
  play(() => {
    (producer, bola) = (signed_in("admin"), joined("bola"))
    (ada, id) = new_host("Ada", list_segment(producer, slot_on(length: 600, speed: 60, price: 100)))
    approve_waiting(producer, id)
    _ = bola.send(Server.lines.add(code_of(ada, id), long_life("Bola")))
    expect warnings(bola, id) == ([], over_by("4 words")) and warnings(ada, id) == ([], [])
    book(ada, id, 12)
    expect warnings(bola, id) == ([], over_by("1 word"))

    tab = bola.open_tab("/greetings/{id}")
    book(ada, id, 13)
    expect becomes_true(5s, () => tab.count(css(".alert")) == 0)
    expect tab.is_visible("Waiting for approval")
  })
}

test "a saved line's warning comes when another line takes the spare words" {
  play(() => {
    (producer, bola) = (signed_in("admin"), joined("bola"))
    (ada, id) = new_host("Ada", list_segment(producer, slot_on(speed: 60, price: 100)), words: 13)
    approve_waiting(producer, id)
    _ = bola.send(Server.lines.add(code_of(ada, id), long_life("Bola")))
    reword(ada, id, long_life("Ada and Obi"))
    expect warnings(bola, id) == ([], []) and warnings(ada, id) == ([], [])
    approve_piece(producer, id, 2)
    expect warnings(bola, id) == ([], []) and warnings(ada, id) == ([], over_by("2 words"))
  })
}

test "with no booking, a relative is warned only when their line needs more seconds than are free" {
  play_earlier(earlier => {
    _ = new_host("Chidi", earlier.tuesday, words: 17)
    tab = joined("efe").open_tab("/join/{code_of(signed_in("ada"), earlier.adas)}")
    tab.type("Who is it from?", "Efe")
    tab.type("Your message", "Long life")
    expect tab.count(css("form .alert")) == 0
    tab.type("Your message", "Long life, Mama")
    expect tab.has_text(css("form .alert"), "more than the segment has free")
  })
}

// ## Hosts

test "a host is warned of an introduction that leaves no room for their line, and can save it" {
  play(() => {
    producer = signed_in("admin")
    (ada, id) = new_host("Ada", list_segment(producer, slot_on(speed: 60, price: 100)), words: 10)
    is_approved = each(true, false)
    if is_approved { approve_waiting(producer, id) }
    tab = ada.open_tab("/greetings/{id}")
    tab.click("Edit the introduction")
    tab.type("Whose birthday is it?", "Mama Ngozi Eze")
    expect tab.count(css("form .alert")) == 0
    tab.type("Town (optional)", "Enugu")
    subject = if is_approved { "That's" } else { "Your introduction and line are together" }
    expect tab.has_text(css("form .alert"), "{subject} 2 words over the booking.")
    tab.click("Send for approval")
    expect approve_waiting(producer, id) fails e
      and e.message == "That would be 2 words over the booking."
  })
}

test "a saved introduction's warning outlasts a note, and goes if the greeting is read or canceled" {
  play(() => {
    producer = signed_in("admin")
    segment = list_segment(producer, slot_on(speed: 60, price: 100))
    (ada, id) = new_host("Ada", segment)
    is_approved = each(true, false)
    if is_approved { approve_waiting(producer, id) }
    reword_introduction(ada, id, Introduction { celebrant: "Mama Ngozi", town: "Enugu" })

    // A line that isn't in the script has to follow that introduction.
    together = together_over_by("2 words")
    both: (List<Text>, List<Text>) = if is_approved {
      (over_by("2 words"), [])
    } else {
      (together, together)
    }

    expect warnings(ada, id) == both
    send_piece_back(producer, id, 0, "Too long.")
    expect warnings(ada, id) == both
    if is_approved {
      producer.send(Server.on_air.mark_read(segment, id, reading_now(producer, id)))
    } else {
      ada.send(Server.rebooking.cancel(id, Seen.of(segment)))
    }

    expect warnings(ada, id) == ([], [])
  })
}

test "a joined host isn't warned of their own introduction, which isn't read" {
  play(() => {
    producer = signed_in("admin")
    segment = list_segment(producer, slot_on(speed: 60, price: 100))
    ((_, adas), (bola, bolas)) = (new_host("Ada", segment), new_host("Bola", segment))
    reword_introduction(bola, bolas, Introduction { celebrant: "Mrs Eze" })
    book(bola, bolas, 4)
    expect warnings(bola, bolas) == (together_over_by("5 words"), together_over_by("5 words"))
    approve_waiting(producer, adas)
    join_to_mama(producer, bolas, adas)
    expect warnings(bola, bolas) == ([], [])
  })
}

test "a host who shortens their introduction to make room for their line isn't warned" {
  play(() => {
    producer = signed_in("admin")
    segment = list_segment(producer, slot_on(speed: 60, price: 100))
    (ada, id) = new_host("Ada", segment, words: 11)
    reword_introduction(ada, id, Introduction { celebrant: "Mama Ngozi Eze Okafor" })
    approve_waiting(producer, id)
    reword(ada, id, Line { names: "Ada", message: "Long life and joy" })
    expect warnings(ada, id) == ([], over_by("2 words"))
    reword_introduction(ada, id, for_mama())
    expect warnings(ada, id) == ([], [])
    producer.open_tab("/studio/{segment}").click("Approve all for Mama Ngozi")
    expect script_of(ada, id) == ["Happy birthday to Mama Ngozi!", "From Ada: Long life and joy"]
  })
}

test "an introduction that fits by itself is only said not to fit together with the line" {
  play(() => {
    producer = signed_in("admin")
    (ada, id) = new_host("Ada", list_segment(producer, slot_on(speed: 60, price: 100)))
    reword(ada, id, Line { names: "Ada", message: "Long life and good health" })
    approve_piece(producer, id, 0)
    reword_introduction(ada, id, Introduction { celebrant: "Mama" })
    expect warnings(ada, id) == (together_over_by("2 words"), together_over_by("2 words"))
    expect not ada.open_tab("/greetings/{id}").screen().contains("can't be approved")
    approve_piece(producer, id, 0)
    expect warnings(ada, id) == ([], over_by("2 words"))
  })
}

test "two edits that each fit, but not together, are warned of until the booking is raised" {
  play(() => {
    producer = signed_in("admin")
    (bola, id) = new_host("Bola", list_segment(producer, slot_on(speed: 60, price: 100)), words: 10)
    approve_waiting(producer, id)
    reword(bola, id, Line { names: "Bola", message: "Long life always" })
    tab = bola.open_tab("/greetings/{id}")
    expect tab.count(css(".alert")) == 0
    tab.click("Edit the introduction")
    tab.type("Whose birthday is it?", "Mama Ngozi Eze")
    expect tab.texts(css(".alert")) == [
      "Your introduction and line are together 1 word over the booking. You can send it, but they can't both be approved until they're shorter or more words are booked.",
    ]

    tab.click("Send for approval")
    expect tab.texts(css(".alert")) == together_over_by("1 word") + together_over_by("1 word")
    book(bola, id, 11)
    expect becomes_true(5s, () => tab.count(css(".alert")) == 0)
  })
}

test "with no booking, a host's line is warned of as it's typed, and not once it's saved" {
  play_earlier(earlier => {
    _ = new_host("Chidi", earlier.tuesday, words: 17)
    tab = signed_in("ada").open_tab("/greetings/{earlier.adas}")
    tab.click("Edit your line")
    tab.type("Your message", line_of("ada", 8).message)
    expect tab.count(css(".alert")) == 0
    tab.type("Your message", line_of("ada", 9).message)
    expect tab.has_text(css("form .alert"), "more than the segment has free")
    tab.click("Send for approval")
    expect tab.is_visible("Edit waiting for approval") and tab.count(css(".alert")) == 0
  })
}

test "the form for a line stops warning its host or a relative when the greeting is canceled" {
  play(() => {
    Family { producer, ada, bola, segment, id, .. } = family()
    tab = (if each(true, false) { ada } else { bola }).open_tab("/greetings/{id}")
    tab.click("Edit your line")
    tab.type("Your message", line_of("ada", 11).message)
    expect tab.has_text(css("form .alert"), "1 word over the booking.")
    producer.send(Server.rebooking.cancel(id, Seen.of(segment)))
    expect becomes_true(5s, () => tab.is_visible("This greeting has been canceled."))
    expect tab.count(css("#own-line form")) == 1 and tab.count(css("form .alert")) == 0
  })
}

// ## Any wording

type IntroductionWords = Int where 4 <= it <= 8
type LineWords = Int where 3 <= it <= 7
type Booked = Int where 4 <= it <= 16

type Step =
  | edit_introduction(IntroductionWords)
  | edit_line(LineWords)
  | approve_introduction
  | approve_line
  | book(Booked)
  | approve_a_relative
  | join_to_another
  | cancel_the_other

// At 5 words, it's worded like the other order's.
fn name_for(words: IntroductionWords) -> Names {
  names = ["Mama", "Ngozi", "Eze", "Okafor", "Obi"][..words - 3]
  Names.of(names.join(" ")) else panic("not a name")
}

// `id` is Ada's greeting, in which Bola has a line of 3 words. Chidi's is approved.
data Scene { producer: TestClient, segment: Text, ada: TestClient, id: Text, chidis: Text }

fn open_scene() -> Scene {
  producer = signed_in("admin")
  segment = list_segment(producer, slot_on(speed: 60, price: 100))
  ((ada, id), (_, chidis)) = (new_host("Ada", segment, words: 11), new_host("Chidi", segment))
  reword(ada, id, line_of("Ada", 4))
  _ = joined("bola").send(Server.lines.add(code_of(ada, id), line_of("Bola", 3)))
  approve_waiting(producer, chidis)
  Scene { producer, segment, ada, id, chidis }
}

fn Scene.run(self, step: Step) {
  match step {
    :edit_introduction(words) =>
      reword_introduction(@ada, @id, Introduction { celebrant: name_for(words) })
    :edit_line(words) => reword(@ada, @id, line_of("Ada", words))
    :approve_introduction => approve_piece(@producer, @id, 0)
    :approve_line => approve_piece(@producer, @id, 1)
    :book(words) => book(@ada, @id, words)
    :approve_a_relative => approve_piece(@producer, @id, 2)
    :join_to_another => join_to_mama(@producer, @id, @chidis)
    :cancel_the_other => @producer.send(Server.rebooking.cancel(@chidis, Seen.of(@segment)))
  }
}

// How far Ada is over her booking, and which of her pieces the desk would have to approve.
data Count { over: Int, introduction_waits: Bool, line_waits: Bool }

// This counts the sentences on the desk, by their spaces.
fn Scene.count(self) -> Count {
  entry = entry_for(@producer, @id)
  [introduction, line, relatives] = entry.items else panic("it has three pieces")
  var words = line.text.words().list().size
  if not entry.is_joined { words += introduction.text.words().list().size }
  if relatives.in_script is not none { words += 3 }
  Count {
    over: words - (entry.allowance?.booked else panic("it has a booking")),
    introduction_waits: introduction.piece.review is not :approved | :shared,
    line_waits: line.piece.review is not :approved,
  }
}

// What the warning in one place should say, if there's any. `is_own` is whether that place is for
// a piece that waits.
fn Count.check(self, shown: [Text], is_own: Bool, other: Str) {
  expect shown.size == if @over > 0 { 1 } else { 0 }
  warning = shown.first() else return
  are_both = @introduction_waits and @line_waits
  subject = if are_both {
    "Your introduction and line are together"
  } else if is_own {
    "That's"
  } else {
    "Your {other} is"
  }

  expect warning.starts_with("{subject} {@over.with_noun("word", "words")} over the booking.")
  expect warning.contains("can't both be approved") == are_both
  expect warning.contains("can't be approved") != are_both
}

// Returns the form's warnings just before it's sent.
fn send_form(tab: BrowserTab, button: Str, field: Str, typed: Str) -> List<Text> {
  tab.click(button)
  tab.type(field, typed)
  shown = tab.texts(css("form .alert"))
  tab.click("Send for approval")
  shown
}

test "a host is warned just when their wording is over the booking, and can't be approved" (
  steps: [Step; 10],
  typed_introduction: IntroductionWords,
  typed_line: LineWords,
) {
  set_time_limit(5m)
  play(() => {
    scene = open_scene()
    for step in steps {
      scene.run(step) catch e { expect e.kind is :invalid }
    }

    tab = scene.ada.open_tab("/greetings/{scene.id}")
    var count = scene.count()
    for (card, waits) in [
      ("#introduction", count.introduction_waits),
      ("#own-line", count.line_waits),
    ] {
      shown = tab.texts(css("{card} .alert.warning"))
      if waits { count.check(shown, true, "") } else { expect shown.is_empty() }
    }

    // A form's warning is of what will be true once it's sent.
    in_line = send_form(tab, "Edit your line", "Your message", line_of("Ada", typed_line).message)
    count = scene.count()
    count.check(in_line, count.line_waits, "introduction")
    if tab.is_visible("Edit the introduction") {
      name = name_for(typed_introduction)
      in_introduction = send_form(tab, "Edit the introduction", "Whose birthday is it?", name)
      count = scene.count()
      count.check(in_introduction, count.introduction_waits, "line")
    }

    // A shorter line may have to go first, or may have to wait for its introduction.
    for piece in [Step.approve_line, :approve_introduction, :approve_line] {
      scene.run(piece) catch e { expect e.kind is :invalid }
    }

    left = scene.count()
    expect (left.introduction_waits or left.line_waits) == (count.over > 0)
  })
}
