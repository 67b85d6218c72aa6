// Sponsors' messages. Each order here has 9 words, and a word takes a second and costs ₦100.
import calls { Edit }
import test_tabs { BrowserTab, css }
import server/scenarios { TestClient, becomes_true, kill, start, wait }
import ../share/slot { Slot }
import ../share/sponsor { SponsorMessage }
import ./account { joined, signed_in }
import ./desk
import ./helpers {
  approve_waiting, join_to_mama, list_segment, message_of, new_host, play_earlier, reading_now,
  seconds_free, seconds_left, set_message, slot_on,
}
import ./main { play }
import ./on_air
import ./people { invited }
import ./schedule

with scenarios, test_tabs

const field = "Sponsor's message (optional)"
const zobo = "Drink Zobo Fresh"
const adas_script: List<Text> = ["Happy birthday to Mama Ngozi!", "From Ada: Long life"]

fn type_message(desk: BrowserTab, message: Str) {
  if desk.count(css("dialog")) == 0 { desk.click(css("#running-order > button")) }
  desk.type(field, message)
  desk.click("Save")
}

// The sentences in the running order, which have to be those on the on-air screen.
fn read_out(producer: TestClient, segment_id: Str) -> List<Text> {
  tab = producer.open_tab("/studio/{segment_id}")
  listed = tab.texts(css("#running-order .script p"))
  tab.click("Go on air")
  expect tab.texts(css(".script p")) == listed
  tab.close()
  listed
}

test "the presenter reads the message last, whatever is approved, reordered or marked" {
  play(() => {
    producer = signed_in("admin")
    bread: SponsorMessage = "Brought to you by Golden Crust Bread"
    segment = list_segment(producer, slot_on(length: 600, speed: 60, price: 100), bread)
    cues = producer.open_tab("/studio/{segment}/on-air")
    expect cues.texts(css("main :is(.badge, p)")) == ["Sponsor's message", "7 seconds", bread]
    expect cues.count(css("main button")) == 0

    ((_, adas), (_, bolas)) = (new_host("Ada", segment), new_host("Bola", segment))
    for id in [adas, bolas] { approve_waiting(producer, id) }
    bolas_script: List<Text> = ["Happy birthday to Mama Ngozi!", "From Bola: Long life"]
    expect read_out(producer, segment) == adas_script + bolas_script + [bread]
    producer.send(Server.on_air.reorder(segment, bolas, adas))
    expect read_out(producer, segment) == bolas_script + adas_script + [bread]
    cues.reload()
    expect cues.texts(css(".to-go")) == ["0:25 to go · 0 of 2 read"]
    expect cues.count(css(".sponsor.next")) == 0

    for id in [bolas, adas] {
      producer.send(Server.on_air.mark_read(segment, id, reading_now(producer, id)))
    }

    kill()
    start([])
    cues.reload()
    expect cues.texts(css(".cue:last-child.next .script p")) == [bread]
    expect cues.texts(css(".script p")) == [bread]
    expect cues.texts(css(".to-go")) == ["0:07 to go · 2 of 2 read"]
    expect producer.open_tab("/studio/{segment}").texts(css("#running-order .script p"))
      == bolas_script + adas_script + [bread]
  })
}

test "the on-air screen follows a message that's changed during the show" {
  play(() => {
    producer = signed_in("admin")
    segment = list_segment(producer, slot_on(at: "07:00", length: 600, speed: 60, price: 100))
    wait(21h + 1m)
    cues = producer.open_tab("/studio/{segment}/on-air")
    set_message(producer, segment, "<b>Zobo</b> & chin-chin 🎉")
    expect becomes_true(5s, () => cues.is_visible("<b>Zobo</b> & chin-chin 🎉"))
    set_message(producer, segment, "")
    expect becomes_true(
      5s,
      () => cues.texts(css("main > *")) == ["No script has been approved for this segment."],
    )
  })
}

test "a producer sets a message and blanks it, which changes nothing of a greeting" {
  play(() => {
    producer = signed_in("admin")
    segment = list_segment(producer, slot_on(length: 600, speed: 60, price: 100))
    (ada, id) = new_host("Ada", segment)
    approve_waiting(producer, id)
    before = producer.send(Server.desk.open(segment))
    desk = producer.open_tab("/studio/{segment}")
    expect desk.is_visible("Add a sponsor's message")
    type_message(desk, zobo)
    expect read_out(producer, segment) == adas_script + [zobo]
    expect desk.texts(css("#running-order .sponsor .row > *"))
      == ["Sponsor's message", "At 0:09 · 3 seconds"]
    expect desk.texts(css(".airtime .left")) == ["588 seconds free", "588 seconds left"]
    after = producer.send(Server.desk.open(segment))
    expect after.entries == before.entries and after.scripts == before.scripts

    tab = ada.open_tab("/greetings/{id}")
    expect tab.is_visible("Ready for air") and tab.is_visible("9 words · 9 seconds")
    expect tab.texts(css(".price")) == ["₦900 at ₦100 a word"]
    for address in ["/", "/greetings", "/order/{segment}"] { tab.visit(address) }
    expect tab.received_text().contains("Mama Ngozi") and not tab.received_text().contains("Zobo")

    type_message(desk, each("", " \n "))
    expect read_out(producer, segment) == adas_script
    expect not desk.is_visible("Sponsor's message")
    expect producer.send(Server.desk.open(segment)) == before
  })
}

fn all_messages(producer: TestClient) -> List<Text> {
  producer.send(Server.schedule.coming()).map(it => Text(message_of(producer, it.id)))
}

test "several mornings each get their own message, and the next form suggests the last one's" {
  play(() => {
    producer = signed_in("admin")
    tab = producer.open_tab("/studio")
    tab.click("New segment")
    expect tab.value(field) == ""
    tab.type(field, zobo)
    tab.type("Mornings in a row", "3")
    tab.click("Add")
    set_message(producer, producer.send(Server.schedule.coming())[1].id, "Bank with Unity")
    expect all_messages(producer) == [zobo, "Bank with Unity", zobo]

    tab.click("New segment")
    expect tab.value(field) == zobo
    tab.type(field, "")
    tab.click("Add")
    expect all_messages(producer) == [zobo, "Bank with Unity", zobo, ""]
    tab.click("New segment")
    expect tab.value(field) == ""
  })
}

test "the form keeps the message that it opened with, when another producer adds a segment" {
  play(() => {
    (producer, other) = (signed_in("admin"), invited("bisi", :producer).0)
    _ = list_segment(producer, slot_on(length: 600, speed: 60, price: 100), zobo)
    tab = producer.open_tab("/studio")
    tab.click("New segment")
    tab.type("Mornings in a row", "5")
    others: SponsorMessage = each("Bank with Unity", "")
    _ = list_segment(other, slot_on(22, length: 600, speed: 60, price: 100), others)
    wait(1m)
    tab.click("Add")
    expect all_messages(producer) == List.filled(6, Text(zobo)) + [Text(others)]
  })
}

test "no morning is added with a message that's refused" {
  play(() => {
    producer = signed_in("admin")
    tab = producer.open_tab("/studio")
    tab.click("New segment")
    tab.type("Length in seconds", "1")
    tab.type("Mornings in a row", "3")
    for (typed, refusal) in [
      ("a".repeat(301), "Keep the sponsor's message to 300 characters."),
      ("🎂🎉", "That has no word to read. Add one, or leave it blank."),
      (
        zobo,
        "The sponsor's message needs 2 seconds, and the segment has 1 for it. That's 1 too few.",
      ),
    ] {
      tab.type(field, typed)
      tab.click("Add")
      expect tab.is_visible(refusal) and all_messages(producer).is_empty()
    }
  })
}

test "a message that's too long or has no word is refused, and so is a listener's" {
  play(() => {
    producer = signed_in("admin")
    segment = list_segment(producer, slot_on(length: 600, speed: 60, price: 100))
    (desk, longest) = (producer.open_tab("/studio/{segment}"), "Zobo! ".repeat(49) + "Fresh🎉")
    type_message(desk, longest)
    for (typed, refusal) in [
      ("{longest}!", "Keep the sponsor's message to 300 characters."),
      ("🎂🎉", "That has no word to read. Add one, or leave it blank."),
    ] {
      type_message(desk, typed)
      expect desk.is_visible(refusal)
    }

    forged =
      Server.schedule.set_sponsor_message(segment, Edit.of(message_of(producer, segment), zobo))
    expect joined("ada").send(forged) fails e and e.kind is :forbidden
    expect message_of(producer, segment) == longest
  })
}

test "a message isn't overwritten from a screen that hasn't shown it" {
  play(() => {
    producer = signed_in("admin")
    segment = list_segment(producer, slot_on(length: 600, speed: 60, price: 100), zobo)
    expect producer.send(Server.schedule.set_sponsor_message(segment, Edit.of("", "Unity"))) fails e
      and e.code == "changed_elsewhere"
  })
}

test "a segment that was saved before has no message, and can be given one" {
  play_earlier(earlier => {
    (producer, tuesday) = (earlier.producer, earlier.tuesday)
    expect message_of(producer, tuesday) == "" and seconds_free(producer, tuesday) == 21

    // This leaves too little for Bola's greeting, which has no booking.
    set_message(producer, tuesday, "one two three four five six seven eight nine ten 11 12 13")
    expect approve_waiting(producer, earlier.bolas) fails e
      and e.message == "The holds and the sponsor's message would run 1 second over the segment."
    expect producer.open_tab("/studio/{tuesday}").texts(css(".cost.danger"))
      == ["Adds 9 seconds, 1 too many"]
  })
}

test "a message never takes seconds that are booked, and its own can't be sold or cut" {
  play(() => {
    (producer, was) = (signed_in("admin"), slot_on(length: 20, speed: 60, price: 100))
    segment = list_segment(producer, was)
    (_, id) = new_host("Ada", segment)
    set_message(producer, segment, zobo)
    expect new_host("Bola", segment) fails e
      and e.message.starts_with("This needs 9 seconds, and that segment has 8 free.")

    desk = producer.open_tab("/studio/{segment}")
    type_message(desk, "Zobo ".repeat(12))
    expect desk.is_visible(
      "The sponsor's message needs 12 seconds, and the segment has 11 for it. That's 1 too few."
    )
    expect message_of(producer, segment) == zobo
    type_message(desk, "Zobo ".repeat(11))
    approve_waiting(producer, id)
    expect seconds_free(producer, segment) == 0 and seconds_left(producer, segment) == 0

    shorter = Edit.of(was, Slot { ..was, length: 19 })
    expect producer.send(Server.schedule.change(segment, shorter)) fails e
      and e.message == "The holds and the sponsor's message would run 1 second over the segment."
  })
}

// The seconds that are free and left, and the message.
fn airtime_of(producer: TestClient, segment_id: Str) -> (Int, Int, Text) {
  desk = producer.send(Server.desk.open(segment_id))
  (desk.listing.seconds_free, desk.seconds_left, desk.sponsor_message)
}

test "a message and the holds outlast a reordering, a join and a change of speed" {
  play(() => {
    (producer, was) = (signed_in("admin"), slot_on(length: 30, speed: 60, price: 100))
    segment = list_segment(producer, was, zobo)
    ((_, adas), (_, bolas)) = (new_host("Ada", segment), new_host("Bola", segment, words: 12))
    for id in [adas, bolas] { approve_waiting(producer, id) }
    producer.send(Server.on_air.reorder(segment, bolas, adas))
    expect airtime_of(producer, segment) == (6, 9, zobo)
    join_to_mama(producer, bolas, adas)
    expect airtime_of(producer, segment) == (6, 14, zobo)
    _ = producer.send(Server.schedule.change(segment, Edit.of(was, Slot { ..was, speed: 120 })))
    expect airtime_of(producer, segment) == (17, 21, zobo)
  })
}
