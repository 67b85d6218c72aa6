// An introduction that stays in a script when the order that wrote it is canceled or moved.
import calls { Seen }
import test_tabs { css }
import server/scenarios { TestClient, wait }
import ../share/wording { Introduction, Names }
import ./account { joined, signed_in }
import ./helpers {
  Family, JoinedOrders, allowances, approve_piece, approve_waiting, bill_of, book, family,
  join_to_mama, joined_orders, list_segment, new_host, place_order, reading_now,
  reword_introduction, script_of, seconds_free, slot_on, stage_shown,
}
import ./main { play }
import ./rebooking

with scenarios, test_tabs

const shared_warning =
  "If other orders share its introduction, that stays in their script until another is approved."

test "a host who cancels is told first that a shared introduction stays" {
  play(() => {
    JoinedOrders { producer, ada, adas, bola, bolas, .. } = joined_orders()
    approve_waiting(producer, bolas)
    tab = ada.open_tab("/greetings/{adas}")
    tab.click("More for Mama Ngozi")
    tab.click("Cancel this greeting…")
    expect tab.has_text(css("dialog"), shared_warning)
    tab.click("Cancel the greeting")
    expect script_of(bola, bolas) == ["Happy birthday to Mama Ngozi!", "From Bola: Long life"]
    expect reading_now(producer, bolas).value.seconds == 9
  })
}

test "whoever cancels or moves a greeting is told of what it leaves behind" {
  play(() => {
    Family { producer, ada, segment, id, .. } = family()
    _ = list_segment(producer, slot_on(3))
    tab = if each(true, false) {
      ada.open_tab("/greetings/{id}")
    } else {
      producer.open_tab("/studio/{segment}")
    }

    tab.click("More for Mama Ngozi")
    tab.click(each("Cancel this greeting…", "Move to another segment…"))
    expect tab.has_text(css("dialog"), shared_warning)
  })
}

test "if the first host cancels, the other's line keeps its airtime" {
  play(() => {
    Family { producer, ada, segment, id, .. } = family()
    chidi = joined("chidi")
    second = place_order(chidi, segment, Introduction { celebrant: "Mrs Ngọzi Eze" })
    for greeting in [id[..], second] { approve_waiting(producer, greeting) }
    join_to_mama(producer, second, id)
    ada.send(Server.rebooking.cancel(id, Seen.of(segment)))
    expect script_of(chidi, second) == ["Happy birthday to Mama Ngozi!", "From chidi: joy joy"]
    approve_waiting(producer, second)
    expect script_of(chidi, second)[0] == "Happy birthday to Mrs Ngọzi Eze!"
  })
}

test "a greeting isn't read by an introduction that a canceled one left to it" {
  play(() => {
    JoinedOrders { producer, segment, ada, adas, bola, bolas } = joined_orders()
    (chidi, chidis) = new_host("Chidi", segment)
    has_line = each(true, false)
    join_to_mama(producer, chidis, adas)
    if has_line { approve_waiting(producer, chidis) }
    ada.send(Server.rebooking.cancel(adas, Seen.of(segment)))
    expect stage_shown(bola, bolas) == "Not approved yet"

    wait(21h)
    tab = producer.open_tab("/studio/{segment}/on-air")
    tab.click("Mark Mama Ngozi as read")
    expect stage_shown(bola, bolas) == "Not approved yet" and script_of(bola, bolas).is_empty()
    expect stage_shown(chidi, chidis) == if has_line { "Read on air" } else { "Not approved yet" }
    expect tab.texts(css(".to-go"))
      == [if has_line { "0:00 to go · 1 of 1 read" } else { "0:00 to go · 0 of 0 read" }]
  })
}

test "a greeting that's left with another's introduction is ready once its own is approved" {
  play(() => {
    JoinedOrders { producer, segment, ada, adas, bola, bolas } = joined_orders()
    ada.send(Server.rebooking.cancel(adas, Seen.of(segment)))
    reword_introduction(bola, bolas, Introduction { celebrant: "Mrs Eze" })
    expect stage_shown(bola, bolas) == "Not approved yet"
    approve_piece(producer, bolas, 0)
    expect stage_shown(bola, bolas) == "Ready for air"
  })
}

test "a joined booking can be lowered, and an introduction that's left behind is nobody's" {
  play(() => {
    producer = signed_in("admin")
    segment = list_segment(producer, slot_on(length: 30, speed: 60, price: 100))
    ((ada, adas), (bola, bolas)) = (new_host("Ada", segment), new_host("Bola", segment))
    approve_waiting(producer, adas)
    join_to_mama(producer, bolas, adas)
    approve_waiting(producer, bolas)
    expect reading_now(producer, bolas).value.seconds == 13
      and seconds_free(producer, segment) == 12
    expect allowances(bola, "/greetings/{bolas}") == ["9 words booked · 5 to spare"]

    book(producer, bolas, 4)
    expect seconds_free(producer, segment) == 17 and bill_of(bola, bolas).cost == 400
    ada.send(Server.rebooking.cancel(adas, Seen.of(segment)))
    expect script_of(bola, bolas) == ["Happy birthday to Mama Ngozi!", "From Bola: Long life"]
    expect reading_now(producer, bolas).value.seconds == 9 and seconds_free(producer, segment) == 21
    expect bill_of(bola, bolas).cost == 400

    reword_introduction(bola, bolas, Introduction { celebrant: "Mama Ngozi Eze" })
    book(bola, bolas, 9)
    expect approve_piece(producer, bolas, 0) fails e
      and e.message == "That would be 1 word over the booking."
    book(bola, bolas, 10)
    approve_piece(producer, bolas, 0)
    expect seconds_free(producer, segment) == 20
  })
}

// Ada's and Bola's orders filled a segment of 18 seconds. His line followed her introduction, and
// she has canceled.
fn left_behind(producer: TestClient, celebrant: Names) -> (Text, TestClient, Text) {
  segment = list_segment(producer, slot_on(length: 18, speed: 60, price: 100))
  ((ada, adas), (bola, bolas)) = (new_host("Ada", segment), new_host("Bola", segment))
  reword_introduction(bola, bolas, Introduction { celebrant })
  approve_waiting(producer, adas)
  join_to_mama(producer, bolas, adas)
  approve_waiting(producer, bolas)
  ada.send(Server.rebooking.cancel(adas, Seen.of(segment)))
  (segment, bola, bolas)
}

test "the next introduction waits for approval however it's worded, and then frees the seconds" {
  play(() => {
    (producer, celebrant): (TestClient, Names) = (signed_in("admin"), each("Mama Ngozi", "Mrs Eze"))
    (segment, bola, bolas) = left_behind(producer, celebrant)
    expect seconds_free(producer, segment) == 4
    tab = bola.open_tab("/greetings/{bolas}")
    expect tab.texts(css(".celebration .badge, #introduction .badge"))
      == ["Ready for air", "Waiting for approval"]

    desk = producer.open_tab("/studio/{segment}")
    expect desk.texts(css(".pieces .badge")) == ["Waiting for approval", "In the script"]
    expect (desk.count(css(".pieces del")) == 0) == (celebrant == "Mama Ngozi")
    desk.click("Approve the introduction for {celebrant}")
    expect allowances(bola, "/greetings/{bolas}") == ["9 words booked · 0 to spare"]
    expect reading_now(producer, bolas).value.words == 9 and seconds_free(producer, segment) == 9
    _ = new_host("Chidi", segment)
  })
}

test "the next introduction has to fit its own booking, even if it's worded alike" {
  play(() => {
    producer = signed_in("admin")
    (segment, bola, bolas) = left_behind(producer, "Mama Ngozi")
    book(bola, bolas, 4)
    expect producer.open_tab("/studio/{segment}").texts(css(".cost.danger"))
      == ["Adds 0 seconds, 5 words over the booking"]
    expect approve_waiting(producer, bolas) fails e
      and e.message == "That would be 5 words over the booking."
  })
}
