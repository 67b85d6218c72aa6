// How many orders one account can place in a day, and how many a listener can leave unpaid.
import calls { Seen }
import test_tabs { css }
import server/scenarios { TestClient, wait }
import ../share/wording { Introduction, Names, line_of }
import ./account { joined, signed_in }
import ./helpers {
  book, code_of, list_segment, long_life, move_as, newest_of, order_form, place_order, slot_on,
}
import ./lines
import ./main { play }
import ./payments
import ./rebooking

with scenarios, test_tabs

test "one account can place 100 orders in a day and no more, even if it cancels them" {
  set_time_limit(2m)
  play(() => {
    (ada, segment) = (joined("ada"), list_segment(signed_in("admin"), slot_on(5, length: 300)))
    for number in 0..100 {
      celebrant = Names.of("Pupil {number}") else panic("not a name")
      id = place_order(ada, segment, Introduction { celebrant })
      if number % 2 == 0 { ada.send(Server.rebooking.cancel(id, Seen.of(segment))) }
    }

    wait(23h)
    expect place_order(ada, segment) fails e
      and e.message == "You've ordered 100 greetings in the last 24 hours. Try again tomorrow."

    // A move isn't an order.
    kept = newest_of(ada)
    move_as(ada, kept, segment, list_segment(signed_in("admin"), slot_on(6)))

    // Nobody else is held up, and adding a line isn't an order.
    bola = joined("bola")
    _ = ada.send(Server.lines.add(code_of(bola, place_order(bola, segment)), line_of("ada", 4)))
    wait(61m)
    _ = place_order(ada, segment)
  })
}

// ## Unpaid orders

// Returns the ids of their orders for Tuesday, Wednesday and Thursday.
fn order_three(host: TestClient, segments: [Text]) -> List<Text> {
  segments[..3].map(segment => place_order(host, segment))
}

fn four_mornings(producer: TestClient) -> List<Text> {
  slots = List.filled_by(4, i => slot_on(2 + i, at: "07:00", length: 180, speed: 60, price: 100))
  slots.map(slot => list_segment(producer, slot))
}

const three_unpaid = "You have money to pay on 3 greetings in coming segments."

type Relief = paid | overpaid | canceled | started

test "a listener with money to pay on three coming greetings can't order another" {
  play(() => {
    (producer, ada) = (signed_in("admin"), joined("ada"))
    segments = four_mornings(producer)
    first = copy order_three(ada, segments)[0]
    form = order_form(ada, segments[3])
    form.click("Order this greeting")
    expect form.has_text(css("form"), three_unpaid)
    form.close()

    relief: Relief = each(:paid, :overpaid, :canceled, :started)
    match relief {
      :paid => producer.send(Server.payments.set_paid(first, true, 900))
      :overpaid => producer.send(Server.payments.set_paid(first, true, 1000))
      :canceled => ada.send(Server.rebooking.cancel(first, Seen.of(segments[0])))
      :started => wait(21h)
    }

    expect place_order(ada, segments[3], words: 151) fails e and e.field == "words"
    _ = place_order(ada, segments[3], words: 150)
  })
}

test "a raise after a tick is money to pay, and one greeting can still be moved" {
  play(() => {
    (producer, ada) = (signed_in("admin"), joined("ada"))
    segments = four_mornings(producer)
    ids = order_three(ada, segments)
    producer.send(Server.payments.set_paid(ids[0], true, 900))
    book(ada, ids[0], 10)
    expect place_order(ada, segments[3]) fails e and e.message.starts_with(three_unpaid)
    move_as(ada, ids[0], segments[0], segments[3])
  })
}

test "the limit leaves out producers, other people's orders and greetings that cost nothing" {
  play(() => {
    (producer, ada) = (signed_in("admin"), joined("ada"))
    segments = four_mornings(producer)
    for id in order_three(producer, segments) {
      _ = ada.send(Server.lines.add(code_of(producer, id), long_life("Ada")))
    }

    free = List.filled_by(3, i => list_segment(producer, slot_on(6 + i, speed: 60, price: 0)))
    _ = order_three(ada, free)
    for host in [producer, ada] { _ = place_order(host, segments[3]) }
  })
}
