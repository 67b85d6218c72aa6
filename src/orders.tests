import calls { Seen }
import server/scenarios { kill, start, wait }
import ../share/wording { Names, for_the_couple, line_of }
import ./account { joined, signed_in }
import ./greetings
import ./helpers { code_of, list_segment, move_as, newest_of, place_order, request_from, slot_on }
import ./lines
import ./main { play }
import ./rebooking

with scenarios

test "an order waits for approval, and holds its seconds meanwhile" {
  play(() => {
    (ada, segment) = (joined("ada"), list_segment(signed_in("admin")))
    details = ada.send(Server.greetings.one(place_order(ada, segment)))
    expect details.celebration.stage is :waiting and details.celebration.reading is none
    expect details.celebration.listing?.seconds_free == 55
    expect details.line?.line == line_of("ada", 4) and details.order?.bill.is_paid() == false
  })
}

test "an order is refused if it can't fit, is too late or is a repeat" {
  play(() => {
    (ada, producer) = (joined("ada"), signed_in("admin"))
    expect place_order(ada, list_segment(producer, slot_on(3, length: 4))) fails e
      and e.message.starts_with(
        "This needs 5 seconds, and that segment has 4 free. That's 1 too few."
      )
    expect place_order(ada, "no-such-segment") fails e and e.kind is :not_found

    segment = list_segment(producer, slot_on(length: 10))
    _ = place_order(ada, segment)
    expect place_order(ada, segment, Introduction { celebrant: "mama NGOZI " }) fails e
      and e.message == "You've already ordered that greeting for this segment."
    _ = place_order(joined("bola"), segment)

    wait(21h)
    expect place_order(ada, segment, for_the_couple()) fails e
      and e.message == "That segment has started, so it takes no more greetings."
  })
}

test "an order is placed once, even if it's sent again after the server is killed" {
  play(() => {
    (ada, segment) = (joined("ada"), list_segment(signed_in("admin")))
    same_call = ada.with_header("idempotency-key", "first-order")
    id = same_call.send(Server.orders.place(segment, request_from("ada"), 9))
    kill()
    start([])
    expect same_call.send(Server.orders.place(segment, request_from("ada"), 9)) == id
    expect ada.send(Server.greetings.mine()).map(it => it.id) == [id]
  })
}

test "a stranger can't tell a greeting from one that doesn't exist" {
  play(() => {
    (id, mallam) = (place_order(joined("ada"), list_segment(signed_in("admin"))), joined("mallam"))
    expect mallam.send(Server.greetings.one(each(id, "no-such-id"))) fails e
      and e.kind is :not_found
    expect mallam.send(Server.greetings.mine()).is_empty()
  })
}

test "one account can place 100 orders in a day and no more, even if it cancels them" {
  set_time_limit(2m)
  play(() => {
    (ada, segment) = (joined("ada"), list_segment(signed_in("admin"), slot_on(5, length: 300)))
    for number in 0..100 {
      celebrant = Names.of("Pupil {number}") else panic("not a name")
      id = place_order(ada, segment, Introduction { celebrant })
      if number % 2 == 0 { ada.send(Server.rebooking.cancel(id, Seen.of(segment))) }
    }

    wait(23h)
    expect place_order(ada, segment) fails e
      and e.message == "You've ordered 100 greetings in the last 24 hours. Try again tomorrow."

    // A move isn't an order.
    kept = newest_of(ada)
    move_as(ada, kept, segment, list_segment(signed_in("admin"), slot_on(6)))

    // Nobody else is held up, and adding a line isn't an order.
    bola = joined("bola")
    _ = ada.send(Server.lines.add(code_of(bola, place_order(bola, segment)), line_of("ada", 4)))
    wait(61m)
    _ = place_order(ada, segment)
  })
}
