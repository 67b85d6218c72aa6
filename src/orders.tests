import server/scenarios { kill, start, wait }
import ../share/slot { Slot }
import ../share/wording { for_the_couple, line_of }
import ./account { joined, signed_in }
import ./greetings
import ./helpers {
  list_segment, long_life, new_host, place_order, request_from, send_order, slot_on,
}
import ./main { play }
import ./schedule

with scenarios

test "an order waits for approval, and holds its seconds meanwhile" {
  play(() => {
    (ada, segment) = (joined("ada"), list_segment(signed_in("admin")))
    details = ada.send(Server.greetings.one(place_order(ada, segment)))
    expect details.celebration.stage is :waiting and details.celebration.reading is none
    expect details.celebration.listing?.seconds_free == 55
    expect details.line?.line == line_of("ada", 4) and details.order?.bill.is_paid() == false
  })
}

test "an order is refused if it can't fit, is too late or is a repeat" {
  play(() => {
    (ada, producer) = (joined("ada"), signed_in("admin"))
    expect place_order(ada, list_segment(producer, slot_on(3, length: 4))) fails e
      and e.message.starts_with(
        "This needs 5 seconds, and that segment has 4 free. That's 1 too few."
      )
    expect place_order(ada, "no-such-segment") fails e and e.kind is :not_found

    segment = list_segment(producer, slot_on(length: 10))
    _ = place_order(ada, segment)
    expect place_order(ada, segment, Introduction { celebrant: "mama NGOZI " }) fails e
      and e.message == "You've already ordered that greeting for this segment."
    _ = place_order(joined("bola"), segment)

    wait(21h)
    expect place_order(ada, segment, for_the_couple()) fails e
      and e.message == "That segment has started, so it takes no more greetings."
  })
}

test "an order that's sent again is refused for its words, then for room, and then as a repeat" {
  play(() => {
    (producer, was) = (signed_in("admin"), slot_on(length: 12, speed: 60, price: 100))
    segment = list_segment(producer, was)
    (ada, _) = new_host("Ada", segment)
    again = Request { ..request_from("Ada"), line: long_life("Ada") }
    expect send_order(ada, segment, again, 8) fails e
      and e.message == "Your introduction and line need 9 words."
    expect send_order(ada, segment, again, 151) fails e
      and e.message == "You can book up to 150 words. For more, ask the station."
    expect send_order(ada, segment, again, 9) fails e
      and e.message
        == "This needs 9 seconds, and that segment has 3 free. That's 6 too few. Shorten the wording and book fewer words, or choose another segment."

    _ = producer.send(Server.schedule.change(segment, Edit.of(was, Slot { ..was, length: 18 })))
    expect send_order(ada, segment, again, 9) fails e
      and e.message == "You've already ordered that greeting for this segment."
  })
}

test "an order is placed once, even if it's sent again after the server is killed" {
  play(() => {
    (ada, segment) = (joined("ada"), list_segment(signed_in("admin")))
    same_call = ada.with_header("idempotency-key", "first-order")
    id = same_call.send(Server.orders.place(segment, request_from("ada"), 9))
    kill()
    start([])
    expect same_call.send(Server.orders.place(segment, request_from("ada"), 9)) == id
    expect ada.send(Server.greetings.mine()).map(it => it.id) == [id]
  })
}

test "a stranger can't tell a greeting from one that doesn't exist" {
  play(() => {
    (id, mallam) = (place_order(joined("ada"), list_segment(signed_in("admin"))), joined("mallam"))
    expect mallam.send(Server.greetings.one(each(id, "no-such-id"))) fails e
      and e.kind is :not_found
    expect mallam.send(Server.greetings.mine()).is_empty()
  })
}
