import server/scenarios { kill, start, wait }
import ../share/wording { for_the_couple, line_of }
import ./account { joined, signed_in }
import ./greetings
import ./helpers { list_segment, place_order, request_from, slot_on }
import ./main { play }

with scenarios

test "an order waits for approval, and holds its seconds meanwhile" {
  play(() => {
    (ada, segment) = (joined("ada"), list_segment(signed_in("admin")))
    details = ada.send(Server.greetings.one(place_order(ada, segment)))
    expect details.celebration.stage is :waiting and details.celebration.reading is none
    expect details.celebration.listing?.seconds_free == 55
    expect details.line?.line == line_of("ada", 4) and details.order?.bill.is_paid() == false
  })
}

test "an order is refused if it can't fit, is too late or is a repeat" {
  play(() => {
    (ada, producer) = (joined("ada"), signed_in("admin"))
    expect place_order(ada, list_segment(producer, slot_on(3, length: 4))) fails e
      and e.message.starts_with(
        "This needs 5 seconds, and that segment has 4 free. That's 1 too few."
      )
    expect place_order(ada, "no-such-segment") fails e and e.kind is :not_found

    segment = list_segment(producer, slot_on(length: 10))
    _ = place_order(ada, segment)
    expect place_order(ada, segment, Introduction { celebrant: "mama NGOZI " }) fails e
      and e.message == "You've already ordered that greeting for this segment."
    _ = place_order(joined("bola"), segment)

    wait(21h)
    expect place_order(ada, segment, for_the_couple()) fails e
      and e.message == "That segment has started, so it takes no more greetings."
  })
}

test "an order is placed once, even if it's sent again after the server is killed" {
  play(() => {
    (ada, segment) = (joined("ada"), list_segment(signed_in("admin")))
    same_call = ada.with_header("idempotency-key", "first-order")
    id = same_call.send(Server.orders.place(segment, request_from("ada"), 9))
    kill()
    start([])
    expect same_call.send(Server.orders.place(segment, request_from("ada"), 9)) == id
    expect ada.send(Server.greetings.mine()).map(it => it.id) == [id]
  })
}

test "a stranger can't tell a greeting from one that doesn't exist" {
  play(() => {
    (id, mallam) = (place_order(joined("ada"), list_segment(signed_in("admin"))), joined("mallam"))
    expect mallam.send(Server.greetings.one(each(id, "no-such-id"))) fails e
      and e.kind is :not_found
    expect mallam.send(Server.greetings.mine()).is_empty()
  })
}
