// Greetings from before bookings. `play_earlier`, in helpers.tests, says which there are.
import calls { Edit }
import tasks
import test_tabs { css }
import server/scenarios { kill, start }
import ../share/slot { Slot }
import ./account { joined, signed_in }
import ./approvals
import ./helpers {
  Earlier, approve_piece, approve_waiting, book, join_to_mama, list_segment, move_as, new_host,
  play_earlier, request_from, script_of, seconds_free, seen_now, slot_on,
}
import ./orders
import ./schedule

with scenarios

test "an earlier greeting is approved against free seconds, and never takes a booking's"
    with test_tabs {
  play_earlier(earlier => {
    Earlier { producer, tuesday, adas, bolas, .. } = earlier
    desk = producer.open_tab("/studio/{tuesday}?tray=every")
    expect desk.texts(css(".airtime .left")) == ["21 seconds free", "21 seconds left"]
    for tab in [
      desk,
      signed_in("ada").open_tab("/greetings/{adas}"),
      signed_in("bola").open_tab("/greetings/{bolas}"),
    ] {
      expect tab.is_visible("Mama Ngozi") and tab.count(css(".allowance, .price")) == 0
    }

    (chidi, chidis) = new_host("Chidi", tuesday, words: 13)
    expect chidi.open_tab("/greetings/{chidis}").texts(css(".price")) == ["₦0 at ₦0 a word"]
    expect seconds_free(producer, tuesday) == 8
    expect approve_waiting(producer, bolas) fails e
      and e.message == "The holds would run 1 second over the segment."
    desk.reload()
    expect desk.texts(css(".cost.danger")) == ["Adds 9 seconds, 1 too many"]
    expect script_of(producer, bolas).is_empty()

    book(chidi, chidis, 12)
    approve_waiting(producer, bolas)
    expect seconds_free(producer, tuesday) == 0
    kill()
    start([])
    approve_waiting(producer, chidis)
    expect seconds_free(producer, tuesday) == 0
  })
}

test "an earlier greeting keeps its tick, and gains no booking or cost from a price or a move"
    with test_tabs {
  play_earlier(earlier => {
    Earlier { producer, tuesday, adas, bolas, .. } = earlier
    (ada, was) = (signed_in("ada"), slot_on(2, "07:00", 30, 60))
    _ = producer.send(Server.schedule.change(tuesday, Edit.of(was, Slot { ..was, price: 100 })))
    friday = list_segment(producer, slot_on(5, price: 500))
    move_as(ada, adas, tuesday, friday)
    expect seconds_free(producer, friday) == 60
    for user in [ada, producer] {
      expect book(user, adas, 9) fails e and e.message.contains("ordered before bookings")
    }

    expect ada.open_tab("/greetings/{adas}").texts(css("#payment .badge, .price")) == ["Paid"]
    producer.open_tab("/studio/{tuesday}").click("Paid for Mama Ngozi")
    tab = signed_in("bola").open_tab("/greetings/{bolas}")
    expect tab.texts(css("#payment .badge, .price")) == ["Paid"]
    expect producer.open_tab("/payments?filter=is_paid:true").count(css("tbody tr")) == 2
  })
}

test "a join fits an earlier greeting that had no room alone" {
  play_earlier(earlier => {
    Earlier { producer, tuesday, adas, bolas, .. } = earlier
    _ = new_host("Chidi", tuesday, words: 17)
    expect approve_piece(producer, bolas, 0) fails e and e.message.contains("1 second over")
    join_to_mama(producer, bolas, adas)
    approve_waiting(producer, bolas)
    expect seconds_free(producer, tuesday) == 0
  })
}

test "of its approval and an order that can't both fit, one wins" {
  play_earlier(earlier => {
    simulate(only: [], () => {
      Earlier { producer, tuesday, bolas, .. } = earlier
      (chidi, approval) = (joined("chidi"), Server.approvals.approve_all(seen_now(producer, bolas)))
      replies = tasks.map_index(2, i => if i == 0 {
        producer.post_call(approval)
      } else {
        chidi.post_call(Server.orders.place(tuesday, request_from("chidi"), 13))
      })

      is_approved = replies[0].status() == 200
      expect is_approved != (replies[1].status() == 200)
      expect seconds_free(producer, tuesday) == if is_approved { 12 } else { 8 }
    })
  })
}
