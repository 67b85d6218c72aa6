// Greetings from before bookings. earlier_data/ is a store that the release before them saved, in
// a scene. Its orders are all for Mama, with a line of 4 words.
// - Tuesday's segment has 30 seconds, at a word a second. Ada's order is approved and ticked as
//   paid, and Bola's is waiting.
// - Wednesday's is `slot_on(3, length: 16)`. Ada's order and Dayo's are waiting.
import calls { Edit, Seen }
import tasks
import test_tabs { css }
import server/scenarios { TestClient, kill, start, wait }
import ../share/slot { Slot }
import ../share/wording { Introduction, line_of }
import ./account { joined, signed_in }
import ./approvals { approve_piece, approve_waiting, script_of, seconds_free, seen_now }
import ./desk
import ./joins { join_to_mama }
import ./lines { code_of, reword }
import ./main { play_on }
import ./orders { new_host, place_order, request_from }
import ./rebooking { book, move_as }
import ./schedule { list_slow_segment, slot_on }

with scenarios

const saved_files = embed "earlier_data/"

// `adas` and `bolas` are the orders for Tuesday.
pub data Earlier { producer: TestClient, tuesday: Text, wednesday: Text, adas: Text, bolas: Text }

pub fn play_earlier(scene: fn(Earlier)) {
  paths = saved_files.map(file => "data/{file.0}")
  play_on(List.filled_by(paths.size, i => (paths[i][..], saved_files[i].1)), () => {
    wait(1m)  // so that new rows come after the saved ones
    producer = signed_in("admin")
    segments = producer.send(Server.schedule.coming()).map(it => it.id)
    ids = producer.send(Server.desk.open(segments[0])).entries.map(it => it.id)
    scene(Earlier {
      producer,
      tuesday: segments[0],
      wednesday: segments[1],
      adas: ids[0],
      bolas: ids[1],
    })
  })
}

test "an earlier greeting is approved against free seconds, and never takes a booking's"
    with test_tabs {
  play_earlier(earlier => {
    Earlier { producer, tuesday, adas, bolas, .. } = earlier
    desk = producer.open_tab("/studio/{tuesday}?tray=every")
    expect desk.texts(css(".airtime .left")) == ["21 seconds free", "21 seconds left"]
    for tab in [
      desk,
      signed_in("ada").open_tab("/greetings/{adas}"),
      signed_in("bola").open_tab("/greetings/{bolas}"),
    ] {
      expect tab.is_visible("Mama Ngozi") and tab.count(css(".allowance, .price")) == 0
    }

    (chidi, chidis) = new_host("Chidi", tuesday, words: 13)
    expect chidi.open_tab("/greetings/{chidis}").texts(css(".price")) == ["₦0 at ₦0 a word"]
    expect seconds_free(producer, tuesday) == 8
    expect approve_waiting(producer, bolas) fails e
      and e.message == "The holds would run 1 second over the segment."
    desk.reload()
    expect desk.texts(css(".cost.danger")) == ["Adds 9 seconds, 1 too many"]
    expect script_of(producer, bolas).is_empty()

    book(chidi, chidis, 12)
    approve_waiting(producer, bolas)
    expect seconds_free(producer, tuesday) == 0
    kill()
    start([])
    approve_waiting(producer, chidis)
    expect seconds_free(producer, tuesday) == 0
  })
}

test "an earlier greeting keeps its tick, and gains no booking or cost from a price or a move"
    with test_tabs {
  play_earlier(earlier => {
    Earlier { producer, tuesday, adas, bolas, .. } = earlier
    (ada, was) = (signed_in("ada"), slot_on(2, "07:00", 30, 60))
    _ = producer.send(Server.schedule.change(tuesday, Edit.of(was, Slot { ..was, price: 100 })))
    friday = producer.send(Server.schedule.add(Slot { ..slot_on(5), price: 500 }, 1))
    move_as(ada, adas, tuesday, friday)
    expect seconds_free(producer, friday) == 60
    for user in [ada, producer] {
      expect book(user, adas, 9) fails e and e.message.contains("ordered before bookings")
    }

    expect ada.open_tab("/greetings/{adas}").texts(css("#payment .badge, .price")) == ["Paid"]
    producer.open_tab("/studio/{tuesday}").click("Paid for Mama Ngozi")
    tab = signed_in("bola").open_tab("/greetings/{bolas}")
    expect tab.texts(css("#payment .badge, .price")) == ["Paid"]
    expect producer.open_tab("/payments?filter=is_paid:true").count(css("tbody tr")) == 2
  })
}

test "its host's move needs free seconds for their wording as last saved, but a producer's doesn't" {
  play_earlier(earlier => {
    Earlier { producer, tuesday, adas, .. } = earlier
    (ada, friday) = (signed_in("ada"), list_slow_segment(producer, day: 5, length: 19))
    (chidi, chidis) = new_host("Chidi", friday, words: 10)
    reword(ada, adas, line_of("Ada", 5))
    expect move_as(ada, adas, tuesday, friday) fails e
      and e.message.starts_with("This needs 10 seconds, and that segment has 9 free.")
      and e.message.ends_with("Shorten the wording, or choose another segment.")
    expect seconds_free(producer, tuesday) == 21

    book(chidi, chidis, 9)
    move_as(ada, adas, tuesday, friday)
    move_as(producer, adas, friday, list_slow_segment(producer, day: 6, length: 1))
  })
}

test "its relative is warned only when their line needs more seconds than are free" with test_tabs {
  play_earlier(earlier => {
    _ = new_host("Chidi", earlier.tuesday, words: 17)
    tab = joined("efe").open_tab("/join/{code_of(signed_in("ada"), earlier.adas)}")
    tab.type("Who is it from?", "Efe")
    tab.type("Your message", "Long life")
    expect tab.count(css("form .alert")) == 0
    tab.type("Your message", "Long life, Mama")
    expect tab.has_text(css("form .alert"), "more than the segment has free")
  })
}

test "a join fits an earlier greeting that had no room alone" {
  play_earlier(earlier => {
    Earlier { producer, tuesday, adas, bolas, .. } = earlier
    _ = new_host("Chidi", tuesday, words: 17)
    expect approve_piece(producer, bolas, 0) fails e and e.message.contains("1 second over")
    join_to_mama(producer, bolas, adas)
    approve_waiting(producer, bolas)
    expect seconds_free(producer, tuesday) == 0
  })
}

test "of its approval and an order that can't both fit, one wins" {
  play_earlier(earlier => {
    simulate(only: [], () => {
      Earlier { producer, tuesday, bolas, .. } = earlier
      (chidi, approval) = (joined("chidi"), Server.approvals.approve_all(seen_now(producer, bolas)))
      replies = tasks.map_index(2, i => if i == 0 {
        producer.post_call(approval)
      } else {
        chidi.post_call(Server.orders.place(tuesday, request_from("chidi"), 13))
      })

      is_approved = replies[0].status() == 200
      expect is_approved != (replies[1].status() == 200)
      expect seconds_free(producer, tuesday) == if is_approved { 12 } else { 8 }
    })
  })
}
