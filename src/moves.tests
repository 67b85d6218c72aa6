// Moving a greeting to another segment. room.tests has what a move needs there, and
// free_bookings.tests the moves of a ₦0 booking.
import calls { Seen }
import test_tabs { css }
import server/scenarios { wait }
import ./account { signed_in }
import ./approvals
import ./greetings
import ./helpers {
  Family, JoinedOrders, approve_waiting, family, joined_orders, list_segment, move_as, new_host,
  place_order, script_of, seconds_free, seconds_left, seen_now, slot_on, stage_shown, whole_script,
}
import ./main { play }
import ./rebooking

with scenarios, test_tabs

test "a producer moves a missed greeting, which is approved again in its new segment" {
  play(() => {
    Family { producer, bola, segment, id, .. } = family()
    approve_waiting(producer, id)
    later = list_segment(producer, slot_on(5, length: 30))
    wait(37h)
    expect bola.send(Server.greetings.mine())[0].stage is :approved
    wait(1h)
    expect bola.send(Server.greetings.mine())[0].stage is :missed
    expect bola.open_tab("/greetings/{id}")
      .has_text(css(".alert"), "can move it to another segment")

    tab = producer.open_tab("/studio/{segment}?tray=every")
    tab.click("More for Mama Ngozi")
    tab.click("Move to another segment…")
    expect tab.texts(css("option")) == ["Friday 5 March 2027, 6:45 am (30 seconds free)"]
    tab.click("Move it")
    expect tab.is_visible("Nobody has ordered for this segment yet.")
    expect seconds_left(producer, segment) == 60 and script_of(bola, id).is_empty()
    approve_waiting(producer, id)
    expect seconds_left(producer, later) == 22 and script_of(bola, id) == whole_script
  })
}

test "a booking moves with its greeting, and holds its seconds at the new speed" {
  play(() => {
    producer = signed_in("admin")
    first = list_segment(producer, slot_on(speed: 60, price: 100))
    short = list_segment(producer, slot_on(3, length: 19, speed: 60, price: 100))
    (ada, id) = new_host("Ada", first, words: 20)
    approve_waiting(producer, id)
    for mover in [ada, producer] {
      expect move_as(mover, id, first, short) fails e
        and e.message.starts_with("This needs 20 seconds, and that segment has 19 free.")
      expect script_of(ada, id) == ["Happy birthday to Mama Ngozi!", "From Ada: Long life"]
    }

    fast = list_segment(producer, slot_on(4, length: 10, price: 100))
    move_as(ada, id, first, fast)
    expect seconds_free(producer, fast) == 0 and seconds_free(producer, first) == 60
    ada.send(Server.rebooking.cancel(id, Seen.of(fast)))
    expect seconds_free(producer, fast) == 10
  })
}

test "a screen that's behind a move can't approve, move or cancel" {
  play(() => {
    Family { producer, ada, segment, id, .. } = family()
    (seen, later) = (seen_now(producer, id), list_segment(producer, slot_on(5)))
    move_as(ada, id, segment, later)
    for stale in [
      Server.approvals.approve(seen, 0),
      Server.rebooking.cancel(id, Seen.of(segment)),
      Server.rebooking.move(id, Seen.of(segment), later),
    ] {
      expect producer.send(stale) fails e and e.code == "changed_elsewhere"
    }

    wait(21h)
    expect move_as(ada, id, later, segment) fails e
      and e.message == "That segment has started, so it takes no more greetings."
  })
}

test "a relative can't move or cancel a greeting" {
  play(() => {
    Family { producer, bola, segment, id, .. } = family()
    expect not bola.open_tab("/greetings/{id}").is_visible("More for Mama Ngozi")
    later = list_segment(producer, slot_on(5))
    expect move_as(bola, id, segment, later) fails e and e.kind is :forbidden
    expect bola.send(Server.rebooking.cancel(id, Seen.of(segment))) fails e
      and e.message == "Only the host or a producer can do that."
  })
}

// ## During the show

const ask_the_station = "Its segment has started, so ask the station to move it."

test "during the show, only a producer moves a greeting that's ready for air" {
  play(() => {
    producer = signed_in("admin")
    tuesday = list_segment(producer, slot_on(at: "07:00", speed: 60))
    friday = list_segment(producer, slot_on(5, speed: 60))
    (ada, adas) = new_host("Ada", tuesday)
    ((bola, bolas), (_, chidis)) = (new_host("Bola", tuesday), new_host("Chidi", tuesday))
    for id in [adas, chidis] { approve_waiting(producer, id) }

    wait(21h + 1m)
    tab = ada.open_tab("/greetings/{adas}")
    tab.click("More for Mama Ngozi")
    tab.click("Move to another segment…")
    tab.click("Move it")
    expect tab.is_visible(ask_the_station)
    tab.close()
    move_as(bola, bolas, tuesday, friday)
    move_as(producer, chidis, tuesday, friday)
    cues = producer.open_tab("/studio/{tuesday}/on-air")
    expect cues.texts(css(".script p")) == ["Happy birthday to Mama Ngozi!", "From Ada: Long life"]
    cues.close()

    wait(16h + 55m)
    expect move_as(ada, adas, tuesday, friday) fails e and e.message == ask_the_station
    wait(5m)
    expect stage_shown(ada, adas) == "Not read"
    move_as(ada, adas, tuesday, friday)
  })
}

test "during the show, a host can still cancel, or move a joined greeting that has no line in it" {
  play(() => {
    JoinedOrders { producer, segment, ada, adas, bola, bolas } = joined_orders()
    friday = list_segment(producer, slot_on(5, speed: 60))
    wait(21h + 1m)
    move_as(bola, bolas, segment, friday)
    ada.send(Server.rebooking.cancel(adas, Seen.of(segment)))
    expect seconds_left(producer, segment) == 60
  })
}

test "a producer's move of their own greeting is only checked for room too" {
  play(() => {
    producer = signed_in("admin")
    tuesday = list_segment(producer, slot_on(at: "07:00", speed: 60))
    wednesday = list_segment(producer, slot_on(3, speed: 60))
    (id, _) = (place_order(producer, tuesday), place_order(producer, wednesday))
    approve_waiting(producer, id)
    wait(21h + 1m)
    short = list_segment(producer, slot_on(4, length: 8, speed: 60))
    expect move_as(producer, id, tuesday, short) fails e and e.message.contains("That's 1 too few.")
    move_as(producer, id, tuesday, wednesday)
  })
}
