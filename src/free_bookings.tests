// Bookings that are priced at ₦0, in segments that have a price.
import calls { Edit }
import test_tabs
import server/scenarios
import ./account { signed_in }
import ./desk
import ./helpers {
  approve_waiting, bill_of, book, list_segment, move_as, new_host, seconds_free, slot_on,
}
import ./main { play }
import ./schedule

with scenarios, test_tabs

const booked_free =
  "This was booked at ₦0, and that segment has a price, so ask the station to move it."

test "only a producer moves a ₦0 booking to a segment with a price, where it's still free" {
  play(() => {
    producer = signed_in("admin")
    free = list_segment(producer, slot_on(speed: 60, price: 0))
    paid = list_segment(producer, slot_on(3, speed: 60, price: 100))
    (ada, id) = new_host("Ada", free)
    approve_waiting(producer, id)
    before = producer.send(Server.desk.open(free))
    tab = ada.open_tab("/greetings/{id}")
    tab.click("More for Mama Ngozi")
    tab.click("Move to another segment…")
    tab.click("Move it")
    expect tab.is_visible(booked_free)
    expect producer.send(Server.desk.open(free)) == before and seconds_free(producer, paid) == 60
    tab.close()

    also_free = list_segment(producer, slot_on(4, speed: 60, price: 0))
    move_as(ada, id, free, also_free)
    move_as(producer, id, also_free, paid)
    expect bill_of(ada, id).cost == 0

    // It's the booking's price that counts, and not that of the segment which it's in.
    cheap = list_segment(producer, slot_on(5, speed: 60, price: 1))
    expect move_as(ada, id, paid, cheap) fails e and e.message == booked_free
  })
}

const raised_free =
  "This was booked at ₦0, and its segment has a price, so ask the station to book more words."

test "only a producer raises a ₦0 booking that's moved to a segment with a price, and it stays free" {
  play(() => {
    producer = signed_in("admin")
    free = list_segment(producer, slot_on(speed: 60, price: 0))
    paid = list_segment(producer, slot_on(3, speed: 60, price: 500))
    (ada, id) = new_host("Ada", free, words: 20)
    book(ada, id, 30)
    move_as(producer, id, free, paid)
    tab = ada.open_tab("/greetings/{id}")
    tab.click("Change the booking")
    tab.type("Words to book", "31")
    tab.click("Save")
    expect tab.is_visible(raised_free) and seconds_free(producer, paid) == 30
    tab.type("Words to book", "25")
    tab.click("Save")
    expect book(ada, id, 26) fails e and e.message == raised_free
    book(producer, id, 40)
    expect bill_of(ada, id).cost == 0 and seconds_free(producer, paid) == 20
  })
}

test "a host can't raise a ₦0 booking for as long as its own segment has a price" {
  play(() => {
    producer = signed_in("admin")
    (free, paid) = (slot_on(speed: 60, price: 0), slot_on(speed: 60, price: 100))
    segment = list_segment(producer, free)
    (bola, id) = new_host("Bola", segment)
    _ = producer.send(Server.schedule.change(segment, Edit.of(free, paid)))
    expect book(bola, id, 10) fails e and e.message == raised_free
    book(bola, id, 9)
    _ = producer.send(Server.schedule.change(segment, Edit.of(paid, free)))
    book(bola, id, 10)
  })
}

test "a host can move a booking that has a price to a ₦0 segment, and back" {
  play(() => {
    producer = signed_in("admin")
    paid = list_segment(producer, slot_on(speed: 60, price: 100))
    free = list_segment(producer, slot_on(3, speed: 60, price: 0))
    (ada, id) = new_host("Ada", paid)
    move_as(ada, id, paid, free)
    move_as(ada, id, free, paid)
    expect bill_of(ada, id).cost == 900
  })
}
