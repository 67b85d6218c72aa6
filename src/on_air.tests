import test_tabs { css }
import server/scenarios { becomes_true, kill, start, wait }
import ../share/wording { Introduction, Names, for_the_couple, line_of }
import ./account { joined }
import ./desk
import ./helpers {
  Family, JoinedOrders, approve_piece, approve_waiting, family, joined_orders, list_segment,
  move_as, place_order, reading_now, reword, reword_introduction, script_of, send_piece_back,
  slot_on, stage_shown, whole_script,
}
import ./lines
import ./main { play }
import ./rebooking
import ./studio

with scenarios

test "a producer reads through the scripts, and the family is told" with test_tabs {
  play(() => {
    Family { producer, ada, bola, segment, id, .. } = family()
    for greeting in [id[..], place_order(ada, segment, for_the_couple())] {
      approve_waiting(producer, greeting)
    }

    wait(20h + 45m)
    (tab, phone) = (producer.open_tab("/studio/{segment}"), bola.open_tab("/greetings/{id}"))
    tab.click("Go on air")
    expect tab.texts(css(".to-go")) == ["0:14 to go · 0 of 2 read"]
    expect tab.texts(css(".next .script p")) == whole_script

    tab.click("Mark Mama Ngozi as read")
    expect tab.texts(css(".to-go")) == ["0:06 to go · 1 of 2 read"]
    expect tab.texts(css(".next .opening")) == ["Happy married life to Femi and Zainab!"]
    expect tab.is_visible("Mama Ngozi, read at 6:45 am")
    expect becomes_true(5s, () => phone.is_visible("Read on air"))
    expect not phone.is_visible("Remove your line")

    tab.click("Undo Mama Ngozi")
    expect tab.texts(css(".to-go")) == ["0:14 to go · 0 of 2 read"]
  })
}

test "marking a script as read before its day is asked about first" with test_tabs {
  play(() => {
    Family { producer, segment, id, .. } = family()
    approve_waiting(producer, id)
    tab = producer.open_tab("/studio/{segment}/on-air")
    tab.click("Mark Mama Ngozi as read")
    expect tab.has_text(css("dialog"), "isn't until Tuesday 2 March 2027")
    tab.click("Yes, it's read")
    expect tab.texts(css(".to-go")) == ["0:00 to go · 1 of 1 read"]
  })
}

test "nobody can change a script that has been read, even after a restart" {
  play(() => {
    Family { producer, ada, bola, segment, id, .. } = family()
    approve_waiting(producer, id)
    reword(bola, id, line_of("bola", 9))
    producer.send(Server.on_air.mark_read(segment, id, reading_now(producer, id)))
    kill()
    start([])

    read = "This greeting has already been read on air."
    expect reword(bola, id, line_of("bola", 3)) fails e and e.message == read
    expect bola.send(Server.lines.remove(id, Seen.of(line_of("bola", 9)))) fails e
      and e.message == read
    expect ada.send(Server.rebooking.cancel(id, Seen.of(segment))) fails e and e.message == read
    expect approve_piece(producer, id, 2) fails e and e.message == read
    expect send_piece_back(producer, id, 0, "No.") fails e and e.message == read
    expect ada.send(Server.on_air.mark_unread(segment, id)) fails e and e.kind is :forbidden
    expect script_of(ada, id) == whole_script
    expect bola.send(Server.greetings.one(id)).line?.review is some(:left_out)
    expect producer.send(Server.studio.from_today())[0].to_review == 0
  })
}

test "a script that has gained a line since it was shown isn't marked as read" {
  play(() => {
    Family { producer, ada, segment, id, .. } = family()
    approve_piece(producer, id, 0)
    seen = reading_now(producer, id)
    expect ada.send(Server.on_air.mark_read(segment, id, seen)) fails e and e.kind is :forbidden
    approve_waiting(producer, id)
    expect producer.send(Server.on_air.mark_read(segment, id, seen)) fails e
      and e.code == "changed_elsewhere"
  })
}

test "a joined greeting with no line in the script isn't read with it, and can be moved"
    with test_tabs {
  play(() => {
    JoinedOrders { producer, segment, ada, adas, bola, bolas } = joined_orders()
    expect stage_shown(bola, bolas) == "Not approved yet"

    // A script goes by the id of any of its greetings.
    marked = if each(true, false) { adas } else { bolas }
    producer.send(Server.on_air.mark_read(segment, marked, reading_now(producer, adas)))
    expect stage_shown(ada, adas) == "Read on air"
    expect stage_shown(bola, bolas) == "Not approved yet"

    move_as(bola, bolas, segment, list_segment(producer, slot_on(3, speed: 60)))
    expect script_of(ada, adas) == ["Happy birthday to Mama Ngozi!", "From Ada: Long life"]
    expect reading_now(producer, adas).value.seconds == 9
  })
}

test "a joined greeting with a line in the script is read with it" with test_tabs {
  play(() => {
    JoinedOrders { producer, segment, ada, adas, bola, bolas } = joined_orders()
    approve_waiting(producer, bolas)
    expect stage_shown(bola, bolas) == "Ready for air"
    producer.send(Server.on_air.mark_read(segment, adas, reading_now(producer, adas)))

    later = list_segment(producer, slot_on(3, speed: 60))
    for (host, id) in [(ada, adas), (bola, bolas)] {
      expect stage_shown(host, id) == "Read on air"
      expect host.send(Server.greetings.one(id)).celebration.reading?.seconds == 13
      for mover in [host, producer] {
        expect move_as(mover, id, segment, later) fails e
          and e.message == "This greeting has already been read on air."
      }
    }
  })
}

test "undoing a mark doesn't join again the greeting that it separated" {
  play(() => {
    JoinedOrders { producer, segment, adas, bola, bolas, .. } = joined_orders()
    producer.send(Server.on_air.mark_read(segment, adas, reading_now(producer, adas)))
    producer.send(Server.on_air.mark_unread(segment, adas))
    expect script_of(bola, bolas).is_empty()
    approve_waiting(producer, bolas)
    expect script_of(bola, bolas) == ["Happy birthday to Mama Ngozi!", "From Bola: Long life"]
  })
}

test "a producer puts the scripts in order" with test_tabs {
  play(() => {
    Family { producer, ada, bola, segment, id, .. } = family()
    couple = place_order(ada, segment, for_the_couple())
    chief = place_order(bola, segment, Introduction { celebrant: "Chief Obi" })
    for greeting in [id[..], couple, chief] { approve_waiting(producer, greeting) }
    producer.send(Server.on_air.reorder(segment, id, none))
    producer.send(Server.on_air.reorder(segment, chief, couple))
    expect producer.send(Server.desk.open(segment)).scripts.map(it => it.id) == [chief, couple, id]
    expect producer.send(Server.on_air.reorder(segment, id, "gone")) fails e and e.kind is :invalid

    tab = producer.open_tab("/studio/{segment}")
    for key in ["space", "down", "space"] { tab.press_in("Move Chief Obi", key) }
    wait(1s)
    expect tab.texts(css("#running-order .timing"))
      == ["At 0:00 · 6 seconds", "At 0:06 · 5 seconds", "At 0:11 · 8 seconds"]
    expect producer.send(Server.desk.open(segment)).scripts.map(it => it.id) == [couple, chief, id]
  })
}

test "orders that nobody has approved aren't sent to the on-air screen" with test_tabs {
  play(() => {
    Family { producer, segment, id, .. } = family()
    approve_waiting(producer, id)
    _ = place_order(joined("mallam"), segment, Introduction { celebrant: "Junk" })
    tab = producer.open_tab("/studio/{segment}/on-air")
    expect tab.texts(css(".script p")) == whole_script
    expect tab.received_text().contains("Mama Ngozi") and not tab.received_text().contains("Junk")
  })
}

type Writing = order | add_line | edit_line | edit_introduction

test "nothing that listeners write adds to what the on-air screen loads" (steps: [Writing; 4])
    with test_tabs {
  set_time_limit(5m)
  play(() => {
    Family { producer, ada, bola, segment, id, code } = family()
    approve_waiting(producer, id)
    address = "/studio/{segment}/on-air"
    before = producer.open_tab(address, browser: "before").received_text().size
    for number, step in steps {
      name = Names.of("Somebody{number}") else panic("not a name")
      match step {
        :order => _ = place_order(bola, segment, Introduction { celebrant: name })
        :add_line => _ = joined(name).send(Server.lines.add(code, line_of(name, 9)))
        :edit_line => reword(bola, id, line_of(name, 9))
        :edit_introduction => reword_introduction(ada, id, Introduction { celebrant: name })
      }
    }

    expect producer.open_tab(address, browser: "after").received_text().size == before
  })
}
