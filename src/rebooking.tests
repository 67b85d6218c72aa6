import calls { Edit }
import test_tabs { css }
import server/scenarios { wait }
import ../share/airtime { BookedWords }
import ../share/wording { Introduction, Line, Names, Occasion, line_of }
import ./account { joined, signed_in }
import ./approvals
import ./desk
import ./greetings
import ./helpers { Family, JoinedOrders, approve_piece, approve_waiting, book, code_of, family, joined_orders, list_segment, move_as, new_host, place_order, reading_now, request_from, reword, reword_introduction, script_of, seconds_free, seconds_left, seen_now, send_order, slot_on, stage_shown, whole_script }
import ./lines
import ./main { play }
import ./orders { Request }
import ./schedule

with scenarios

test "a host cancels, which frees the seconds and closes the greeting" with test_tabs {
  play(() => {
    Family { producer, ada, bola, segment, id, code } = family()
    approve_waiting(producer, id)
    (seen, tab) = (seen_now(producer, id), ada.open_tab("/greetings/{id}"))
    tab.click("More for Mama Ngozi")
    tab.click("Cancel this greeting…")
    tab.click("Cancel the greeting")
    canceled = "This greeting has been canceled."
    expect tab.is_visible(canceled) and not tab.is_visible("More for Mama Ngozi")
    expect tab.texts(css("#own-line .badge")) == ["Not used"]
    expect seconds_left(producer, segment) == 60
    expect bola.open_tab("/greetings").texts(css(".cards .badge")) == ["Canceled"]

    expect reword(bola, id, line_of("bola", 3)) fails e and e.message == canceled
    expect joined("chidi").send(Server.lines.add(code, line_of("chidi", 3))) fails e
      and e.message == canceled
    expect producer.send(Server.approvals.approve(seen, 0)) fails e and e.message == canceled
    expect move_as(ada, id, segment, segment) fails e and e.message == canceled
  })
}

test "a producer moves a missed greeting, which is approved again in its new segment"
    with test_tabs {
  play(() => {
    Family { producer, bola, segment, id, .. } = family()
    approve_waiting(producer, id)
    later = list_segment(producer, slot_on(5, length: 30))
    wait(37h)
    expect bola.send(Server.greetings.mine())[0].stage is :approved
    wait(1h)
    expect bola.send(Server.greetings.mine())[0].stage is :missed
    expect bola.open_tab("/greetings/{id}")
      .has_text(css(".alert"), "can move it to another segment")

    tab = producer.open_tab("/studio/{segment}?tray=every")
    tab.click("More for Mama Ngozi")
    tab.click("Move to another segment…")
    expect tab.texts(css("option")) == ["Friday 5 March 2027, 6:45 am (30 seconds free)"]
    tab.click("Move it")
    expect tab.is_visible("Nobody has ordered for this segment yet.")
    expect seconds_left(producer, segment) == 60 and script_of(bola, id).is_empty()
    approve_waiting(producer, id)
    expect seconds_left(producer, later) == 22 and script_of(bola, id) == whole_script
  })
}

test "a screen that's behind a move can't approve, move or cancel" {
  play(() => {
    Family { producer, ada, segment, id, .. } = family()
    (seen, later) = (seen_now(producer, id), list_segment(producer, slot_on(5)))
    move_as(ada, id, segment, later)
    for stale in [
      Server.approvals.approve(seen, 0),
      Server.rebooking.cancel(id, Seen.of(segment)),
      Server.rebooking.move(id, Seen.of(segment), later),
    ] {
      expect producer.send(stale) fails e and e.code == "changed_elsewhere"
    }

    wait(21h)
    expect move_as(ada, id, later, segment) fails e
      and e.message == "That segment has started, so it takes no more greetings."
  })
}

test "a relative can't move or cancel a greeting" with test_tabs {
  play(() => {
    Family { producer, bola, segment, id, .. } = family()
    expect not bola.open_tab("/greetings/{id}").is_visible("More for Mama Ngozi")
    later = list_segment(producer, slot_on(5))
    expect move_as(bola, id, segment, later) fails e and e.kind is :forbidden
    expect bola.send(Server.rebooking.cancel(id, Seen.of(segment))) fails e
      and e.message == "Only the host or a producer can do that."
  })
}

const ask_the_station = "Its segment has started, so ask the station to move it."

test "during the show, only a producer moves a greeting that's ready for air" with test_tabs {
  play(() => {
    producer = signed_in("admin")
    tuesday = list_segment(producer, slot_on(at: "07:00", speed: 60))
    friday = list_segment(producer, slot_on(5, speed: 60))
    (ada, adas) = new_host("Ada", tuesday)
    ((bola, bolas), (_, chidis)) = (new_host("Bola", tuesday), new_host("Chidi", tuesday))
    for id in [adas, chidis] { approve_waiting(producer, id) }

    wait(21h + 1m)
    tab = ada.open_tab("/greetings/{adas}")
    tab.click("More for Mama Ngozi")
    tab.click("Move to another segment…")
    tab.click("Move it")
    expect tab.is_visible(ask_the_station)
    tab.close()
    move_as(bola, bolas, tuesday, friday)
    move_as(producer, chidis, tuesday, friday)
    cues = producer.open_tab("/studio/{tuesday}/on-air")
    expect cues.texts(css(".script p")) == ["Happy birthday to Mama Ngozi!", "From Ada: Long life"]
    cues.close()

    wait(16h + 55m)
    expect move_as(ada, adas, tuesday, friday) fails e and e.message == ask_the_station
    wait(5m)
    expect stage_shown(ada, adas) == "Not read"
    move_as(ada, adas, tuesday, friday)
  })
}

test "during the show, a host can still cancel, or move a joined greeting that has no line in it" {
  play(() => {
    JoinedOrders { producer, segment, ada, adas, bola, bolas } = joined_orders()
    friday = list_segment(producer, slot_on(5, speed: 60))
    wait(21h + 1m)
    move_as(bola, bolas, segment, friday)
    ada.send(Server.rebooking.cancel(adas, Seen.of(segment)))
    expect seconds_left(producer, segment) == 60
  })
}

test "anyone's move needs room for the booking, and a host's can't be a repeat" with test_tabs {
  play(() => {
    producer = signed_in("admin")
    tuesday = list_segment(producer, slot_on(speed: 60))
    (ada, id) = new_host("Ada", tuesday, words: 13)
    _ = joined("bola")
      .send(Server.lines.add(code_of(ada, id), Line { names: "Bola", message: "Long life" }))
    approve_waiting(producer, id)

    twelve_free = list_segment(producer, slot_on(3, length: 21, speed: 60))
    _ = new_host("Chidi", twelve_free)
    tab = ada.open_tab("/greetings/{id}")
    tab.click("More for Mama Ngozi")
    tab.click("Move to another segment…")
    tab.click("Move it")
    no_room = "This needs 13 seconds, and that segment has 12 free. That's 1 too few. Shorten the wording and book fewer words, or choose another segment."
    expect tab.is_visible(no_room)
    expect move_as(producer, id, tuesday, twelve_free) fails e and e.message == no_room

    ordered = list_segment(producer, slot_on(4, speed: 60))
    _ = place_order(ada, ordered, Introduction { celebrant: "mama NGOZI" })
    expect move_as(ada, id, tuesday, ordered) fails e
      and e.message == "You've already ordered that greeting for this segment."
    expect reading_now(producer, id).value.seconds == 13 and seconds_left(producer, tuesday) == 47

    thirteen_free = list_segment(producer, slot_on(5, length: 13, speed: 60))
    move_as(ada, id, tuesday, thirteen_free)
    move_as(producer, id, thirteen_free, ordered)
    expect seconds_free(producer, thirteen_free) == 13 and seconds_free(producer, ordered) == 38
  })
}

test "a producer's move of their own greeting is only checked for room too" {
  play(() => {
    producer = signed_in("admin")
    tuesday = list_segment(producer, slot_on(at: "07:00", speed: 60))
    wednesday = list_segment(producer, slot_on(3, speed: 60))
    (id, _) = (place_order(producer, tuesday), place_order(producer, wednesday))
    approve_waiting(producer, id)
    wait(21h + 1m)
    short = list_segment(producer, slot_on(4, length: 8, speed: 60))
    expect move_as(producer, id, tuesday, short) fails e and e.message.contains("That's 1 too few.")
    move_as(producer, id, tuesday, wednesday)
  })
}

table Celebrant | written: Names {
  mama          | "Mama Ngozi"
  shouted       | "mama NGOZI"
  chief         | "Chief Sir Obi"
}

data Celebrating { occasion: Occasion, celebrant: Celebrant }

fn Celebrating.introduction(self) -> Introduction {
  Introduction { occasion: @occasion, celebrant: @celebrant.written }
}

type Words = Int where 3 <= it <= 16
type Seconds = Int where 12 <= it <= 35
type Whose = own | canceled | relatives

// An order has no booking yet and nothing approved, so the advice that follows may differ.
fn reason_in(refusal: Str) -> Text { refusal.cut_text("too few.").0 }

// Ada's edits wait, so what she last saved isn't what's approved, and may be over her booking. The
// segments' speeds differ too.
test "a host's move is refused just as the same order is, and then changes nothing" (
  edited: Celebrating,
  words: Words,
  length: Seconds,
  rival: Celebrating,
  whose: Whose,
) {
  set_time_limit(5m)
  play(() => {
    Family { producer, ada, bola, segment, id, .. } = family(words: 16)
    approve_waiting(producer, id)
    request = Request { ..request_from("ada", edited.introduction()), line: line_of("ada", words) }
    reword_introduction(ada, id, request.introduction)
    reword(ada, id, request.line)

    to = list_segment(producer, slot_on(3, speed: 60))
    rivals = place_order(if whose is :relatives { bola } else { ada }, to, rival.introduction())
    match whose {
      :own => {}
      :canceled => ada.send(Server.rebooking.cancel(rivals, Seen.of(to)))
      :relatives => _ = ada.send(Server.lines.add(code_of(bola, rivals), request.line))
    }

    _ = producer.send(
      Server.schedule.change(
        to,
        Edit.of(slot_on(3, speed: 60), slot_on(3, length: length, speed: 60)),
      )
    )

    // An order has to book at least the words that it has.
    ordered: BookedWords? = if request.introduction.words() + words < 16 { 16 } else { none }
    before = producer.send(Server.desk.open(segment))
    move_as(ada, id, segment, to) catch refusal {
      expect send_order(ada, to, request, ordered) fails e
        and reason_in(e.message) == reason_in(refusal.message)
      expect producer.send(Server.desk.open(segment)) == before
      return
    }

    ada.send(Server.rebooking.cancel(id, Seen.of(to)))
    _ = send_order(ada, to, request, ordered)
  })
}

type Booked = Int where 9 <= it <= 20
type LineWords = Int where 3 <= it <= 12
type Room = Int where 8 <= it <= 20
type Attempt = order | hosts_move | producers_move

// Ada's introduction has 5 words, and Bola's line 6. Her shortest line would make 8 words of her
// own, so there's always a way to fit.
test "a refusal for lack of room asks for just what's needed, and doing that is enough" (
  attempt: Attempt,
  booked: Booked,
  line_words: LineWords,
  approved_pieces: [Bool; 3],
  room: Room,
) {
  set_time_limit(5m)
  play(() => {
    ordered = family(words: booked)
    Family { producer, ada, id, .. } = ordered
    to = list_segment(producer, slot_on(3, length: room, speed: 60))
    var line = line_of("ada", line_words), words: BookedWords = booked
    for position, is_approved in approved_pieces {
      if is_approved {
        approve_piece(producer, id, position) catch e { expect e.kind is :invalid }
      }
    }

    reword(ada, id, line)
    approved = ada.send(Server.greetings.one(id)).celebration.reading?.words else 0
    if attempt is :order { words = max(booked, 5 + line_words) }

    // A booking can't go below its approved words, and only a producer's move ignores the rest.
    wording = match attempt {
      :order => 5 + line_words
      :hosts_move => max(5 + line_words, approved)
      :producers_move => approved
    }

    refusal = attempt.refusal(ordered, to, line, words) else {
      expect max(words, wording) <= room
      return
    }

    expect refusal.contains("shorten") == (wording > room)
    expect refusal.contains("book fewer words") == (words > room)
    if refusal.contains("shorten") {
      line = line_of("ada", 3)
      reword(ada, id, line)
      producer.send(Server.approvals.send_back(seen_now(producer, id), 0, "Shorter.", true))
    }

    if refusal.contains("book fewer words") {
      words = room
      if attempt is not :order { book(ada, id, words) }
    }

    expect attempt.refusal(ordered, to, line, words) is none
  })
}

// In lower case, or none if it's accepted.
fn Attempt.refusal(self, ordered: Family, to: Str, line: Line, words: BookedWords) -> Text? {
  Family { producer, ada, segment, id, .. } = ordered
  {
    match self {
      :order => _ = send_order(ada, to, Request { ..request_from("ada"), line }, words)
      :hosts_move => move_as(ada, id, segment, to)
      :producers_move => move_as(producer, id, segment, to)
    }
  } catch e {
    return e.message.lower_ascii()
  }

  none
}

const shared_warning =
  "If other orders share its introduction, that stays in their script until another is approved."

test "a host who cancels is told first that a shared introduction stays" with test_tabs {
  play(() => {
    JoinedOrders { producer, ada, adas, bola, bolas, .. } = joined_orders()
    approve_waiting(producer, bolas)
    tab = ada.open_tab("/greetings/{adas}")
    tab.click("More for Mama Ngozi")
    tab.click("Cancel this greeting…")
    expect tab.has_text(css("dialog"), shared_warning)
    tab.click("Cancel the greeting")
    expect script_of(bola, bolas) == ["Happy birthday to Mama Ngozi!", "From Bola: Long life"]
    expect reading_now(producer, bolas).value.seconds == 9
  })
}

test "whoever cancels or moves a greeting is told of what it leaves behind" with test_tabs {
  play(() => {
    Family { producer, ada, segment, id, .. } = family()
    _ = list_segment(producer, slot_on(3))
    tab = if each(true, false) {
      ada.open_tab("/greetings/{id}")
    } else {
      producer.open_tab("/studio/{segment}")
    }

    tab.click("More for Mama Ngozi")
    tab.click(each("Cancel this greeting…", "Move to another segment…"))
    expect tab.has_text(css("dialog"), shared_warning)
  })
}
