// The free seconds that an order or a move needs, and what a refusal says to change.
import calls { Edit, Seen }
import test_tabs
import server/scenarios
import ../share/airtime { BookedWords }
import ../share/wording { Introduction, Line, Names, Occasion, line_of }
import ./account { joined, signed_in }
import ./approvals
import ./desk
import ./greetings
import ./helpers {
  Earlier, Family, approve_piece, approve_waiting, book, code_of, family, join_to_mama,
  list_segment, move_as, new_host, place_order, play_earlier, reading_now, request_from, reword,
  reword_introduction, script_of, seconds_free, seconds_left, seen_now, send_order, slot_on,
}
import ./lines
import ./main { play }
import ./orders { Request }
import ./rebooking
import ./schedule

with scenarios, test_tabs

test "a booking that doesn't fit is told to book fewer words, and not to shorten wording that does" {
  play(() => {
    producer = signed_in("admin")
    first = list_segment(producer, slot_on(speed: 60, price: 100))
    short = list_segment(producer, slot_on(3, length: 19, speed: 60, price: 100))
    refusal = "This needs 20 seconds, and that segment has 19 free. That's 1 too few. Book fewer words, or choose another segment."
    expect new_host("Bola", short, words: 20) fails e and e.message == refusal
    (ada, id) = new_host("Ada", first, words: 20)
    expect move_as(ada, id, first, short) fails e and e.message == refusal
    book(ada, id, 19)
    move_as(ada, id, first, short)
  })
}

test "anyone's move needs room for the booking, and a host's can't be a repeat" {
  play(() => {
    producer = signed_in("admin")
    tuesday = list_segment(producer, slot_on(speed: 60))
    (ada, id) = new_host("Ada", tuesday, words: 13)
    _ = joined("bola")
      .send(Server.lines.add(code_of(ada, id), Line { names: "Bola", message: "Long life" }))
    approve_waiting(producer, id)

    twelve_free = list_segment(producer, slot_on(3, length: 21, speed: 60))
    _ = new_host("Chidi", twelve_free)
    tab = ada.open_tab("/greetings/{id}")
    tab.click("More for Mama Ngozi")
    tab.click("Move to another segment…")
    tab.click("Move it")
    no_room = "This needs 13 seconds, and that segment has 12 free. That's 1 too few. Shorten the wording and book fewer words, or choose another segment."
    expect tab.is_visible(no_room)
    expect move_as(producer, id, tuesday, twelve_free) fails e and e.message == no_room

    ordered = list_segment(producer, slot_on(4, speed: 60))
    _ = place_order(ada, ordered, Introduction { celebrant: "mama NGOZI" })
    expect move_as(ada, id, tuesday, ordered) fails e
      and e.message == "You've already ordered that greeting for this segment."
    expect reading_now(producer, id).value.seconds == 13 and seconds_left(producer, tuesday) == 47

    thirteen_free = list_segment(producer, slot_on(5, length: 13, speed: 60))
    move_as(ada, id, tuesday, thirteen_free)
    move_as(producer, id, thirteen_free, ordered)
    expect seconds_free(producer, thirteen_free) == 13 and seconds_free(producer, ordered) == 38
  })
}

test "a host's move needs room for wording that's longer than its booking, but holds only that" {
  play(() => {
    producer = signed_in("admin")
    segment = list_segment(producer, slot_on(length: 600, speed: 60, price: 100))
    ((_, adas), (bola, bolas)) = (new_host("Ada", segment), new_host("Bola", segment))
    approve_waiting(producer, adas)
    join_to_mama(producer, bolas, adas)
    approve_waiting(producer, bolas)
    book(bola, bolas, 4)

    eight = list_segment(producer, slot_on(3, length: 8, speed: 60, price: 100))
    expect move_as(bola, bolas, segment, eight) fails e
      and e.message.starts_with("This needs 9 seconds, and that segment has 8 free.")
    expect script_of(bola, bolas).last() == "From Bola: Long life"

    nine = list_segment(producer, slot_on(4, length: 9, speed: 60, price: 100))
    four = list_segment(producer, slot_on(5, length: 4, speed: 60, price: 100))
    move_as(bola, bolas, segment, nine)
    expect seconds_free(producer, nine) == 5
    move_as(producer, bolas, nine, four)
    expect seconds_free(producer, four) == 0
  })
}

test "with no booking, a host's move needs free seconds for their wording, but a producer's doesn't" {
  play_earlier(earlier => {
    Earlier { producer, tuesday, adas, .. } = earlier
    (ada, friday) = (signed_in("ada"), list_segment(producer, slot_on(5, length: 19, speed: 60)))
    (chidi, chidis) = new_host("Chidi", friday, words: 10)
    reword(ada, adas, line_of("Ada", 5))
    expect move_as(ada, adas, tuesday, friday) fails e
      and e.message.starts_with("This needs 10 seconds, and that segment has 9 free.")
      and e.message.ends_with("Shorten the wording, or choose another segment.")
    expect seconds_free(producer, tuesday) == 21

    book(chidi, chidis, 9)
    move_as(ada, adas, tuesday, friday)
    move_as(producer, adas, friday, list_segment(producer, slot_on(6, length: 1, speed: 60)))
  })
}

// ## Any order or move

table Celebrant | written: Names {
  mama          | "Mama Ngozi"
  shouted       | "mama NGOZI"
  chief         | "Chief Sir Obi"
}

data Celebrating { occasion: Occasion, celebrant: Celebrant }

fn Celebrating.introduction(self) -> Introduction {
  Introduction { occasion: @occasion, celebrant: @celebrant.written }
}

type Words = Int where 3 <= it <= 16
type Seconds = Int where 12 <= it <= 35
type Whose = own | canceled | relatives

// An order has no booking yet and nothing approved, so the advice that follows may differ.
fn reason_in(refusal: Str) -> Text { refusal.cut_text("too few.").0 }

// Ada's edits wait, so what she last saved isn't what's approved, and may be over her booking. The
// segments' speeds differ too.
test "a host's move is refused just as the same order is, and then changes nothing" (
  edited: Celebrating,
  words: Words,
  length: Seconds,
  rival: Celebrating,
  whose: Whose,
) {
  set_time_limit(5m)
  play(() => {
    Family { producer, ada, bola, segment, id, .. } = family(words: 16)
    approve_waiting(producer, id)
    request = Request { ..request_from("ada", edited.introduction()), line: line_of("ada", words) }
    reword_introduction(ada, id, request.introduction)
    reword(ada, id, request.line)

    to = list_segment(producer, slot_on(3, speed: 60))
    rivals = place_order(if whose is :relatives { bola } else { ada }, to, rival.introduction())
    match whose {
      :own => {}
      :canceled => ada.send(Server.rebooking.cancel(rivals, Seen.of(to)))
      :relatives => _ = ada.send(Server.lines.add(code_of(bola, rivals), request.line))
    }

    _ = producer.send(
      Server.schedule.change(
        to,
        Edit.of(slot_on(3, speed: 60), slot_on(3, length: length, speed: 60)),
      )
    )

    // An order has to book at least the words that it has.
    ordered: BookedWords? = if request.introduction.words() + words < 16 { 16 } else { none }
    before = producer.send(Server.desk.open(segment))
    move_as(ada, id, segment, to) catch refusal {
      expect send_order(ada, to, request, ordered) fails e
        and reason_in(e.message) == reason_in(refusal.message)
      expect producer.send(Server.desk.open(segment)) == before
      return
    }

    ada.send(Server.rebooking.cancel(id, Seen.of(to)))
    _ = send_order(ada, to, request, ordered)
  })
}

type Booked = Int where 9 <= it <= 20
type LineWords = Int where 3 <= it <= 12
type Room = Int where 8 <= it <= 20
type Attempt = order | hosts_move | producers_move

// Ada's introduction has 5 words, and Bola's line 6. Her shortest line would make 8 words of her
// own, so there's always a way to fit.
test "a refusal for lack of room asks for just what's needed, and doing that is enough" (
  attempt: Attempt,
  booked: Booked,
  line_words: LineWords,
  approved_pieces: [Bool; 3],
  room: Room,
) {
  set_time_limit(5m)
  play(() => {
    ordered = family(words: booked)
    Family { producer, ada, id, .. } = ordered
    to = list_segment(producer, slot_on(3, length: room, speed: 60))
    var line = line_of("ada", line_words), words: BookedWords = booked
    for position, is_approved in approved_pieces {
      if is_approved {
        approve_piece(producer, id, position) catch e { expect e.kind is :invalid }
      }
    }

    reword(ada, id, line)
    approved = ada.send(Server.greetings.one(id)).celebration.reading?.words else 0
    if attempt is :order { words = max(booked, 5 + line_words) }

    // A booking can't go below its approved words, and only a producer's move ignores the rest.
    wording = match attempt {
      :order => 5 + line_words
      :hosts_move => max(5 + line_words, approved)
      :producers_move => approved
    }

    refusal = attempt.refusal(ordered, to, line, words) else {
      expect max(words, wording) <= room
      return
    }

    expect refusal.contains("shorten") == (wording > room)
    expect refusal.contains("book fewer words") == (words > room)
    if refusal.contains("shorten") {
      line = line_of("ada", 3)
      reword(ada, id, line)
      producer.send(Server.approvals.send_back(seen_now(producer, id), 0, "Shorter.", true))
    }

    if refusal.contains("book fewer words") {
      words = room
      if attempt is not :order { book(ada, id, words) }
    }

    expect attempt.refusal(ordered, to, line, words) is none
  })
}

// In lower case, or none if it's accepted.
fn Attempt.refusal(self, ordered: Family, to: Str, line: Line, words: BookedWords) -> Text? {
  Family { producer, ada, segment, id, .. } = ordered
  {
    match self {
      :order => _ = send_order(ada, to, Request { ..request_from("ada"), line }, words)
      :hosts_move => move_as(ada, id, segment, to)
      :producers_move => move_as(producer, id, segment, to)
    }
  } catch e {
    return e.message.lower_ascii()
  }

  none
}
