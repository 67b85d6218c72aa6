import calls { Edit }
import server/scenarios
import ../share/wording { for_the_couple, line_of }
import ./account { joined }
import ./greetings
import ./helpers {
  Family, approve_piece, approve_waiting, entry_for, family, list_segment, move_as, place_order,
  reword, script_of, seconds_free, seconds_left, seen_now, send_piece_back, slot_on, whole_script,
}
import ./lines
import ./main { play }
import ./schedule

with scenarios

test "wording enters the script a piece at a time, beginning with the introduction" {
  play(() => {
    Family { producer, bola, segment, id, .. } = family()
    expect approve_piece(producer, id, 2) fails e and e.message == "Approve the introduction first."
    expect producer.send(Server.approvals.approve(seen_now(producer, id), 3)) fails e
      and e.message == "That isn't part of this greeting."
    for position, left in [57, 55, 52] {
      approve_piece(producer, id, position)
      expect script_of(bola, id) == whole_script[..position + 1]
      expect seconds_left(producer, segment) == left
    }
  })
}

test "an edit isn't in the script until it's approved again" {
  play(() => {
    Family { producer, bola, segment, id, .. } = family()
    approve_waiting(producer, id)
    reword(bola, id, line_of("Bola", 3))
    expect script_of(bola, id) == whole_script and seconds_left(producer, segment) == 52
    expect bola.send(Server.greetings.one(id)).line?.review is some(:edit_waiting)
    approve_waiting(producer, id)
    expect script_of(bola, id)[2..] == ["From Bola: joy"] and seconds_left(producer, segment) == 54
  })
}

test "words that have changed since the producer saw them aren't approved" {
  play(() => {
    Family { producer, bola, id, .. } = family()
    seen = seen_now(producer, id)
    reword(bola, id, Line { names: "bola", message: "Vote for me" })
    expect producer.send(Server.approvals.approve_all(seen)) fails e
      and e.code == "changed_elsewhere"
    expect script_of(bola, id).is_empty()
  })
}

test "a submission with made-up words, or a line that has been removed, isn't approved" {
  play(() => {
    Family { producer, ada, bola, id, .. } = family()
    approve_piece(producer, id, 0)
    var submission = copy entry_for(producer, id).submission
    if each(true, false) {
      submission.pieces[2].wording = :line("bola", line_of("Vote Bola", 3))
    } else {
      bola.send(Server.lines.remove(id, Seen.of(line_of("bola", 6))))
    }

    expect producer.send(Server.approvals.approve(Seen.of(submission), 2)) fails e
      and e.code == "changed_elsewhere"
    expect script_of(ada, id) == whole_script[..1]
  })
}

test "wording that doesn't fit its booking is refused whole, and so is a longer edit" {
  play(() => {
    Family { producer, ada, bola, segment, id, .. } = family(length: 19, words: 26)
    couple = place_order(ada, segment, for_the_couple())
    reword(ada, couple, line_of("ada", 5))
    approve_waiting(producer, id)
    expect approve_waiting(producer, couple) fails e
      and e.message == "That would be 1 word over the booking."
    expect script_of(ada, couple).is_empty()

    reword(bola, id, line_of("bola", 18))
    expect approve_waiting(producer, id) fails e and e.kind is :invalid
    expect script_of(ada, id) == whole_script
    reword(bola, id, line_of("bola", 17))
    approve_waiting(producer, id)
    expect seconds_left(producer, segment) == 6 and seconds_free(producer, segment) == 0
  })
}

test "a segment can't be shortened or slowed below its scripts" {
  play(() => {
    Family { producer, segment, id, .. } = family(length: 10)
    approve_waiting(producer, id)
    was = slot_on(length: 10)
    for tighter in [slot_on(length: 7), slot_on(length: 10, speed: 89)] {
      expect producer.send(Server.schedule.change(segment, Edit.of(was, tighter))) fails e
        and e.message == "The holds would run 1 second over the segment."
    }

    _ = producer.send(Server.schedule.change(segment, Edit.of(was, slot_on(length: 10, speed: 90))))
    expect seconds_left(producer, segment) == 0
  })
}

test "sending back takes out approved wording, but leaves what an edit would have replaced" {
  play(() => {
    Family { producer, ada, bola, id, .. } = family()
    approve_waiting(producer, id)
    reword(bola, id, line_of("bola", 9))
    send_piece_back(producer, id, 2, "Too long.")
    expect script_of(ada, id) == whole_script
    expect bola.send(Server.greetings.one(id)).line?.review == some(:sent_back("Too long."))
    expect bola.send(Server.greetings.mine())[0].is_sent_back
    expect not ada.send(Server.greetings.mine())[0].is_sent_back

    send_piece_back(producer, id, 1, "Add a surname.")
    expect script_of(ada, id) == [whole_script[0], whole_script[2]]
    reword(ada, id, line_of("ada", 4))
    expect ada.send(Server.greetings.one(id)).line?.review is some(:waiting)
    send_piece_back(producer, id, 0, "Which town?")
    expect script_of(ada, id).is_empty()
  })
}

test "lines don't wait on a sent-back introduction, whose note goes if it's approved after all" {
  play(() => {
    Family { producer, ada, segment, id, .. } = family()
    send_piece_back(producer, id, 0, "Which town?")
    expect entry_for(producer, id).all_waiting is none
    approve_piece(producer, id, 0)
    expect entry_for(producer, id).all_waiting?.pieces == 2

    move_as(ada, id, segment, list_segment(producer, slot_on(3)))
    expect ada.send(Server.greetings.one(id)).order?.review is some(:waiting)
  })
}

test "a removed line leaves the script at once" {
  play(() => {
    Family { producer, ada, bola, segment, id, .. } = family()
    approve_waiting(producer, id)
    bola.send(Server.lines.remove(id, Seen.of(line_of("bola", 6))))
    expect script_of(ada, id) == whole_script[..2] and seconds_left(producer, segment) == 55
  })
}

test "a listener can't approve or send back, even their own wording" {
  play(() => {
    Family { producer, ada, id, .. } = family()
    seen = seen_now(producer, id)
    expect ada.send(Server.approvals.approve(seen, 0)) fails e and e.kind is :forbidden
    expect joined("mallam").send(Server.approvals.send_back(seen, 0, "No.")) fails e
      and e.kind is :forbidden
  })
}
