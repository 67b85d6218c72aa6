import calls { Edit, Seen }
import extra/data_table { Query }
import server/access_test { Customer }
import server/scenarios { TestClient, anonymous, checkpoint }
import server/two_worlds
import ../share/wording { Introduction, for_mama, for_the_couple, line_of }
import ./account { joined, mailed_code, signed_in }
import ./approvals
import ./desk
import ./greetings
import ./helpers {
  Family, approve_waiting, book, code_of, family, list_segment, move_as, newest_of, place_order,
  request_from, seen_now, slot_on,
}
import ./lines
import ./main { play }
import ./on_air
import ./orders { Particulars }
import ./payments
import ./people { invited }
import ./rebooking
import ./reset
import ./schedule

// This fails if a user can see or change what's another's, or use what's only for staff. It finds
// each export by itself. What the app is meant to share is listed here.
test "each route keeps users apart" with scenarios {
  set_time_limit(5m)
  access_test.run(play, set_up_users, [
    :shared("/_calls/account/join"),
    :shared("/_calls/reset/*"),
    :shared("/_calls/schedule/coming /_calls/schedule/one /_calls/payments/how_to_pay"),
    :shared_input("/_calls/orders/place", "segment_id"),
    :shared_input("/_calls/rebooking/move", "to"),
    // It works for whoever has it.
    :shared_input("/_calls/lines/invitation /_calls/lines/add", "code"),
    // These are free text, and two people may type the same.
    :shared_input("/_calls/lines/add", "names"),
    :shared_input("/_calls/lines/add", "message"),
  ])
}

// two_worlds can't make up arguments for these, so an outsider sends them in the scene. It compares
// each reply with the other world's.
fn try_other_writes(outsider: TestClient, new_name: Str = "zainab") {
  since = checkpoint()
  signed_in("admin").send(Server.people.invite(new_name, "{new_name}@example.com", :listener))
  outsider.send(Server.reset.set_password(mailed_code(new_name, since), "a-password"))
  expect outsider.send(Server.payments.set_how_to_pay(Edit.of("", "Pay me."))) fails e
    and e.kind is :forbidden | :signed_out
}

// The test above lets a `:shared` route send anything. This one plays a scene twice, changing only
// a secret, and fails if any route then sends an outsider something different.
test "only producers can tell what a listener's email address is" with scenarios {
  set_time_limit(5m)
  two_worlds.run(play, worlds => {
    (admin, (bo, _)) = (signed_in("admin"), invited("bo"))
    _ = worlds.secretly_either(
      owner: admin,
      outsiders: [bo, anonymous()],
      () => admin.post_call(Server.people.invite("Ann", "ann@example.com", :listener)),
      () => admin.post_call(Server.people.invite("Ann", "amy@example.com", :listener)),
    )

    for i, outsider in [bo, anonymous()] {
      try_other_writes(outsider, "zainab{i}")
      _ = outsider.post_call(Server.lines.add("AAAAA-AAAAA", line_of("ann", 4)))
      _ = outsider.post_call(Server.lines.remove("none", Seen.of(line_of("ann", 4))))
      _ = outsider.post_call(
        Server.orders.change("none", Edit.of(adas_particulars(), adas_particulars()))
      )
    }
  })
}

fn adas_particulars() -> Particulars {
  Particulars { introduction: for_mama(), phone: "0803 555 0142" }
}

test "a relative can't tell the host's phone number" with scenarios {
  set_time_limit(5m)
  two_worlds.run(play, worlds => {
    Family { ada, bola, id, .. } = family()
    was = adas_particulars()
    _ = worlds.secretly(owner: ada, outsiders: [bola], () => {
      ada.post_call(Server.orders.change(id, Edit.of(was, Particulars {
        ..was,
        phone: "0701 222 3333",
      })))
    })

    expect bola.send(Server.orders.change(id, Edit.of(was, was))) fails e and e.kind is :forbidden
    try_other_writes(bola)
  })
}

test "the host can't tell what a relative has written until it's approved" with scenarios {
  set_time_limit(5m)
  two_worlds.run(play, worlds => {
    Family { producer, ada, bola, segment, id, code } = family()
    later = list_segment(producer, slot_on(3))
    approve_waiting(producer, id)
    _ = worlds.secretly(owner: bola, outsiders: [ada], () => {
      bola.post_call(Server.lines.change(id, Edit.of(line_of("bola", 6), line_of("Bola", 9))))
    })

    // She guesses at his words, and then moves the greeting, which takes them out of the script.
    guess = line_of("Bola", 9)
    expect ada.send(Server.lines.add(code, guess)) fails e and e.kind is :invalid
    expect ada.send(Server.lines.change(id, Edit.of(guess, guess))) fails e
      and e.code == "changed_elsewhere"
    try_other_writes(ada)
    book(ada, id, 16)
    move_as(ada, id, segment, later)
    ada.send(Server.rebooking.cancel(place_order(ada, later, for_the_couple()), Seen.of(later)))
  })
}

// The seconds that are free are public, so the two greetings are the same length. Outsiders try
// whatever the owner has been sent, so the owner is the producer, who is never sent the code.
test "someone without the code can't tell who a greeting is for" with scenarios {
  set_time_limit(5m)
  two_worlds.run(play, worlds => {
    (producer, ada, ngozi) = (signed_in("admin"), joined("ada"), joined("ngozi"))
    segment = list_segment(producer)
    for_papa = Introduction { celebrant: "Papa Emeka" }
    _ = worlds.secretly_either(
      owner: producer,
      outsiders: [ngozi, anonymous()],
      () => ada.post_call(Server.orders.place(segment, request_from("ada", for_mama()), 9)),
      () => ada.post_call(Server.orders.place(segment, request_from("ada", for_papa), 9)),
    )
    approve_waiting(producer, newest_of(ada))
    _ = place_order(ngozi, segment, for_mama())
    for i, outsider in [ngozi, anonymous()] { try_other_writes(outsider, "zainab{i}") }
  })
}

// two_worlds hands outsiders whatever the owner is sent, and a code works for whoever has it. So
// this looks for the code in the replies instead.
test "a producer is never sent a greeting's code" with scenarios {
  play(() => {
    Family { producer, segment, id, code, .. } = family()
    approve_waiting(producer, id)
    replies = [
      producer.post_call(Server.greetings.one(id)),
      producer.post_call(Server.desk.open(segment)),
      producer.post_call(Server.payments.orders(Query {})),
    ]

    for reply in replies {
      expect reply.contains("Mama Ngozi") and not reply.contains(code)
    }
  })
}

test "a relative can't tell whether the host has paid, or what the producer told them"
    with scenarios {
  set_time_limit(5m)
  is_payment = each(true, false)
  two_worlds.run(play, worlds => {
    Family { producer, bola, segment, id, .. } = family()
    seen = seen_now(producer, id)
    _ = worlds.secretly(owner: producer, outsiders: [bola], () => if is_payment {
      producer.post_call(Server.payments.set_paid(id, true, 1500))
    } else {
      producer.post_call(Server.approvals.send_back(seen, 0, "Which town?"))
    })

    try_other_writes(bola)
    expect bola.send(Server.on_air.reorder(segment, id, none)) fails e and e.kind is :forbidden
  })
}

// The seconds that are free are public, so the two messages are the same length.
test "a listener can't tell what a sponsor's message says" with scenarios {
  set_time_limit(5m)
  two_worlds.run(play, worlds => {
    Family { producer, ada, bola, segment, id, .. } = family()
    later = list_segment(producer, slot_on(3))
    approve_waiting(producer, id)
    _ = worlds.secretly_either(
      owner: producer,
      outsiders: [ada, bola],
      () => producer.post_call(
        Server.schedule.set_sponsor_message(segment, Edit.of("", "Drink Zobo"))
      ),
      () => producer.post_call(
        Server.schedule.set_sponsor_message(segment, Edit.of("", "Try Unity"))
      ),
    )

    for i, outsider in [ada, bola] {
      try_other_writes(outsider, "zainab{i}")
      expect outsider.send(Server.on_air.reorder(segment, id, none)) fails e
        and e.kind is :forbidden
    }

    expect move_as(bola, id, segment, later) fails e and e.kind is :forbidden
    move_as(ada, id, segment, later)
    move_as(ada, id, later, segment)
  })
}

const only_for_producers = """
  /_calls/people/* /_calls/studio/* /_calls/desk/* /_calls/approvals/* /_calls/joins/*
  /_calls/on_air/* /_calls/payments/* /_calls/schedule/*
  except /_calls/payments/how_to_pay /_calls/schedule/coming /_calls/schedule/one
  """

// List what a lower role may use after `except`, so that a route that's added later is refused too.
const only_for_admins = """
  /_calls/people/* except /_calls/people/list /_calls/people/invite /_calls/people/withdraw
  /_calls/people/set_disabled
  """

// The test lists mornings of its own between the two users, and those may fill the rest of March.
fn list_suggested(producer: TestClient) -> Text {
  list_segment(producer, producer.send(Server.schedule.suggestion()).slot)
}

// This is called for each of two users, on one server. If the test can't make an export work, it
// prints a line to add here, and a release waits for that.
fn set_up_users(name: Str) -> Customer {
  (user, signed_out, admin) = (joined(name), joined("old-{name}"), signed_in("admin"))
  expect signed_out.post("/_calls/sign_out", "").status() == 204
  ((clerk, _), (leaver, leaver_id)) =
    (invited("clerk-{name}", :producer), invited("left-{name}", :producer))
  (relative, segment) = (joined("kin-{name}"), list_suggested(clerk))
  (first, second) = (place_order(user, segment), place_order(user, segment, for_the_couple()))
  was = Particulars { introduction: for_the_couple(), phone: "0803 555 0142" }
  _ = user.send(Server.orders.change(second, Edit.of(was, Particulars {
    ..was,
    phone: "0701 222 3333",
  })))

  line = line_of("kin-{name}", 4)
  _ = relative.send(Server.lines.add(code_of(user, first), line))
  _ = relative.send(Server.lines.add(code_of(user, second), line))
  relative.send(Server.lines.remove(second, Seen.of(line)))
  move_as(user, second, segment, list_suggested(clerk))
  Customer {
    people: [user, relative],
    staff: [copy admin, copy clerk],  // They may see every user's data.
    staff_only: [only_for_producers],
    refused: [(signed_out, "/_calls/account/my_name"), (clerk, only_for_admins)],
    leavers: [(leaver, admin.new_call(Server.people.set_disabled(leaver_id, true)))],
  }
}
