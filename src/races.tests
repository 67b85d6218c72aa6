// What happens between people: races, lost replies and crashes.
import calls { Edit }
import tasks
import test_tabs { css }
import server/scenarios { wait }
import ../share/wording { line_of }
import ./account { joined, signed_in }
import ./approvals
import ./greetings
import ./helpers {
  Family, current_line, family, list_segment, order_form, request_from, script_of, seconds_free,
  seconds_left, seen_now, slot_on, whole_script,
}
import ./lines
import ./main { play }
import ./orders
import ./people { invited }
import ./rebooking
import ./schedule

with scenarios

test "five listeners order at once, and just the two that fit get in" {
  play(() => {
    simulate(only: [], () => {
      producer = signed_in("admin")
      segment = list_segment(producer, slot_on(length: 14))
      hosts = ["ada", "bola", "chidi", "dayo", "efe"].map(name => joined(name))
      order = Server.orders.place(segment, request_from("us"), 9)
      replies = tasks.map_index(hosts.size, i => hosts[i].post_call(order))
      expect replies.count(reply => reply.status() == 200) == 2
      expect replies.count(reply => reply.contains("That's 1 too few.")) == 3
      expect seconds_free(producer, segment) == 4
    })
  })
}

test "of an order and a shorter segment that can't both fit, one wins" {
  play(() => {
    simulate(only: [], () => {
      (producer, ada) = (signed_in("admin"), joined("ada"))
      segment = list_segment(producer)
      shortening = Server.schedule.change(segment, Edit.of(slot_on(), slot_on(length: 7)))
      replies = tasks.map_index(2, i => if i == 0 {
        ada.post_call(Server.orders.place(segment, request_from("ada"), 15))
      } else {
        producer.post_call(shortening)
      })

      is_ordered = replies[0].status() == 200
      expect is_ordered != (replies[1].status() == 200)
      expect seconds_free(producer, segment) == if is_ordered { 52 } else { 7 }
    })
  })
}

test "of an order and a sponsor's message that can't both fit, one wins" {
  play(() => {
    simulate(only: [], () => {
      (producer, ada) = (signed_in("admin"), joined("ada"))
      segment = list_segment(producer, slot_on(length: 9))
      thanks = Server.schedule.set_sponsor_message(segment, Edit.of("", "Drink Zobo Fresh"))
      replies = tasks.map_index(2, i => if i == 0 {
        ada.post_call(Server.orders.place(segment, request_from("ada"), 15))
      } else {
        producer.post_call(thanks)
      })

      is_ordered = replies[0].status() == 200
      expect is_ordered != (replies[1].status() == 200)
      expect seconds_free(producer, segment) == if is_ordered { 1 } else { 7 }
    })
  })
}

test "of an approval and a lower booking that can't both stand, one wins" {
  play(() => {
    simulate(only: [], () => {
      Family { producer, ada, segment, id, .. } = family()
      approval = Server.approvals.approve_all(seen_now(producer, id))
      replies = tasks.map_index(2, i => if i == 0 {
        producer.post_call(approval)
      } else {
        ada.post_call(Server.rebooking.change_words(id, Edit.of(15, 14)))
      })

      is_approved = replies[0].status() == 200
      expect is_approved != (replies[1].status() == 200)
      expect seconds_free(producer, segment) == if is_approved { 52 } else { 53 }
    })
  })
}

test "a listener who sends five orders at once has three to pay for" {
  play(() => {
    simulate(only: [], () => {
      (producer, ada) = (signed_in("admin"), joined("ada"))
      _ = producer.send(Server.schedule.add(slot_on(price: 100), 5))
      orders = ada.send(Server.schedule.coming())
        .map(listing => Server.orders.place(listing.id, request_from("ada"), 9))
      replies = tasks.map_index(orders.size, i => ada.post_call(orders[i]))
      expect replies.count(reply => reply.status() == 200) == 3
      expect replies.count(reply => reply.contains("money to pay")) == 2
    })
  })
}

test "two producers list the same mornings at once, and one of them gets them all" {
  play(() => {
    simulate(only: [], () => {
      producers = [signed_in("admin"), invited("kemi", :producer).0]
      replies =
        tasks.map_index(2, i => producers[i].post_call(Server.schedule.add(slot_on(2 + i), 3)))
      expect replies.count(reply => reply.status() == 200) == 1
      expect replies.count(reply => reply.contains("would overlap")) == 1
      expect producers[0].send(Server.schedule.coming()).size == 3
    })
  })
}

test "an edit that races an approval never gets into the script by it" {
  play(() => {
    simulate(only: [], () => {
      Family { producer, bola, id, .. } = family()
      approval = Server.approvals.approve_all(seen_now(producer, id))
      change = Server.lines.change(id, Edit.of(line_of("bola", 6), line_of("Vote Bola", 3)))
      replies = tasks.map_index(2, i => if i == 0 {
        producer.post_call(approval)
      } else {
        bola.post_call(change)
      })

      expect replies[1].status() == 200
      expect script_of(bola, id) == if replies[0].status() == 200 { whole_script } else { [] }
    })
  })
}

test "an approval is saved whole and once, even if the server crashes or its disk fails" {
  play(() => {
    Family { producer, bola, segment, id, .. } = family()
    approval = Server.approvals.approve_all(seen_now(producer, id))
    same_call = producer.with_header("idempotency-key", "first-approval")
    _ = simulate(() => same_call.post_call(approval))
    same_call.send(approval)
    expect script_of(bola, id) == whole_script and seconds_left(producer, segment) == 52
  })
}

test "an order is placed once, whatever the network does" with test_tabs {
  play(() => {
    ada = joined("ada")
    segment = list_segment(signed_in("admin"))
    tab = order_form(ada, segment, message: "Long life!")
    tab.set_network(each(:lost_request(1), :lost_reply(1), :repeat(5s)))
    tab.click("Order this greeting")
    wait(45s)
    expect ada.send(Server.greetings.mine()).size == 1
    expect tab.texts(css("h1")) == ["Mama Ngozi"]
  })
}

test "a line that's edited on two devices isn't overwritten unasked" with test_tabs {
  play(() => {
    Family { bola, id, .. } = family()
    (laptop, phone) =
      (bola.open_tab("/greetings/{id}"), bola.open_tab("/greetings/{id}", browser: "phone"))
    for (tab, message) in [(laptop, "From the laptop"), (phone, "From the phone")] {
      tab.click("Edit your line")
      tab.type("Your message", message)
    }

    laptop.click("Send for approval")
    phone.click("Send for approval")
    expect phone.has_text(css("body"), "while you were editing")
    expect current_line(bola, id).message == "From the laptop"
  })
}
