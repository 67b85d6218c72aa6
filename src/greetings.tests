import calls { Edit }
import test_tabs { css }
import server/scenarios
import ../share/wording { for_mama, for_the_couple }
import ./account { joined, signed_in }
import ./helpers {
  Family, approve_waiting, family, list_segment, place_order, send_piece_back, whole_script,
}
import ./main { play }
import ./orders { Particulars }

with scenarios, test_tabs

test "a listener's list has their own greetings, newest first" {
  play(() => {
    (ada, segment) = (joined("ada"), list_segment(signed_in("admin")))
    expect ada.open_tab("/greetings").has_text(css(".empty"), "will be here")
    _ = place_order(ada, segment)
    _ = place_order(joined("bola"), segment, Introduction { celebrant: "Chief Obi" })
    _ = place_order(ada, segment, for_the_couple())
    expect ada.open_tab("/greetings").texts(css(".cards a")) == ["Femi and Zainab", "Mama Ngozi"]
  })
}

test "a host's edit of the introduction waits for approval, and answers a note" {
  play(() => {
    Family { producer, ada, id, .. } = family(words: 17)
    approve_waiting(producer, id)
    for town in ["Enugo", "Enugu"] {
      tab = ada.open_tab("/greetings/{id}")
      tab.click("Edit the introduction")
      tab.type("Town (optional)", town)
      tab.click("Send for approval")
      expect tab.texts(css("#introduction .badge")) == ["Edit waiting for approval"]
      expect tab.texts(css("#script .script p")) == whole_script
      if town == "Enugo" { send_piece_back(producer, id, 0, "Check the spelling.") }
    }

    approve_waiting(producer, id)
    opening = ada.open_tab("/greetings/{id}").texts(css("#script .opening"))
    expect opening == ["Happy birthday to Mama Ngozi in Enugu!"]
  })
}

test "neither a relative nor a producer can edit the introduction" {
  play(() => {
    Family { producer, bola, id, .. } = family()
    was = Particulars { introduction: for_mama(), phone: "0803 555 0142" }
    change = Edit.of(was, Particulars { ..was, introduction: for_the_couple() })
    for other in [producer, bola] {
      expect not other.open_tab("/greetings/{id}").is_visible("Edit the introduction")
      expect other.send(Server.orders.change(id, change)) fails e
        and e.message == "Only the host can change that."
    }
  })
}

test "a card says whose order it is, and whether the reader has something to change" {
  play(() => {
    Family { producer, ada, bola, id, .. } = family()
    approve_waiting(producer, id)
    send_piece_back(producer, id, 2, "Shorter, please.")
    (when, details) = ("Tuesday 2 March 2027, 6:45 am", css(".cards p, .cards .badge"))
    expect ada.open_tab("/greetings").texts(details)
      == [when, "Birthday · you ordered it", "Ready for air"]
    expect bola.open_tab("/greetings").texts(details)
      == [when, "Birthday · you added a line", "Ready for air", "Needs a change"]
  })
}
