// Canceling a greeting. left_behind.tests has what becomes of an introduction that it shared.
import test_tabs { css }
import server/scenarios
import ../share/wording { line_of }
import ./account { joined }
import ./approvals
import ./helpers { Family, approve_waiting, family, move_as, reword, seconds_left, seen_now }
import ./lines
import ./main { play }

with scenarios, test_tabs

test "a host cancels, which frees the seconds and closes the greeting" {
  play(() => {
    Family { producer, ada, bola, segment, id, code } = family()
    approve_waiting(producer, id)
    (seen, tab) = (seen_now(producer, id), ada.open_tab("/greetings/{id}"))
    tab.click("More for Mama Ngozi")
    tab.click("Cancel this greeting…")
    tab.click("Cancel the greeting")
    canceled = "This greeting has been canceled."
    expect tab.is_visible(canceled) and not tab.is_visible("More for Mama Ngozi")
    expect tab.texts(css("#own-line .badge")) == ["Not used"]
    expect seconds_left(producer, segment) == 60
    expect bola.open_tab("/greetings").texts(css(".cards .badge")) == ["Canceled"]

    expect reword(bola, id, line_of("bola", 3)) fails e and e.message == canceled
    expect joined("chidi").send(Server.lines.add(code, line_of("chidi", 3))) fails e
      and e.message == canceled
    expect producer.send(Server.approvals.approve(seen, 0)) fails e and e.message == canceled
    expect move_as(ada, id, segment, segment) fails e and e.message == canceled
  })
}
