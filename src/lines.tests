import test_tabs { css, open_tab }
import server/scenarios { wait }
import ../share/wording { line_of }
import ./account { join_by_form, joined }
import ./helpers { Family, code_of, current_line, family, reword }
import ./main { play }
import ./orders

with scenarios

test "a relative follows the host's link, joins, and adds a line" with test_tabs {
  play(() => {
    Family { ada, id, code, .. } = family()
    host = ada.open_tab("/greetings/{id}")
    host.click("Copy link")
    expect (host.copied() else "").ends_with("/join/{code}")

    tab = open_tab("/join/{code}", browser: "phone")
    expect tab.is_visible("Add your voice.") and not tab.screen().contains("Ngozi")
    join_by_form(tab, "chidi")
    tab.type("Who is it from?", "Chidi and Nkem")
    tab.type("Your message", "We love you, Mama!")
    expect tab.texts(css("form .timing")) == ["8 words · adds 4 seconds"]
    tab.click("Send to the producer")
    expect tab.texts(css("#own-line .line")) == ["From Chidi and Nkem: We love you, Mama!"]
    expect tab.texts(css("#family .name")) == ["ada", "bola", "chidi"]
    expect not tab.screen().contains(code) and not tab.screen().contains("0803")
  })
}

test "a code can be typed on the front page, and a wrong one is explained" with test_tabs {
  play(() => {
    Family { bola, code, .. } = family()
    tab = bola.open_tab("/")
    tab.type("Have a code?", "AAAAA-AAAAA")
    tab.click("Add my line")
    expect tab.is_visible("That code doesn't match a greeting. Check it with whoever sent it.")
    tab.type("Have a code?", code.lower_ascii().replace("-", " "))
    tab.click("Add my line")
    expect tab.is_visible("You already have a line in this greeting.")
    expect bola.send(Server.lines.add(code, line_of("bola", 3))) fails e and e.kind is :invalid
  })
}

test "a relative edits their line, and then removes it" with test_tabs {
  play(() => {
    Family { ada, bola, id, .. } = family()
    tab = bola.open_tab("/greetings/{id}")
    tab.click("Edit your line")
    tab.type("Your message", "Many more years!")
    tab.click("Send for approval")
    expect tab.texts(css("#own-line .line")) == ["From bola: Many more years!"]
    expect current_line(ada, id) == line_of("ada", 4)

    tab.click("Remove your line")
    tab.click("Remove it")
    expect tab.address() == "/greetings" and tab.count(css(".cards li")) == 0
    expect bola.send(Server.greetings.one(id)) fails e and e.kind is :not_found
  })
}

test "nobody can edit or remove another's line, and a host can't remove their own" {
  play(() => {
    Family { producer, ada, bola, id, .. } = family()
    bolas = line_of("bola", 6)
    for other in [producer, copy ada, joined("mallam")] {
      expect other.send(Server.lines.change(id, Edit.of(bolas, line_of("bola", 3)))) fails _
      expect other.send(Server.lines.remove(id, Seen.of(bolas))) fails _
    }

    expect current_line(bola, id) == bolas
    expect ada.send(Server.lines.remove(id, Seen.of(line_of("ada", 4)))) fails e
      and e.kind is :forbidden
  })
}

test "only the host changes the code, which stops the old one and keeps the lines" with test_tabs {
  play(() => {
    Family { producer, ada, bola, id, code, .. } = family()
    for other in [producer, copy bola] {
      expect other.send(Server.orders.renew_code(id)) fails e and e.kind is :forbidden
    }

    (tab, chidi) = (ada.open_tab("/greetings/{id}"), joined("chidi"))
    tab.click("Change code")
    tab.click("Change it")
    expect tab.texts(css(".code")) == [code_of(ada, id)]
    expect chidi.send(Server.lines.add(code, line_of("chidi", 3))) fails e and e.kind is :not_found
    expect chidi.send(Server.lines.add(code_of(ada, id), line_of("chidi", 3))) == id
    expect current_line(bola, id) == line_of("bola", 6)
  })
}

test "once the segment starts, a line can be removed but not added or edited" with test_tabs {
  play(() => {
    Family { bola, id, code, .. } = family()
    wait(21h)
    too_late = "The segment has started, so it's too late to change the wording."
    tab = bola.open_tab("/greetings/{id}")
    expect tab.is_visible(too_late) and not tab.is_visible("Edit your line")
    expect reword(bola, id, line_of("bola", 3)) fails e and e.message == too_late
    expect joined("chidi").send(Server.lines.add(code, line_of("chidi", 3))) fails e
      and e.message == too_late
    bola.send(Server.lines.remove(id, Seen.of(line_of("bola", 6))))
  })
}
