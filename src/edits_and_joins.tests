// Random runs of the real server, in which three hosts edit their greetings while the producer
// approves, joins and parts them. Unlike model.tests, these follow the wording and not its length.
import calls { Seen }
import test_tabs { css }
import server/scenarios { TestClient, wait }
import ../share/wording { Introduction, Names, Occasion, line_of }
import ./account { joined, signed_in }
import ./approvals
import ./greetings
import ./helpers {
  approve_waiting, code_of, entry_for, list_segment, place_order, reword, reword_introduction,
  script_of, seen_now,
}
import ./joins { Target }
import ./main { play }

type Which = Int where 0 <= it <= 2

type Step =
  | edit_introduction(Which, Occasion)
  | edit_line(Which)
  | approve(Which)
  | send_back_introduction(Which, drops_earlier: Bool)
  | join(Which, Which)
  | separate(Which)

const host_names = ["ada", "chidi", "dayo"]

data Show { producer: TestClient, segment: Text, hosts: List<TestClient>, ids: List<Text> }

// Chidi's greeting begins in Ada's script, and Dayo's in one of its own.
fn open_show() -> Show {
  producer = signed_in("admin")
  segment = list_segment(producer)
  hosts = host_names.map(name => joined(name))
  ids = hosts.map(host => place_order(host, segment))
  for id in ids { approve_waiting(producer, id) }
  show = Show { producer, segment, hosts, ids }
  show.run(:join(1, 0), "")
  show
}

// `name` is one that no wording has had.
fn Show.run(self, step: Step, name: Str) {
  match step {
    :edit_introduction(g, occasion) => {
      edited = Introduction { occasion, celebrant: Names.of(name) else panic("not a name") }
      reword_introduction(@hosts[g], @ids[g], edited)
      expect @is_waiting(g, edited.text())
    }
    :edit_line(g) => {
      reword(@hosts[g], @ids[g], line_of(name, 4))
      expect @is_waiting(g, line_of(name, 4).text())
    }
    :approve(g) => @producer.send(Server.approvals.approve_all(seen_now(@producer, @ids[g])))
    :send_back_introduction(g, drops_earlier) => @producer.send(
      Server.approvals.send_back(seen_now(@producer, @ids[g]), 0, "Which town?", drops_earlier)
    )
    :join(g, into) => {
      reading = @producer.send(Server.greetings.one(@ids[into])).celebration.reading else return
      target = Seen.of(Target { id: @ids[into], introduction: reading.introduction })
      @producer.send(Server.joins.join(seen_now(@producer, @ids[g]), target))
    }
    :separate(g) => @producer.send(Server.joins.separate(seen_now(@producer, @ids[g])))
  }
}

// Whether the desk asks the producer about this wording, which isn't in the script meanwhile.
fn Show.is_waiting(self, which: Which, text: Text) -> Bool {
  entry_for(@producer, @ids[which]).items.any(item => {
    item.text == text and item.piece.review is :waiting | :edit_waiting
  }) and not script_of(@hosts[which], @ids[which]).has(text)
}

test "every edit that's accepted waits for the producer" (steps: [Step; 16]) with scenarios {
  set_time_limit(5m)
  play(() => {
    show = open_show()
    for number, step in steps {
      show.run(step, "Name{number}") catch e { expect e.kind is :invalid }
    }
  })
}

// The introduction that each greeting is read under.
fn Show.openings(self) -> List<Text?> { @ids.map(id => script_of(@producer, id).first()) }

test "a decision changes another order's introduction only if its card names that order" (
  steps: [Step; 8],
) with scenarios, test_tabs {
  set_time_limit(5m)
  play(() => {
    show = open_show()
    desk = show.producer.open_tab("/studio/{show.segment}?tray=every")
    for number, step in steps {
      wait(2s)
      (cards, before) = (desk.texts(css(".entry")), show.openings())
      show.run(step, "Name{number}") catch e { expect e.kind is :invalid }
      if step is :approve(g) | :send_back_introduction(g, _) {
        for other, opening in show.openings() {
          expect opening == before[other] or cards[g].contains(host_names[other])
        }
      }
    }
  })
}

test "the form for a new line quotes the script's introduction, or else the host's" (
  steps: [Step; 4],
) with scenarios, test_tabs {
  set_time_limit(5m)
  play(() => {
    (show, relative) = (open_show(), joined("efe"))
    for number, step in steps {
      show.run(step, "Name{number}") catch e { expect e.kind is :invalid }
    }

    for g, opening in show.openings() {
      quoted = opening else entry_for(show.producer, show.ids[g]).introduction.text()
      form = relative.open_tab("/join/{code_of(show.hosts[g], show.ids[g])}")
      expect form.has_text(css("form"), "It follows “{quoted}”")
    }
  })
}
