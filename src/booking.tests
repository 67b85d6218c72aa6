// Random runs of the real server, in which three hosts edit their greetings while the producer
// approves, joins and parts them. Unlike script.tests, these follow the wording and not its length.
import calls { Seen }
import server/scenarios { TestClient }
import ../share/wording { Names, Occasion, line_of }
import ./account { joined, signed_in }
import ./approvals { approve_waiting, entry_for, script_of, seen_now, send_piece_back }
import ./greetings
import ./joins { Target }
import ./lines { reword }
import ./main { play }
import ./orders { place_order, reword_introduction }
import ./schedule { list_segment }

type Which = Int where 0 <= it <= 2

type Step =
  | edit_introduction(Which, Occasion)
  | edit_line(Which)
  | approve(Which)
  | send_back_introduction(Which)
  | join(Which, Which)
  | separate(Which)

data Show { producer: TestClient, hosts: List<TestClient>, ids: List<Text> }

// Chidi's greeting begins in Ada's script, and Dayo's in one of its own.
fn open_show() -> Show {
  producer = signed_in("admin")
  segment = list_segment(producer)
  hosts = ["ada", "chidi", "dayo"].map(name => joined(name))
  ids = hosts.map(host => place_order(host, segment))
  for id in ids { approve_waiting(producer, id) }
  show = Show { producer, hosts, ids }
  show.run(:join(1, 0), "")
  show
}

// `name` is one that no wording has had.
fn Show.run(self, step: Step, name: Str) {
  match step {
    :edit_introduction(g, occasion) => {
      edited = Introduction { occasion, celebrant: Names.of(name) else panic("not a name") }
      reword_introduction(@hosts[g], @ids[g], edited)
      expect @is_waiting(g, edited.text())
    }
    :edit_line(g) => {
      reword(@hosts[g], @ids[g], line_of(name, 4))
      expect @is_waiting(g, line_of(name, 4).text())
    }
    :approve(g) => @producer.send(Server.approvals.approve_all(seen_now(@producer, @ids[g])))
    :send_back_introduction(g) => send_piece_back(@producer, @ids[g], 0, "Which town?")
    :join(g, into) => {
      reading = @producer.send(Server.greetings.one(@ids[into])).celebration.reading else return
      target = Seen.of(Target { id: @ids[into], introduction: reading.introduction })
      @producer.send(Server.joins.join(seen_now(@producer, @ids[g]), target))
    }
    :separate(g) => @producer.send(Server.joins.separate(seen_now(@producer, @ids[g])))
  }
}

// Whether the desk asks the producer about this wording, which isn't in the script meanwhile.
fn Show.is_waiting(self, which: Which, text: Text) -> Bool {
  entry_for(@producer, @ids[which]).items.any(item => {
    item.text == text and item.piece.review is :waiting | :edit_waiting
  }) and not script_of(@hosts[which], @ids[which]).has(text)
}

test "every edit that's accepted waits for the producer" (steps: [Step; 16]) with scenarios {
  set_time_limit(5m)
  play(() => {
    show = open_show()
    for number, step in steps {
      show.run(step, "Name{number}") catch e { expect e.kind is :invalid }
    }
  })
}
