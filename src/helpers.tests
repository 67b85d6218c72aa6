// What the tests of several subjects share. Users come from `joined` and `signed_in` in
// account.tests, and from `invited` in people.tests. A scene starts on Monday 1 March 2027, just
// after 10 am in Nigeria.
import calls { Edit, Seen }
import test_tabs { BrowserTab, css }
import time
import server/scenarios { TestClient, wait }
import ../share/airtime { BookedWords }
import ../share/money { Bill, Price }
import ../share/slot { Slot }
import ../share/sponsor { SponsorMessage }
import ../share/wording { Introduction, Line, Names, for_mama, line_of }
import ./account { joined, signed_in }
import ./approvals { Note, Submission }
import ./desk { Entry }
import ./greetings { Reading }
import ./joins { Target }
import ./lines
import ./main { play_on }
import ./orders { Particulars, Request }
import ./rebooking
import ./schedule

// ## Segments

// A slot on this day in March, which is tomorrow by default. A word takes half a second at 120
// words a minute, and a whole one at 60.
pub fn slot_on(
  day: Int = 2,
  at: Str = "06:45",
  length: Int = 60,
  speed: Int = 120,
  price: Price = 0,
) -> Slot {
  Slot {
    name: "Sunrise Shout-outs",
    day: time.Date.of(2027, 3, day) else panic("not a day in March"),
    time: time.TimeOfDay.parse(at) else panic("not a time"),
    length,
    speed,
    price,
  }
}

// Returns the segment's id.
pub fn list_segment(
  producer: TestClient,
  slot: Slot = slot_on(),
  sponsor_message: SponsorMessage = "",
) -> Text {
  producer.send(Server.schedule.add(slot, 1, sponsor_message))
}

pub fn seconds_left(producer: TestClient, segment_id: Str) -> Int {
  producer.send(Server.desk.open(segment_id)).seconds_left
}

pub fn seconds_free(producer: TestClient, segment_id: Str) -> Int {
  producer.send(Server.desk.open(segment_id)).listing.seconds_free
}

pub fn message_of(producer: TestClient, segment_id: Str) -> SponsorMessage {
  producer.send(Server.desk.open(segment_id)).sponsor_message
}

pub fn set_message(producer: TestClient, segment_id: Str, message: SponsorMessage) {
  change = Edit.of(message_of(producer, segment_id), message)
  _ = producer.send(Server.schedule.set_sponsor_message(segment_id, change))
}

// ## Orders

pub fn long_life(names: Names) -> Line { Line { names, message: "Long life" } }

// The line is from the client's name. With Mama's introduction, it comes to 9 words and 5 seconds.
pub fn request_from(name: Str, introduction: Introduction = for_mama()) -> Request {
  Request { introduction, line: line_of(name, 4), phone: "0803 555 0142" }
}

// Returns the greeting's id. Without `words`, this books just those that the request needs.
pub fn send_order(
  host: TestClient,
  segment_id: Str,
  request: Request,
  words: BookedWords? = none,
) -> Text {
  needed =
    BookedWords.of(request.introduction.words() + request.line.words()) else panic("too long")
  host.send(Server.orders.place(segment_id, request, words else needed))
}

pub fn place_order(
  host: TestClient,
  segment_id: Str,
  introduction: Introduction = for_mama(),
  words: BookedWords? = none,
) -> Text {
  send_order(
    host,
    segment_id,
    request_from(host.send(Server.account.my_name()), introduction),
    words,
  )
}

// Someone who has just joined, and ordered "Long life" for Mama, which is 9 words.
pub fn new_host(name: Names, segment_id: Str, words: BookedWords = 9) -> (TestClient, Text) {
  host = joined(name.lower_ascii())
  request = Request { ..request_from(name), line: Line { names: name, message: "Long life" } }
  id = send_order(host, segment_id, request, words)
  (host, id)
}

// The order form, filled in but not sent. By default it has the 9 words that `new_host` orders.
pub fn order_form(
  host: TestClient,
  segment_id: Str,
  celebrant: Str = "Mama Ngozi",
  names: Str = "Ada",
  message: Str = "Long life",
) -> BrowserTab {
  tab = host.open_tab("/order/{segment_id}")
  tab.type("Whose birthday is it?", celebrant)
  tab.type("Who is it from?", names)
  tab.type("Your message", message)
  tab.type("Your phone number", "0803 555 0142")
  tab
}

pub fn newest_of(host: TestClient) -> Text { copy host.send(Server.greetings.mine())[0].id }

pub fn code_of(host: TestClient, id: Str) -> Text {
  host.send(Server.greetings.one(id)).order?.code else panic("they aren't the host")
}

pub fn bill_of(host: TestClient, id: Str) -> Bill {
  host.send(Server.greetings.one(id)).order?.bill else panic("they aren't the host")
}

// ## Changing a greeting

pub fn reword_introduction(host: TestClient, id: Str, introduction: Introduction) {
  details = host.send(Server.greetings.one(id))
  phone = details.order?.phone else panic("they aren't the host")
  was = Particulars { introduction: details.celebration.introduction, phone }
  _ = host.send(Server.orders.change(id, Edit.of(was, Particulars { introduction, phone })))
}

pub fn current_line(author: TestClient, id: Str) -> Line {
  author.send(Server.greetings.one(id)).line?.line else panic("they have no line")
}

pub fn reword(author: TestClient, id: Str, line: Line) {
  _ = author.send(Server.lines.change(id, Edit.of(current_line(author, id), line)))
}

pub fn book(user: TestClient, id: Str, words: BookedWords) {
  booked = user.send(Server.greetings.one(id)).celebration.allowance?.booked else words
  _ = user.send(Server.rebooking.change_words(id, Edit.of(booked, words)))
}

pub fn move_as(mover: TestClient, id: Str, from: Text, to: Str) {
  mover.send(Server.rebooking.move(id, Seen.of(from), to))
}

// ## The producer's desk

// A greeting as the producer's desk has it now.
pub fn entry_for(producer: TestClient, id: Str) -> Entry {
  listing = producer.send(Server.greetings.one(id)).celebration.listing else panic("it's canceled")
  entries = producer.send(Server.desk.open(listing.id)).entries
  copy (entries.first_where(entry => entry.id == id) else panic("it isn't on the desk"))
}

// A canceled greeting isn't on any desk, so all that a stale screen could send is its id.
pub fn seen_now(producer: TestClient, id: Str) -> Seen<Submission> {
  if producer.send(Server.greetings.one(id)).celebration.stage is :canceled {
    return Seen.of(Submission { greeting_id: id, segment_id: none, pieces: [] })
  }

  Seen.of(entry_for(producer, id).submission)
}

// The introduction is at position 0, and the host's line at 1.
pub fn approve_piece(producer: TestClient, id: Str, position: Int) {
  producer.send(Server.approvals.approve(seen_now(producer, id), position))
}

pub fn send_piece_back(producer: TestClient, id: Str, position: Int, note: Note) {
  producer.send(Server.approvals.send_back(seen_now(producer, id), position, note))
}

pub fn approve_waiting(producer: TestClient, id: Str) {
  expect entry_for(producer, id).all_waiting is not none
  producer.send(Server.approvals.approve_all(seen_now(producer, id)))
}

pub fn join_to_mama(producer: TestClient, id: Str, mamas_id: Str) {
  target = Seen.of(Target { id: mamas_id, introduction: for_mama() })
  producer.send(Server.joins.join(seen_now(producer, id), target))
}

pub fn reading_now(producer: TestClient, id: Str) -> Seen<Reading> {
  Seen.of(
    producer.send(Server.greetings.one(id)).celebration.reading else panic("it has no script")
  )
}

// ## What a family sees

// The script's sentences, as someone in the family sees them.
pub fn script_of(reader: TestClient, id: Str) -> List<Text> {
  reading = reader.send(Server.greetings.one(id)).celebration.reading else return []
  [reading.introduction.text()] + reading.lines.map(line => line.text())
}

// The badge at the top of a greeting's page.
pub fn stage_shown(reader: TestClient, id: Str) -> Text {
  tab = reader.open_tab("/greetings/{id}")
  shown = tab.texts(css(".celebration .badge")).join(" ")
  tab.close()
  shown
}

// The words booked and to spare, as this page shows them.
pub fn allowances(reader: TestClient, address: Str) -> List<Text> {
  tab = reader.open_tab(address)
  shown = tab.texts(css(".allowance"))
  tab.close()
  shown
}

// ## Scenes to start from

// Ada has ordered Mama's greeting for tomorrow, with a line of 4 words. Bola has added one of 6.
// With the introduction that's 15, and nothing is approved yet.
pub data Family {
  producer: TestClient,
  ada: TestClient,
  bola: TestClient,
  segment: Text,
  id: Text,
  code: Text,
}

pub fn family(length: Int = 60, words: BookedWords = 15) -> Family {
  (producer, ada, bola) = (signed_in("admin"), joined("ada"), joined("bola"))
  segment = list_segment(producer, slot_on(length: length))
  id = place_order(ada, segment, words: words)
  code = code_of(ada, id)
  _ = bola.send(Server.lines.add(code, line_of("bola", 6)))
  Family { producer, ada, bola, segment, id, code }
}

pub const whole_script: List<Text> = [
  "Happy birthday to Mama Ngozi!",
  "From ada: joy joy",
  "From bola: joy joy joy joy",
]

// Ada's order is approved. Bola's is joined to it, with his line waiting.
pub data JoinedOrders {
  producer: TestClient,
  segment: Text,
  ada: TestClient,
  adas: Text,
  bola: TestClient,
  bolas: Text,
}

pub fn joined_orders() -> JoinedOrders {
  producer = signed_in("admin")
  segment = list_segment(producer, slot_on(at: "07:00", speed: 60))
  ((ada, adas), (bola, bolas)) = (new_host("Ada", segment), new_host("Bola", segment))
  approve_waiting(producer, adas)
  join_to_mama(producer, bolas, adas)
  JoinedOrders { producer, segment, ada, adas, bola, bolas }
}

// This is a store that the release before bookings saved, in a scene.
// Its orders are all for Mama, with a line of 4 words.
// - Tuesday's segment has 30 seconds, at a word a second. Ada's order is approved and ticked as
//   paid, and Bola's is waiting.
// - Wednesday's is `slot_on(3, length: 16)`. Ada's order and Dayo's are waiting.
const saved_files = embed "earlier_data/"

// `adas` and `bolas` are the orders for Tuesday.
pub data Earlier { producer: TestClient, tuesday: Text, wednesday: Text, adas: Text, bolas: Text }

pub fn play_earlier(scene: fn(Earlier)) {
  paths = saved_files.map(file => "data/{file.0}")
  play_on(List.filled_by(paths.size, i => (paths[i][..], saved_files[i].1)), () => {
    wait(1m)  // so that new rows come after the saved ones
    producer = signed_in("admin")
    segments = producer.send(Server.schedule.coming()).map(it => it.id)
    ids = producer.send(Server.desk.open(segments[0])).entries.map(it => it.id)
    scene(Earlier {
      producer,
      tuesday: segments[0],
      wednesday: segments[1],
      adas: ids[0],
      bolas: ids[1],
    })
  })
}
