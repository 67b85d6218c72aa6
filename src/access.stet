// Who may see and do what. Queries and mutations get their rows from these functions, and don't
// test the user themselves. An export that takes `Staff` is for producers alone.
import calls
import server/backend { Staff, User }
import server/private_rows { Private }
import ../share/airtime { BookedWords, max_listener_words }
import ../share/money { Amount, Bill, Price }
import ../share/slot { Slot }
import ./placement { Placement }
import ./codes
import ./roles { Role }
import ./segment { Segment }
import ./state { Greeting, LineKey, Note, Order, Phone, State, WrittenLine }

pub fn is_producer(user: User) -> Bool { user.role >= Role.producer.rank() }

// A listener may lower a larger booking that a producer has made for them.
pub fn check_may_book(user: User, words: Int, already_booked: Int = 0) {
  if words > max(max_listener_words, already_booked) and not is_producer(user) {
    fail calls.invalid(
      "You can book up to {max_listener_words} words. For more, ask the station.",
      field: "words",
    )
  }
}

// ## Segments

// All that a listener may know of a segment.
pub data Listing { key id: Text, slot: Slot, seconds_free: Int }

pub fn Listing.new(id: Str, segment: Segment) -> Listing {
  Listing { id, slot: segment.slot, seconds_free: segment.seconds_free() }
}

// The segments that haven't started, soonest first.
pub fn coming_segments(db: State, now: Moment) -> List<Listing> {
  db.segments.all_by(it => it.start).after(now).map(row => Listing(row.key(), row.value()))
}

// A segment that can still be ordered in.
pub fn open_listing(db: State, id: Str, now: Moment) -> Listing {
  listing = Listing(id, find_segment(db, id))
  if listing.slot.has_started(now) {
    fail calls.invalid("That segment has started, so it takes no more greetings.")
  }

  listing
}

// A whole segment has every family's script.
pub fn segment(db: State, _: Staff, id: Str) -> Segment { find_segment(db, id) }

fn find_segment(db: State, id: Str) -> Segment {
  db.segments.get(id) else fail calls.not_found("That segment has been deleted.")
}

// ## Greetings

// `remove_line` is about the user's own line, and to `rebook` is to move, cancel or change the
// words.
pub type Action = see | edit_order | remove_line | rebook

// What someone is to one greeting.
type Standing = host | producer | relative | stranger

// The first row that matches wins.
table refusal(standing: Standing, action: Action) -> Str? {
  :host                  | :remove_line         => "Yours is the greeting's own line. Cancel the greeting instead."
  :host                  | _                    => none
  :producer or :relative | :see or :remove_line => none
  :producer              | :rebook              => none
  _                      | :edit_order          => "Only the host can change that."
  _                      | _                    => "Only the host or a producer can do that."
}

fn standing(db: State, user: User, id: Str, greeting: Greeting) -> Standing {
  if greeting.host_id == user.id { return :host }
  if is_producer(user) { return :producer }
  if db.lines.has((id, user.id)) { :relative } else { :stranger }
}

// A stranger gets the same answer whether or not the greeting exists.
pub fn placement(db: State, user: User, id: Str, action: Action) -> Placement {
  spec is_host = db.greetings.row(id)?.host_id == user.id
  spec is_staff = user.role >= Role.producer.rank()
  claim if succeeds {
    is_host or is_staff or db.lines.row((id, user.id)) is not none
  }

  claim if succeeds and action is :rebook { is_host or is_staff }
  claim if succeeds and action is :edit_order { is_host }

  greeting = db.greetings.get(id) else fail no_such_greeting()
  user_standing = standing(db, user, id, greeting)
  if user_standing is :stranger { fail no_such_greeting() }
  if refusal(user_standing, action) is some(reason) { fail calls.forbidden(reason) }
  placement_of(db, id)
}

// Whoever has a greeting's code may see it, and add a line.
pub fn placement_by_code(db: State, code: Str) -> Placement {
  (id, _) = db.orders.find(it => it.code, codes.fingerprint(code))
    else fail calls.not_found("That code doesn't match a greeting. Check it with whoever sent it.")
  placement_of(db, id)
}

fn no_such_greeting() -> calls.CallError {
  calls.not_found("That isn't one of your greetings. To add a line to it, ask for its code.")
}

// The greetings in which the user has a line, as every host does. The newest come first.
pub fn own_placements(db: State, user: User) -> List<Placement> {
  keys_by(db, user.id).reversed().map(((id, _)) => placement_of(db, id))
}

// The greetings in a segment, oldest first.
pub fn placements_in(db: State, staff: Staff, segment_id: Str) -> List<Placement> {
  saved = segment(db, staff, segment_id)
  listing = Listing(segment_id, saved)
  rows = db.greetings.all_with_key(it => it.segment, segment_id).to_list()
  rows.map(((id, greeting)) => Placement(id, greeting, listing, saved.script_for(id)))
}

// This takes only the greeting's own script from its segment.
fn placement_of(db: State, id: Str) -> Placement {
  claim if succeeds { result.id == id and result.is_current(db) }

  greeting = db.greetings.get(id) else panic("no greeting is ever removed")
  segment_id = greeting.segment_id else return Placement(id, greeting, none, none)
  saved = db.segments.get(segment_id) else panic("a greeting's segment exists")
  Placement(id, greeting, Listing(segment_id, saved), saved.script_for(id))
}

// ## Orders and lines

// The only way to look inside an order or a line. main.stet lists the functions that may use it.
fn open<T>(user: User, row: Private<T>) -> read T? {
  from row

  claim (result is not none) == (row.owner == user.id or user.role >= Role.producer.rank())

  row.read(private_rows.read_as(if is_producer(user) { row.owner } else { user.id }))
}

// All of an order but its code, which not even a producer may see.
pub data OrderFacts { phone: Phone, price: Price, paid: Amount?, note: Note? }

pub fn OrderFacts.of(saved: Order) -> OrderFacts {
  OrderFacts { phone: saved.phone, price: saved.price, paid: saved.paid(), note: saved.note }
}

pub fn OrderFacts.bill(self, booked_words: BookedWords?) -> Bill {
  claim result.cost == booked_words.map(words => words * @price)

  cost: Amount? = if booked_words is some(words) { words * @price } else { none }
  Bill { price: @price, cost, paid: @paid }
}

pub fn order(db: State, user: User, id: Str) -> OrderFacts {
  row = db.orders.get(id) else fail no_such_greeting()
  OrderFacts.of(open(user, row) else fail no_such_greeting())
}

// The only way to get a code, or to make a change that not even a producer may make.
pub fn own_order(db: State, user: User, id: Str) -> Order {
  claim succeeds == (db.orders.row(id)?.owner == user.id)

  row = db.orders.get(id) else fail no_such_greeting()
  if row.owner != user.id { fail no_such_greeting() }
  open(user, row) else panic("an owner can open their own row")
}

// These two lists keep an item for every greeting, and their callers count the ones that matter.
// The proof in privacy.stet compares them item by item. It can follow a `map` that opens each
// order, but not a `filter` or a `count` (`stet doc HIDDEN-DATA.agree`).

// For each greeting that the user has a line in, when they ordered it, or none if someone else did.
pub fn order_times(db: State, user: User) -> List<Moment?> {
  keys_by(db, user.id).map(key => own_order(db, user, key.0).placed_at catch _ { return none })
}

// For each greeting that the user has a line in, whether it's their order, in a segment that hasn't
// started, with money to pay.
pub fn coming_debts(db: State, user: User, now: Moment) -> List<Bool> {
  own_placements(db, user).map(placement => {
    is_coming = placement.listing is not none and not placement.has_started(now)
    is_coming and placement.host_id == user.id and owes_for(db, user, placement)
  })
}

fn owes_for(db: State, user: User, placement: Placement) -> Bool {
  facts = order(db, user, placement.id) catch _ { panic("a host owns their greeting's order") }
  facts.bill(placement.booked_words).to_pay() > 0
}

// These two each save a part of an order that's a producer's to change, and show none of the rest.
pub fn set_paid(edit db: State, staff: Staff, id: Str, paid: Amount?) {
  db.put_order(id, whole_order(db, staff, id).with_paid(paid))
}

pub fn set_order_note(edit db: State, staff: Staff, id: Str, note: Note?) {
  db.put_order(id, Order { ..whole_order(db, staff, id), note })
}

// This has the code. The claim in main.stet refuses any caller that it doesn't list.
fn whole_order(db: State, staff: Staff, id: Str) -> Order {
  row = db.orders.get(id) else fail no_such_greeting()
  open(User.of_staff(staff), row) else fail no_such_greeting()
}

// Newest first, with each one's id and greeting.
pub fn all_orders(db: State, staff: Staff) -> List<(Text, Greeting, OrderFacts)> {
  rows = db.greetings.all().reversed().to_list()
  rows.map(((id, greeting)) => (id, greeting, order(db, User.of_staff(staff), id)))
}

pub fn line(db: State, user: User, greeting_id: Str, author_id: Str) -> WrittenLine? {
  row = try db.lines.get((greeting_id, author_id))
  open(user, row)
}

pub fn own_line(db: State, user: User, greeting_id: Str) -> WrittenLine {
  line(db, user, greeting_id, user.id)
    else fail calls.not_found("You have no line in this greeting.")
}

// The ids of those who have a line in a greeting, beginning with its host.
pub fn authors(db: State, placement: Placement) -> List<Text> {
  ids = keys_under(db, placement.id).map(((_, author_id)) => author_id)
  ids.sorted_by(id => id != placement.host_id)
}

// The claims on these two tell privacy.stet that neither depends on what a line says.
pub fn keys_under(db: State, greeting_id: Str) -> List<LineKey> {
  claim result.strictly_sorted((a, b) => a < b)
  claim every key: LineKey {
    result.has(key) == (key.0 == greeting_id and db.lines.row(key) is not none)
  }

  db.lines.all().under(greeting_id).keys()
}

pub fn keys_by(db: State, author_id: Str) -> List<LineKey> {
  claim result.strictly_sorted((a, b) => a < b)
  claim every key: LineKey { result.has(key) == (db.lines.row(key)?.owner == author_id) }

  db.lines.all_with_key(it => it.author, author_id).keys()
}
