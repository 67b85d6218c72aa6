// Rule 7 in NOTES.md. Each proof here makes a listener's call in two worlds, which differ only in
// something that they may not see, and shows that it gets the same reply or refusal in both.
// Nothing calls this code. Add a proof for each new export that a listener can call.
import calls { Edit, Seen }
import server/backend { Staff, Tx, User }
import server/private_rows { Private }
import ../share/airtime { BookedWords }
import ../share/money { Amount }
import ../share/wording { Line }
import ./access
import ./account
import ./codes
import ./greetings
import ./lines
import ./orders { NewCode, NewOrder, Particulars }
import ./payments
import ./rebooking
import ./schedule
import ./segment { Segment }
import ./state { Greeting, LineKey, Note, Order, State, WrittenLine }

// What the other world has in place of one row.
pub type Secret =
  | order(id: Text, Order)
  | line(LineKey, WrittenLine)
  | greeting(id: Text, Greeting)
  | scripts(segment_id: Text, Segment)

// Returns the other world, or none if the user may see the difference. `given` is the id or the
// code in their call.
fn with_secret(db: State, user_id: Str, given: Str, secret: Secret) -> State? {
  var other = copy db
  match secret {
    // Someone else's phone number, payment, note or code, unless that's the code which was given.
    :order(id, order) => {
      owner = try db.orders.get(id)?.owner
      other.orders.put(id, Private(owner, order))
      if owner == user_id or opened_by(other, given) != opened_by(db, given) { return none }
    }
    // What someone else has written, and the note on it. The script has its own, approved copy.
    :line(key, line) => {
      author = try db.lines.get(key)?.owner
      if author == user_id { return none }
      other.lines.put(key, Private(author, line))
    }
    // Another family's introduction, host and segment.
    :greeting(id, greeting) => {
      if greeting.host_id == user_id or is_in_family(db, user_id, given, id) { return none }
      other.greetings.put(id, greeting)
    }
    // Other families' scripts and holds, and the sponsor's message, apart from the seconds that
    // they leave free.
    :scripts(id, segment) => {
      saved = try db.segments.get(id)
      if segment.slot != saved.slot or segment.seconds_free() != saved.seconds_free() {
        return none
      }

      if access.keys_by(db, user_id).any(key => differ(saved, segment, key.0)) { return none }
      if is_in_family(db, user_id, given, given) and differ(saved, segment, given) { return none }
      if opened_by(db, given) is some(opened) and differ(saved, segment, opened) { return none }
      other.segments.put(id, segment)
    }
  }

  other
}

fn differ(a: Segment, b: Segment, greeting_id: Str) -> Bool {
  a.script_for(greeting_id) != b.script_for(greeting_id)
}

// Whether the user hosts the greeting, has a line in it, or has given its code.
fn is_in_family(db: State, user_id: Str, given: Str, id: Str) -> Bool {
  db.greetings.get(id)?.host_id == user_id
    or db.lines.has((id, user_id))
    or access.keys_by(db, user_id).any(key => key.0 == id)
    or opened_by(db, given) == id
}

fn opened_by(db: State, code: Str) -> Text? {
  db.orders.find(it => it.code, codes.fingerprint(code))?.0
}

type Outcome<T, E> = replied(T) | refused(E)

inline fn caught<T, E>(call: fn() -> T fails E) -> Outcome<T, E> {
  :replied(call() catch refusal { return :refused(refusal) })
}

// Any saved data, any caller, any time and any secret.
pub data Trial { db: State, user: User, tx: Tx, secret: Secret }

// This doesn't call `access.is_producer`, or a slip there would change the rule with the code.
fn Trial.other_world(self, given: Str) -> State? {
  if @user.role == 0 { with_secret(@db, @user.id, given, @secret) } else { none }
}

inline fn Trial.outcome<T, E>(
  self,
  world: State,
  call: fn(edit State, edit Tx) -> T fails E,
) -> Outcome<T, E> {
  var db = copy world, tx = copy @tx

  // allow(lost-edit): a mutation is only tried, to see its reply.
  caught(() => call(edit db, edit tx))
}

inline fn Trial.is_hidden<T, E>(
  self,
  given: Str,
  call: fn(edit State, edit Tx) -> T fails E,
) -> ProofOnly<Bool> {
  other = @other_world(given) else return proof_only(true)
  (ours, theirs) = (@outcome(@db, call), @outcome(other, call))
  proof_only(identical(ours, theirs))
}

// The same, for a call that walks the table of lines. It finds the same keys in both worlds.
inline fn Trial.is_hidden_from_walk<T, E>(
  self,
  given: Str,
  call: fn(edit State, edit Tx) -> T fails E,
) -> ProofOnly<Bool> {
  other = @other_world(given) else return proof_only(true)
  (own, own_there) = (access.keys_by(@db, @user.id), access.keys_by(other, @user.id))
  (family, family_there) = (access.keys_under(@db, given), access.keys_under(other, given))
  proof same_members_sorted(own, own_there, (a, b) => a < b)
  proof same_members_sorted(family, family_there, (a, b) => a < b)
  (placed, placed_there) = (access.own_placements(@db, @user), access.own_placements(other, @user))
  prove identical(placed, placed_there)

  (ours, theirs) = (@outcome(@db, call), @outcome(other, call))
  proof_only(identical(ours, theirs))
}

// ## Queries

pub fn Trial.my_name(self) -> ProofOnly<Bool> fails nothing {
  claim result

  @is_hidden("", (db, _) => account.my_name(@user, db))
}

pub fn Trial.how_to_pay(self) -> ProofOnly<Bool> fails nothing {
  claim result

  @is_hidden("", (db, _) => payments.how_to_pay(@user, db))
}

pub fn Trial.one_segment(self, id: Text) -> ProofOnly<Bool> fails nothing {
  claim result

  @is_hidden("", (db, tx) => schedule.one(@user, db, tx.now, id))
}

pub fn Trial.coming_segments(self) -> ProofOnly<Bool> fails nothing {
  claim result

  // A proof can't follow an index of the table that differs, so access.tests tries this case.
  if @secret is :scripts(_, _) { return proof_only(true) }
  @is_hidden("", (db, tx) => schedule.coming(@user, db, tx.now))
}

pub fn Trial.my_greetings(self) -> ProofOnly<Bool> fails nothing {
  claim result

  @is_hidden_from_walk("", (db, tx) => greetings.mine(@user, db, tx.now))
}

pub fn Trial.one_greeting(self, id: Text) -> ProofOnly<Bool> fails nothing {
  claim result

  @is_hidden_from_walk(id, (db, tx) => greetings.one(@user, db, tx.now, id))
}

pub fn Trial.invitation(self, code: Text) -> ProofOnly<Bool> fails nothing {
  claim result

  @is_hidden(code, (db, tx) => lines.invitation(@user, db, tx.now, code))
}

// ## Mutations

pub fn Trial.add_line(self, code: Text, line: Line) -> ProofOnly<Bool> fails nothing {
  claim result

  @is_hidden(code, (db, tx) => lines.add(@user, edit db, edit tx, code, line))
}

pub fn Trial.change_line(self, id: Text, line: Edit<Line>) -> ProofOnly<Bool> fails nothing {
  claim result

  @is_hidden(id, (db, tx) => lines.change(@user, edit db, edit tx, id, line))
}

pub fn Trial.remove_line(self, id: Text, seen: Seen<Line>) -> ProofOnly<Bool> fails nothing {
  claim result

  @is_hidden(id, (db, _) => lines.remove(@user, edit db, id, seen))
}

pub fn Trial.place_order(self, order: NewOrder) -> ProofOnly<Bool> fails nothing {
  claim result

  // The limit on a day's orders counts the same ones in both worlds.
  other = @other_world("") else return proof_only(true)
  (own, own_there) = (access.keys_by(@db, @user.id), access.keys_by(other, @user.id))
  proof same_members_sorted(own, own_there, (a, b) => a < b)
  (times, times_there) = (access.order_times(@db, @user), access.order_times(other, @user))
  prove every i in 0..own.size { identical(times[i], times_there[i]) }
  prove identical(times, times_there)

  // So does the limit on unpaid ones.
  (placed, placed_there) = (access.own_placements(@db, @user), access.own_placements(other, @user))
  prove identical(placed, placed_there)
  debts = access.coming_debts(@db, @user, @tx.now)
  debts_there = access.coming_debts(other, @user, @tx.now)
  prove every i in 0..own.size { debts[i] == debts_there[i] }
  prove identical(debts, debts_there)
  @is_hidden_from_walk("", (db, tx) => order.save(@user, edit db, edit tx))
}

pub fn Trial.change_order(self, id: Text, edited: Edit<Particulars>) -> ProofOnly<Bool>
    fails nothing {
  claim result

  @is_hidden(id, (db, tx) => orders.change(@user, edit db, edit tx, id, edited))
}

pub fn Trial.renew_code(self, renewal: NewCode) -> ProofOnly<Bool> fails nothing {
  claim result

  @is_hidden(renewal.id, (db, tx) => renewal.save(@user, edit db, edit tx))
}

pub fn Trial.move(self, id: Text, from: Seen<Text>, to: Text) -> ProofOnly<Bool> fails nothing {
  claim result

  @is_hidden_from_walk(id, (db, tx) => rebooking.move(@user, edit db, edit tx, id, from, to))
}

pub fn Trial.cancel(self, id: Text, from: Seen<Text>) -> ProofOnly<Bool> fails nothing {
  claim result

  @is_hidden(id, (db, _) => rebooking.cancel(@user, edit db, id, from))
}

pub fn Trial.change_words(self, id: Text, words: Edit<BookedWords>) -> ProofOnly<Bool>
    fails nothing {
  claim result

  @is_hidden(id, (db, tx) => rebooking.change_words(@user, edit db, edit tx, id, words))
}

// ## Codes
// main.stet leaves just three ways for a producer's call to open someone else's order.

// What the first returns doesn't depend on the code.
pub fn code_is_not_shown(
  edit db: State,
  user: User,
  id: Text,
  order: Order,
  code: Text,
  host_id: Text,
) -> ProofOnly<Bool> fails nothing {
  claim result

  db.orders.put(id, Private(host_id, order))
  ours = caught(() => access.order(db, user, id))
  db.orders.put(id, Private(host_id, Order { ..order, code }))
  theirs = caught(() => access.order(db, user, id))
  proof_only(identical(ours, theirs))
}

// The other two don't refuse because of the code, or copy it to where it would be shown.
pub fn payment_copies_no_code(
  edit db: State,
  staff: Staff,
  id: Text,
  order: Order,
  host_id: Text,
  paid: Amount?,
) -> ProofOnly<Bool> fails nothing {
  claim result

  db.orders.put(id, Private(host_id, order))
  spec earlier = db
  access.set_paid(edit db, staff, id, paid) catch _ { return proof_only(staff.role < 1) }
  ticked = Order { ..order, is_paid: paid is not none, amount_paid: paid else 0 }
  proof_only(saves_only(earlier, db, id, Private(host_id, ticked)))
}

pub fn note_copies_no_code(
  edit db: State,
  staff: Staff,
  id: Text,
  order: Order,
  host_id: Text,
  note: Note?,
) -> ProofOnly<Bool> fails nothing {
  claim result

  db.orders.put(id, Private(host_id, order))
  spec earlier = db
  access.set_order_note(edit db, staff, id, note) catch _ { return proof_only(staff.role < 1) }
  proof_only(saves_only(earlier, db, id, Private(host_id, Order { ..order, note })))
}

// The order is now this row, and nothing else has changed.
spec fn saves_only(before: State, after: State, id: Str, row: Private<Order>) -> Bool {
  identical(after.orders.row(id), some(row))
    and after.orders.differs_only_at(before.orders, id)
    and identical(after, State { ..before, orders: after.orders })
}
