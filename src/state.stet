// What the server saves. Rows are held in memory, and each change is synced to a log on disk before
// the reply is sent. rules.stet has what every change must follow.
part rules, state_spec
part booking_rules, greeting_rules, order_rules, script_rules, segment_rules, sponsor_rules

import server/members
import server/private_rows { Private }
import server/saved_state
import server/store
import ../share/airtime { BookedWords, max_listener_words }
import ../share/lagos
import ../share/money { Amount, Price }
import ../share/slot { Slot, share_airtime }
import ../share/wording { Introduction, Line }
import ./codes
import ./roles { Role }
import ./script { Script, ScriptLine, gains_nothing }
import ./segment {
  Segment, adds_no_wording, are_well_formed, had_introduction, is_read_out, is_scripted,
  keeps_read_scripts, marks_only_heard, moves_no_greeting, only_unmarks, own_words,
}

// A form shows the message that follows each `where`.
pub type UserName = Text
  where not it.is_blank() and it.char_count() <= 100, "Enter a name of up to 100 characters."

pub type Phone = Text
  where it.size <= 30 and it.bytes.count(byte => byte.is_digit()) >= 7,
    "Enter a phone number, such as 0803 555 0142."

// Why the producer sent some wording back.
pub type Note = Text
  where not it.is_blank() and it.char_count() <= 300, "Say what to change, in up to 300 characters."

pub type Instructions = Text where it.char_count() <= 600, "Keep this to 600 characters."

// What the whole family may see. `introduction` is as the host last wrote it, approved or not, and
// `segment_id` is none once the greeting is canceled. One from before bookings has no
// `booked_words`. The others' are in their segment's holds too, until they're canceled.
pub data Greeting {
  host_id: Text,
  segment_id: Text?,
  introduction: Introduction,
  booked_words: BookedWords? = none,
}

// What's between a greeting's host and the station. `note` is about the introduction. `price` is
// the segment's when it was ordered. The payment is saved as two fields, since the tick came
// before the amount did, so use `paid` and `with_paid`.
pub data Order {
  phone: Phone,
  code: Text,
  placed_at: Moment,
  is_paid: Bool = false,
  note: Note? = none,
  price: Price = 0,
  amount_paid: Amount = 0,
}

// The cost that its tick recorded, or none if it isn't ticked.
pub fn Order.paid(self) -> Amount? {
  if @is_paid { @amount_paid } else { none }
}

pub fn Order.with_paid(self, paid: Amount?) -> Order {
  claim result.paid() == paid

  Order { ..self, is_paid: paid is not none, amount_paid: paid else 0 }
}

// Anyone may join, and the limit on unpaid orders leaves out those that are canceled or cost
// nothing. So without this, one account could bury the desk.
pub const max_daily_orders = 100

// A line as its author last wrote it, approved or not.
pub data WrittenLine { line: Line, added_at: Moment, note: Note? = none }

// A greeting's id and an author's. So each person has one line in a greeting.
pub type LineKey = (Text, Text)

pub type State {
  pub how_to_pay: Instructions = "",

  // By user id. Show these to others, and not email addresses.
  pub names: store.Table<Text, UserName> = store.Table(),
  pub segments: store.Table<Text, Segment, store.InMemory, SegmentIndexes> = store.Table(),
  pub greetings: store.Table<Text, Greeting, store.InMemory, GreetingIndexes> = store.Table(),

  // An order has its greeting's id, and the host owns it. A line is owned by its author.
  pub orders: store.Table<Text, Private<Order>, store.InMemory, OrderIndexes> = store.Table(),
  pub lines: store.Table<LineKey, Private<WrittenLine>, store.InMemory, LineIndexes> =
    store.Table(),
}

pub State is store.Tables

// Replaces an order, and keeps its owner.
pub fn State.put_order(edit self, id: Str, order: Order) {
  _ = @orders.update(id, row => { row = Private(row.owner, order) })
}

// The ids of the segments that are on air during any of this slot, earliest first.
pub fn State.overlapping(self, slot: Slot) -> List<Text> {
  claim every id: Text {
    result.has(id) == (@segments.row(id) is some(segment) and share_airtime(segment.slot, slot))
  }

  // No segment is longer than 3 hours. If that changes, the claim won't be proved.
  near = @segments.all_by(it => it.start).after(slot.start() - 3h).before(slot.end()).keys()
  prove every id: Text {
    if @segments.row(id) is some(segment)
        and slot.start() - 3h < segment.slot.start() < slot.end() {
      near.has(id)
    }
  }

  prove every other: Slot {
    if share_airtime(other, slot) { slot.start() - 3h < other.start() < slot.end() }
  }

  near.filter(id => @segments.get(id) is some(segment) and segment.slot.overlaps(slot))
}

pub data SegmentIndexes { start: store.Index<Moment> }

pub SegmentIndexes is store.Indexes<Text, Segment> {
  fn add_keys(edit self, _id: Text, segment: Segment) { @start.add(segment.slot.start()) }
}

pub data GreetingIndexes { segment: store.Index<Text> }

pub GreetingIndexes is store.Indexes<Text, Greeting> {
  fn add_keys(edit self, _id: Text, greeting: Greeting) {
    if greeting.segment_id is some(id) { @segment.add(id) }
  }
}

pub data OrderIndexes { code: store.Index<[u8; 32]> }

pub OrderIndexes is store.Indexes<Text, Private<Order>> {
  fn add_keys(edit self, _id: Text, order: Private<Order>) {
    @code.add_unique(codes.fingerprint(order.read_for_index(@code).code))
  }
}

pub data LineIndexes { author: store.Index<Text> }

pub LineIndexes is store.Indexes<LineKey, Private<WrittenLine>> {
  fn add_keys(edit self, _key: LineKey, line: Private<WrittenLine>) { @author.add(line.owner) }
}

pub const database = saved_state.Database<State>.new()

// Users sign in with an email address that they've shown is theirs. Their session is in a cookie.
pub const store_options: saved_state.Options = saved_state.Options {
  members: members.Options {
    token_transport: :cookie,
    names: :confirmed_emails,
    top_role: Role.admin.rank(),  // so that an admin who leaves can be removed by another
  },
}
