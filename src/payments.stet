// The app takes no money. It tells listeners how to pay, and keeps a tick and an amount for each
// order that's paid.
import calls { Edit }
import fields
import text_search
import extra/data_table { Query, ServerPage }
import server/backend { Now, Staff, User }
import ../share/money { Amount, Bill }
import ../share/slot { Slot }
import ./access
import ./account
import ./placement { Stage }
import ./state { State }

pub type Instructions = state.Instructions

export query how_to_pay(_: User, db: State) -> Instructions { db.how_to_pay }

export mutation set_how_to_pay(_: Staff, edit db: State, text: Edit<Instructions>) -> Instructions {
  db.how_to_pay = text.over(db.how_to_pay)
  db.how_to_pay
}

// This works on a greeting that's read or canceled too, for a late payment or a refund. `cost` is
// the one that the producer saw, so if the booking has changed since, the difference is still
// shown.
export mutation set_paid(staff: Staff, edit db: State, id: Text, is_paid: Bool, cost: Amount) {
  access.set_paid(edit db, staff, id, if is_paid { cost } else { none })
}

pub data OrderRow {
  id: Text,
  celebrant: Text,
  host: Text,
  phone: Text,
  slot: Slot?,
  segment_id: Text?,
  stage: Stage,
  bill: Bill,
  is_paid: Bool,
}

pub OrderRow is fields.Fields

// Every order, newest first. Only those on the page are looked up in their segments.
export query orders(staff: Staff, db: State, now: Now, query: Query) -> ServerPage<OrderRow> {
  (words, ticks) = (query.search_words(), query.filter_values("is_paid"))
  var found = List<Text>()
  for (id, greeting, order) in access.all_orders(db, staff) {
    is_paid = order.bill(greeting.booked_words).is_paid()
    if not ticks.is_empty() and not ticks.has("{is_paid}") { continue }
    host = account.name_of(db, greeting.host_id)
    searched = "{greeting.introduction.celebrant} {host} {order.phone}"
    if words.all(word => text_search.contains(searched, word) or is_in_number(order.phone, word)) {
      found.push(id)
    }
  }

  page = query.page_of(found)
  ServerPage {
    rows: page.rows.map(id => order_row(db, User.of_staff(staff), id, now)),
    total: page.total,
    query,
  }
}

// Only the digits count. A bank or a caller may begin a number with 0, +234, 00234 or +234 (0).
fn is_in_number(phone: Str, word: Str) -> Bool {
  if not word.bytes.all(byte => byte is '0'..='9' | '+' | '-' | '.' | '(' | ')') { return false }
  (digits, wanted) = (digits_of(phone), digits_of(word))
  var national = digits[..]
  for prefix in ["00", "234", "0"] { national = national.strip_prefix(prefix) else national }
  wanted != "" and "{digits} 00234{national} 002340{national}".contains(wanted)
}

fn digits_of(text: Str) -> Text { text.bytes.filter(byte => byte.is_digit()).utf8_lossy() }

fn order_row(db: State, user: User, id: Str, now: Moment) -> OrderRow {
  (placement, order) = (access.placement(db, user, id, :see), access.order(db, user, id))
  bill = order.bill(placement.booked_words)
  OrderRow {
    id,
    celebrant: placement.introduction.celebrant,
    host: account.name_of(db, placement.host_id),
    phone: order.phone,
    slot: placement.listing?.slot,
    segment_id: placement.listing?.id,
    stage: placement.stage(now),
    bill,
    is_paid: bill.is_paid(),
  }
}
