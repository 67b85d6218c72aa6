// The rules that run after every change, whichever mutation, job or sign-up made it. If one is
// broken, nothing is saved. rules.tests breaks each on purpose. The rules about airtime are on the
// type Segment.
part of state

pub State is saved_state.Stored {
  keeps_members = true
  keeps_jobs = true
  staff_role = Role.producer.rank()  // The lowest rank for an export that takes `Staff`.

  fn rules(before: State, after: State, edit tx: saved_state.Tx) {
    State { how_to_pay, names, segments, greetings, orders, lines } = after
    user = Actor { id: tx.user_id, is_producer: tx.role >= Role.producer.rank() }

    // These are proved for every mutation, including any that's added later.
    same_payee = user.is_producer or how_to_pay == before.how_to_pay
    kept_payee = tx.keeps_rule("only a producer says how to pay", same_payee)
    proved require kept_payee

    own_name = user.is_producer or names.all_changes(before.names, (id, _, _) => id == user.id)
    kept_names = tx.keeps_rule("only a producer sets someone else's name", own_name)
    proved require kept_names

    same_slots = user.is_producer
      or segments.all_changes(before.segments, (_, was, now) => was?.slot == now?.slot)
    kept_slots = tx.keeps_rule("only a producer lists, changes or deletes a segment", same_slots)
    proved require kept_slots

    own_greetings =
      greetings.all_changes(before.greetings, (_, was, now) => user.may_save_greeting(was, now))
    kept_greetings = tx.keeps_rule("only its host writes a greeting's introduction", own_greetings)
    proved require kept_greetings

    own_orders = orders.all_changes(before.orders, (_, was, now) => user.may_save_order(was, now))
    kept_orders =
      tx.keeps_rule("only its host edits an order, and only a producer ticks it", own_orders)
    proved require kept_orders

    same_prices = orders.all_changes(before.orders, (_, was, now) => {
      was is none or was.map(row => inside(row).price) == now.map(row => inside(row).price)
    })

    kept_prices = tx.keeps_rule("an order keeps its price", same_prices)
    proved require kept_prices

    open_bookings = greetings.all_changes(
      before.greetings,
      (id, _, now) => user.may_book(before, id, now, tx.now),
    )
    kept_words =
      tx.keeps_rule("a booking only changes while it's open, within its limit", open_bookings)
    proved require kept_words

    own_lines =
      lines.all_changes(before.lines, (key, was, now) => user.may_save_line(key, was, now))
    kept_lines = tx.keeps_rule("only its author changes or removes a line", own_lines)
    proved require kept_lines

    only_trimmed = user.is_producer or all_scripts(before, after, gains_nothing)
    kept_scripts = tx.keeps_rule("only a producer adds to a script or marks it read", only_trimmed)
    proved require kept_scripts

    stays_on_air = user.is_producer or greetings.all_changes(before.greetings, (id, was, now) => {
      now?.segment_id is none
        or now?.segment_id == was?.segment_id
        or not is_on_air(before, id, tx.now)
    })

    kept_on_air = tx.keeps_rule("only a producer moves a greeting that's on air", stays_on_air)
    proved require kept_on_air

    // This isn't an invariant, since an earlier release let segments overlap.
    tx.guard_rule("no change makes two segments overlap", keeps_segments_apart(before, after))

    // These are proved for every mutation too, from any state that's valid.
    own_cuts = user.is_producer
      or all_scripts(before, after, (was, now) => loses_only_own(after, user.id, was, now))
    tx.guard_rule("a listener takes only their own wording out of a script", own_cuts)

    as_written = all_scripts(before, after, (was, now) => gains_only_written(after, was, now))
    tx.guard_rule("a script gains only the words that their author wrote", as_written)

    own_occasions = all_scripts(before, after, (was, now) => keeps_occasions(after, was, now))
    tx.guard_rule("a greeting is only put under an introduction for its occasion", own_occasions)

    read_stays = all_scripts(before, after, keeps_what_was_read)
    tx.guard_rule("a script that has been read doesn't change", read_stays)

    all_heard = all_scripts(before, after, reads_each_follower)
    tx.guard_rule("a joined greeting is only read with a line of its own", all_heard)

    // This one is only checked.
    not_flooded = orders.all_changes(before.orders, (_, was, _) => {
      was is not none or orders_since(after, user.id, tx.now - 24h) <= max_daily_orders
    })

    tx.guard_rule("nobody places more than a day's orders", not_flooded)

    // Only the tests that break a rule on purpose skip these.
    if not tx.skips_proof {
      proved require adds_no_overlap(before, after)
      proved require if before.is_valid() { after.is_valid() }
      proved require if before.holds_each_booking() { after.holds_each_booking() }
      proved require if before.is_valid() { own_cuts }
      proved require if before.is_valid() { as_written }
      proved require if before.is_valid() { own_occasions }
      proved require if before.is_valid() { read_stays }
      proved require if before.is_valid() { all_heard }
    }

    // These are proved from any state. They come last, so that the proofs above needn't sift them.
    stays_free = user.is_producer or greetings.all_changes(before.greetings, (id, was, now) => {
      now?.segment_id == was?.segment_id or not rides_free(before, id, now?.segment_id)
    })

    kept_free =
      tx.keeps_rule("only a producer moves a free booking to a priced segment", stays_free)
    proved require kept_free

    no_free_words = user.is_producer or greetings.all_changes(before.greetings, (id, was, now) => {
      (now?.booked_words else 0) <= (was?.booked_words else 0)
        or not rides_free(before, id, now?.segment_id)
    })

    kept_size =
      tx.keeps_rule("only a producer raises a free booking in a priced segment", no_free_words)
    proved require kept_size

    same_messages = keeps_messages(before, after)
    kept_messages = tx.keeps_rule(
      "only a producer changes a sponsor's message",
      user.is_producer or same_messages,
    )
    proved require kept_messages

    // So no approval, join or change of timing can lose one, either.
    by_itself = same_messages or changes_only_messages(before, after)
    kept_rest = tx.keeps_rule("nothing else changes with a sponsor's message", by_itself)
    proved require kept_rest
  }

  fn invariants(before: State, after: State, edit checks: saved_state.Checks) {
    State { segments, greetings, .. } = after

    segment_exists = greetings.all_new_values(
      before.greetings,
      greeting => greeting.segment_id,
      placed_in => if placed_in is some(id) { segments.has(id) } else { true },
    )
    none_stranded = segments.all_changes(before.segments, (id, _, _) => {
      segments.has(id) or greetings.count_by(it => it.segment, id) == 0
    })

    kept_placements =
      checks.keeps_rule("a greeting's segment exists", segment_exists and none_stranded)
    proved require kept_placements

    checks.guard_rule(
      "a segment holds just its greetings' bookings",
      are_holds_in_place(before, after),
    )

    // This passes exactly if the state is still valid, which `rules` proves of every mutation.
    checks.guard_rule(
      "a script has only the greetings and lines that are booked in its segment",
      are_scripts_in_place(before, after),
    )
    proved require if before.is_valid() and checks.have_passed() { after.is_valid() }
  }
}

// Whoever is making the change. In each of these methods, `was` is none for a row that's being
// added, and `now` is none for one that's being removed.
data Actor { id: Text, is_producer: Bool }

// A producer may move or cancel a greeting, or change its words. Nobody removes one, or takes it
// over.
fn Actor.may_save_greeting(self, was: Greeting?, now: Greeting?) -> Bool {
  saved = now else return false
  previous = was else return saved.host_id == @id
  if saved.host_id != previous.host_id { return false }
  saved.host_id == @id or (@is_producer and saved.introduction == previous.introduction)
}

fn Actor.may_save_order(self, was: Private<Order>?, now: Private<Order>?) -> Bool {
  saved = now else return false
  previous = was
    else return saved.owner == @id and not inside(saved).is_paid and inside(saved).amount_paid == 0
  (old_order, order) = (inside(previous), inside(saved))
  saved.owner == previous.owner
    and (saved.owner == @id
      or (@is_producer and order.phone == old_order.phone and order.code == old_order.code))
    and (@is_producer
      or (order.is_paid == old_order.is_paid and order.amount_paid == old_order.amount_paid))
}

// All that a producer can change in someone else's line is the note on it.
fn Actor.may_save_line(
  self,
  key: LineKey,
  was: Private<WrittenLine>?,
  now: Private<WrittenLine>?,
) -> Bool {
  (_, author_id) = key
  if now is some(row) and row.owner != author_id { return false }
  if author_id == @id { return true }
  @is_producer
    and was is some(previous)
    and now is some(saved)
    and inside(saved).line == inside(previous).line
}

// Whether the greeting has words in a segment that started earlier today.
fn is_on_air(db: State, id: Str, now: Moment) -> Bool {
  segment_id = db.greetings.get(id)?.segment_id else return false
  segment = db.segments.get(segment_id) else return false
  segment.slot.start() <= now
    and lagos.date(now) <= segment.slot.day
    and segment.script_for(id)?.has_words_of(id) == true
}

// Whether each segment that has a new slot overlaps only those that it did before.
fn keeps_segments_apart(before: State, after: State) -> Bool {
  claim if adds_no_overlap(before, after) { result }

  after.segments.all_changes(before.segments, (id, was, now) => {
    slot = now?.slot else return true
    was?.slot == slot or after.overlapping(slot).all(other_id => {
      other_id == id
        or (was is some(earlier)
          and before.segments.get(other_id) is some(other)
          and earlier.slot.overlaps(other.slot))
    })
  })
}

// A host has a line in each greeting that they've ordered, even a canceled one.
fn orders_since(db: State, host_id: Str, since: Moment) -> Int {
  db.lines.all_with_key(it => it.author, host_id).keys().count(((id, _)) => {
    db.orders.get(id) is some(row) and row.owner == host_id and inside(row).placed_at > since
  })
}

// The claim in main.stet lets only the rules call this.
fn inside<T>(row: Private<T>) -> read T {
  from row

  row.read(private_rows.read_as(row.owner)) else panic("an owner can read their own row")
}
