// The rules about orders, their prices and paying for them.
part of state

inline fn check_order_rules(before: State, after: State, user: Actor, edit tx: saved_state.Tx) {
  State { how_to_pay, orders, .. } = after

  own_orders = orders.all_changes(before.orders, (_, was, now) => user.may_save_order(was, now))
  kept_own_orders =
    tx.keeps_rule("only its host edits an order, and only a producer ticks it", own_orders)
  proved require kept_own_orders

  same_prices = orders.all_changes(before.orders, (_, was, now) => {
    was is none or was.map(row => inside(row).price) == now.map(row => inside(row).price)
  })

  kept_same_prices = tx.keeps_rule("an order keeps its price", same_prices)
  proved require kept_same_prices

  same_payee = user.is_producer or how_to_pay == before.how_to_pay
  kept_same_payee = tx.keeps_rule("only a producer says how to pay", same_payee)
  proved require kept_same_payee

  // This one is only checked.
  not_flooded = orders.all_changes(before.orders, (_, was, _) => {
    was is not none or orders_since(after, user.id, tx.now - 24h) <= max_daily_orders
  })

  tx.guard_rule("nobody places more than a day's orders", not_flooded)
}

fn Actor.may_save_order(self, was: Private<Order>?, now: Private<Order>?) -> Bool {
  saved = now else return false
  previous = was
    else return saved.owner == @id and not inside(saved).is_paid and inside(saved).amount_paid == 0
  (old_order, order) = (inside(previous), inside(saved))
  saved.owner == previous.owner
    and (saved.owner == @id
      or (@is_producer and order.phone == old_order.phone and order.code == old_order.code))
    and (@is_producer
      or (order.is_paid == old_order.is_paid and order.amount_paid == old_order.amount_paid))
}

// A host has a line in each greeting that they've ordered, even a canceled one.
fn orders_since(db: State, host_id: Str, since: Moment) -> Int {
  db.lines.all_with_key(it => it.author, host_id).keys().count(((id, _)) => {
    db.orders.get(id) is some(row) and row.owner == host_id and inside(row).placed_at > since
  })
}
