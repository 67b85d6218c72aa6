// What rules.stet asks of sponsors' messages.
part of state

// Whether each segment that was there, and still is, has the message that it had. Another rule
// covers adding and deleting one.
fn keeps_messages(before: State, after: State) -> Bool {
  after.segments.all_changes(before.segments, (_, was, now) => {
    was is none or now is none or was?.sponsor_message == now?.sponsor_message
  })
}

// Whether the segments, greetings, orders and lines are as they were, apart from those messages.
fn changes_only_messages(before: State, after: State) -> Bool {
  after.segments.all_changes(before.segments, (_, was, now) => {
    was?.slot == now?.slot and was?.scripts == now?.scripts and was?.holds == now?.holds
  })
    and after.greetings.all_changes(before.greetings, (_, was, now) => was == now)
    and after.orders.all_changes(before.orders, (_, was, now) => was == now)
    and after.lines.all_changes(before.lines, (_, was, now) => was == now)
}
