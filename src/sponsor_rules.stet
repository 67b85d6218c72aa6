// The rules about sponsors' messages.
part of state

inline fn check_sponsor_rules(before: State, after: State, user: Actor, edit tx: saved_state.Tx) {
  same_messages = keeps_messages(before, after)
  kept_same_messages =
    tx.keeps_rule("only a producer changes a sponsor's message", user.is_producer or same_messages)
  proved require kept_same_messages

  // So no approval, join or change of timing can lose one, either.
  message_alone = same_messages or changes_only_messages(before, after)
  kept_message_alone = tx.keeps_rule("nothing else changes with a sponsor's message", message_alone)
  proved require kept_message_alone
}

// Whether each segment that was there, and still is, has the message that it had. Another rule
// covers adding and deleting one.
fn keeps_messages(before: State, after: State) -> Bool {
  after.segments.all_changes(before.segments, (_, was, now) => {
    was is none or now is none or was?.sponsor_message == now?.sponsor_message
  })
}

// Whether the segments, greetings, orders and lines are as they were, apart from those messages.
fn changes_only_messages(before: State, after: State) -> Bool {
  after.segments.all_changes(before.segments, (_, was, now) => {
    was?.slot == now?.slot and was?.scripts == now?.scripts and was?.holds == now?.holds
  })
    and after.greetings.all_changes(before.greetings, (_, was, now) => was == now)
    and after.orders.all_changes(before.orders, (_, was, now) => was == now)
    and after.lines.all_changes(before.lines, (_, was, now) => was == now)
}
