// The rules that run after every change, whichever mutation, job or sign-up made it. If one is
// broken, nothing is saved. rules.tests breaks each on purpose. Each subject's rules are at the top
// of its own file, such as booking_rules.stet, and those about airtime are on the type Segment.
//
// A rule with a `proved require` is also proved for every mutation, including any that's added
// later. Only the tests that break a rule on purpose skip the ones under `tx.skips_proof`.
part of state

pub State is saved_state.Stored {
  keeps_members = true
  keeps_jobs = true
  staff_role = Role.producer.rank()  // The lowest rank for an export that takes `Staff`.

  fn rules(before: State, after: State, edit tx: saved_state.Tx) {
    // A new table won't compile until it's listed here, so that it isn't left without rules.
    State { how_to_pay: _, names, segments: _, greetings: _, orders: _, lines: _ } = after
    user = Actor { id: tx.user_id, is_producer: tx.role >= Role.producer.rank() }

    own_name = user.is_producer or names.all_changes(before.names, (id, _, _) => id == user.id)
    kept_own_name = tx.keeps_rule("only a producer sets someone else's name", own_name)
    proved require kept_own_name

    check_segment_rules(before, after, user, edit tx)
    check_greeting_rules(before, after, user, edit tx)
    check_order_rules(before, after, user, edit tx)
    check_script_rules(before, after, user, edit tx)

    // No proof needs this order, but these come last so that the ones above needn't sift them.
    check_booking_rules(before, after, user, edit tx)
    check_sponsor_rules(before, after, user, edit tx)
  }

  fn invariants(before: State, after: State, edit checks: saved_state.Checks) {
    State { segments, greetings, .. } = after

    segment_exists = greetings.all_new_values(
      before.greetings,
      greeting => greeting.segment_id,
      placed_in => if placed_in is some(id) { segments.has(id) } else { true },
    )
    none_stranded = segments.all_changes(before.segments, (id, _, _) => {
      segments.has(id) or greetings.count_by(it => it.segment, id) == 0
    })

    kept_segment_exists =
      checks.keeps_rule("a greeting's segment exists", segment_exists and none_stranded)
    proved require kept_segment_exists

    checks.guard_rule(
      "a segment holds just its greetings' bookings",
      are_holds_in_place(before, after),
    )

    // This passes exactly if the state is still valid, which is proved of every mutation.
    checks.guard_rule(
      "a script has only the greetings and lines that are booked in its segment",
      are_scripts_in_place(before, after),
    )
    proved require if before.is_valid() and checks.have_passed() { after.is_valid() }
  }
}

// Whoever is making the change. In each of its methods, `was` is none for a row that's being
// added, and `now` is none for one that's being removed.
data Actor { id: Text, is_producer: Bool }

// The claim in main.stet lets only the rules call this.
fn inside<T>(row: Private<T>) -> read T {
  from row

  row.read(private_rows.read_as(row.owner)) else panic("an owner can read their own row")
}
