// The rules about when segments are on air, and who says so.
part of state

inline fn check_segment_rules(before: State, after: State, user: Actor, edit tx: saved_state.Tx) {
  same_slots = user.is_producer
    or after.segments.all_changes(before.segments, (_, was, now) => was?.slot == now?.slot)
  kept_same_slots = tx.keeps_rule("only a producer lists, changes or deletes a segment", same_slots)
  proved require kept_same_slots

  // This isn't an invariant, since an earlier release let segments overlap.
  tx.guard_rule("no change makes two segments overlap", keeps_segments_apart(before, after))
  if not tx.skips_proof {
    proved require adds_no_overlap(before, after)
  }
}

// Whether each segment that has a new slot overlaps only those that it did before.
fn keeps_segments_apart(before: State, after: State) -> Bool {
  claim if adds_no_overlap(before, after) { result }

  after.segments.all_changes(before.segments, (id, was, now) => {
    slot = now?.slot else return true
    was?.slot == slot or after.overlapping(slot).all(other_id => {
      other_id == id
        or (was is some(earlier)
          and before.segments.get(other_id) is some(other)
          and earlier.slot.overlaps(other.slot))
    })
  })
}
