// Joining separate orders for the same celebration into one script, and parting them again.
import calls { Seen }
import server/backend { Staff, User }
import ../share/wording { Introduction }
import ./access
import ./approvals { Submission }
import ./segment { is_scripted }
import ./state { State, edits_segment, keeps_wording, suits_occasions }

// A script to join, by the id of the greeting that leads it.
pub data Target { id: Text, introduction: Introduction }

// Any lines that the greeting has had approved go with it, and the rest still wait.
export mutation join(staff: Staff, edit db: State, seen: Seen<Submission>, into: Seen<Target>) {
  claim if succeeds { keeps_wording(old db, db) }
  claim if succeeds and (old db).is_valid() {
    seen.value.segment_id is some(id)
      and db.segments.differs_only_at((old db).segments, id)
      and (old db).segments.row(id) is some(was)
      and db.segments.row(id) is some(now)
      and suits_occasions(db, was.scripts, now.scripts)
  }

  placement = approvals.unchanged_placement(db, staff, seen)
  segment_id = placement.unfinished_in()
  leader = access.placement(db, User.of_staff(staff), into.value.id, :see)
  if leader.unfinished_in() != segment_id {
    fail calls.invalid("Greetings have to be in the same segment to be joined.")
  }

  target = leader.script else fail calls.invalid("That greeting has no script to join.")
  into.check_unchanged(Target { id: leader.id, introduction: target.introduction })
  if target.has(placement.id) { fail calls.invalid("Those greetings are joined already.") }

  // Any greetings that share its script go with it, and a host may have changed the occasion since.
  moved_ids = placement.script?.greeting_ids else [placement.id]
  for at, id in moved_ids {
    invariant every earlier in moved_ids[..at] {
      db.greetings.row(earlier)?.introduction.occasion == target.introduction.occasion
    }

    moved = access.placement(db, User.of_staff(staff), id, :see)
    if moved.introduction.occasion != target.introduction.occasion {
      fail calls.invalid("A birthday and a wedding can't share an introduction.")
    }
  }

  saved = access.segment(db, staff, segment_id)
  scripts = saved.scripts
  prove scripts.has(target) and target.greeting_ids.has(leader.id)
  prove is_scripted(scripts.filter(it => not it.greeting_ids.has(placement.id)), leader.id)
  proposed = segment.joined(scripts, placement.id, leader.id)
  prove if db.is_valid() { suits_occasions(db, scripts, proposed) }
  db.segments.put(segment_id, saved.with_scripts(proposed))
}

// Undoes a join. The greeting then waits for approval as a script of its own.
export mutation separate(staff: Staff, edit db: State, seen: Seen<Submission>) {
  spec id = seen.value.greeting_id
  claim if succeeds { edits_segment(old db, db, id, it => it.without_greeting(id)) }

  placement = approvals.unchanged_placement(db, staff, seen)
  if not placement.is_joined() { fail calls.invalid("That greeting isn't joined to another.") }
  _ = db.segments.update(placement.unfinished_in(), it => {
    it = it.without_greeting(placement.id)
  })
}
