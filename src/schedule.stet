// The list of segments, which producers keep and listeners choose from.
import calls { Edit, Seen }
import time
import server/backend { Now, Staff, Tx, User }
import ../share/lagos
import ../share/slot { ShowDay, Slot }
import ../share/sponsor { SponsorMessage }
import ./access { Listing }
import ./segment { Segment, is_scripted }
import ./state { State, adds_no_overlap, keeps_wording }

export query coming(_: User, db: State, now: Now) -> List<Listing> {
  access.coming_segments(db, now)
}

export query one(_: User, db: State, now: Now, id: Text) -> Listing {
  access.open_listing(db, id, now)
}

pub data Suggestion { slot: Slot, sponsor_message: SponsorMessage }

// What the form for a new segment starts with, which is the last one that was added, on the first
// day from tomorrow that has room for it.
export query suggestion(_: Staff, db: State, now: Now) -> Suggestion {
  day = day_after(lagos.date(now), 1)
  seven = time.TimeOfDay { hour: 7, minute: 0, second: 0, ms: 0 }
  var slot = Slot { name: "Morning Greetings", day, time: seven, length: 180, speed: 150 }
  var sponsor_message: SponsorMessage = ""
  if db.segments.all().reversed().limit(1).values() is [last] {
    slot = Slot { ..last.slot, day }
    sponsor_message = last.sponsor_message
  }

  while not db.overlapping(slot).is_empty() { slot.day = day_after(slot.day, 1) }
  Suggestion { slot, sponsor_message }
}

pub type Mornings = Int where 1 <= it <= 31, "Enter from 1 to 31 mornings."

// Lists the segment on so many days in a row, or on none of them, and returns the first one's id.
export mutation add(
  _: Staff,
  edit db: State,
  edit tx: Tx,
  slot: Slot,
  mornings: Mornings,
  sponsor_message: SponsorMessage = "",
) -> Text {
  // The harm: that a greeting, or a segment that was there, changes with it.
  claim identical(db, State { ..old db, segments: db.segments })
  claim every id: Text {
    if (old db).segments.row(id) is some(was) { db.segments.row(id) == was }
  }

  check_is_ahead(slot, tx.now)
  ids = List.filled_by(mornings, _ => tx.new_id())
  for later, id in ids {
    invariant every key: Text {
      db.segments.row(key) == (old db).segments.row(key)
        or ((old db).segments.row(key) is none and db.segments.row(key)?.scripts.size == 0)
    }

    invariant adds_no_overlap(old db, db)

    morning = Slot { ..slot, day: day_after(slot.day, later) }
    check_is_free(db, id, morning)
    db.segments.insert(id, Segment { slot: morning }.with_sponsor_message(sponsor_message))
  }

  ids[0]
}

export mutation change(
  staff: Staff,
  edit db: State,
  edit tx: Tx,
  id: Text,
  slot: Edit<Slot>,
) -> Slot {
  claim if succeeds { keeps_wording(old db, db) }

  saved = access.segment(db, staff, id)
  changed = slot.over(saved.slot)
  check_change(db, id, saved.slot, changed, tx.now)
  db.segments.put(id, saved.with_slot(changed))
  changed
}

// This works on air too, since the presenter's screen follows it.
export mutation set_sponsor_message(
  staff: Staff,
  edit db: State,
  id: Text,
  message: Edit<SponsorMessage>,
) -> SponsorMessage {
  claim if fails { identical(db, old db) }
  claim if succeeds {
    identical(db, State { ..old db, segments: db.segments })
      and db.segments.differs_only_at((old db).segments, id)
      and db.segments.row(id)?.sponsor_message == result
  }

  saved = access.segment(db, staff, id)
  changed = saved.with_sponsor_message(message.over(saved.sponsor_message))
  db.segments.put(id, changed)
  changed.sponsor_message
}

export mutation delete(staff: Staff, edit db: State, id: Text, seen: Seen<Slot>) {
  // The harm: that a script is lost with it.
  claim if succeeds and (old db).is_valid() { (old db).segments.row(id)?.scripts.size == 0 }

  seen.check_unchanged(access.segment(db, staff, id).slot)
  if db.greetings.count_by(it => it.segment, id) > 0 {
    fail calls.invalid("This segment has greetings. Move or cancel them first.")
  }

  // A script's first greeting would have been counted.
  prove if db.is_valid()
      and db.segments.row(id) is some(segment)
      and segment.scripts.get(0) is some(script) {
    is_scripted(segment.scripts, script.greeting_ids[0])
      and db.greetings.row(script.greeting_ids[0])?.segment_id == id
  }

  db.segments.remove(id)
}

// An earlier release let segments overlap, and those can still be shortened or renamed.
fn check_change(db: State, id: Str, saved: Slot, changed: Slot, now: Moment) {
  is_moved = changed.start() != saved.start()
  if is_moved { check_is_ahead(changed, now) }
  if is_moved or changed.length > saved.length { check_is_free(db, id, changed) }
}

fn check_is_ahead(slot: Slot, now: Moment) {
  if slot.has_started(now) {
    fail calls.invalid("That time has already passed in Nigeria.")
  }
}

// `id` is the segment that wants this slot.
fn check_is_free(db: State, id: Str, slot: Slot) {
  other_id = db.overlapping(slot).first_where(it => it != id) else return
  other = db.segments.get(other_id) else panic("only a saved segment can be in the way")
  fail calls.invalid("That would overlap the segment on {other.slot.when()}.")
}

fn day_after(day: time.Date, days: Int) -> ShowDay {
  if day.plus_days(days) is some(later) and ShowDay.of(later) is some(show_day) { return show_day }
  fail calls.invalid("Check the year.")
}
