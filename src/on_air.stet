// A segment's running order: showing it, changing it, and marking its scripts as read.
import calls { Seen }
import server/backend { Staff, Tx }
import ../share/slot { Slot }
import ../share/sponsor { SponsorMessage }
import ./access
import ./greetings { Reading }
import ./segment { Segment, are_well_formed, is_open }
import ./state { State, keeps_wording }

// `id` is that of the greeting which leads it.
pub data ListedScript { key id: Text, greeting_ids: List<Text>, reading: Reading, read_at: Moment? }

pub fn listed_scripts(segment: Segment) -> List<ListedScript> {
  segment.scripts.map(script => ListedScript {
    id: script.greeting_ids[0],
    greeting_ids: script.greeting_ids,
    reading: Reading(script, segment.slot.speed),
    read_at: script.read_at,
  })
}

pub data CueSheet { slot: Slot, scripts: List<ListedScript>, sponsor_message: SponsorMessage }

// This has only approved wording, so no number of orders can slow the presenter's screen.
export query cue_sheet(staff: Staff, db: State, id: Text) -> CueSheet {
  saved = access.segment(db, staff, id)
  CueSheet {
    slot: saved.slot,
    scripts: listed_scripts(saved),
    sponsor_message: saved.sponsor_message,
  }
}

// A script goes by the id of any of its greetings. With no `before`, it goes last.
export mutation reorder(staff: Staff, edit db: State, segment_id: Text, id: Text, before: Text?) {
  claim if succeeds { keeps_wording(old db, db) }

  saved = access.segment(db, staff, segment_id)
  from = position_of(saved, id)
  gap = if before is some(next) { position_of(saved, next) } else { saved.scripts.size }
  scripts = segment.reordered(saved.scripts, from, if gap > from { gap - 1 } else { gap })
  db.segments.put(segment_id, saved.with_scripts(scripts))
}

// `seen` keeps a line that was approved a moment ago from being recorded as read when it wasn't.
export mutation mark_read(
  staff: Staff,
  edit db: State,
  edit tx: Tx,
  segment_id: Text,
  id: Text,
  seen: Seen<Reading>,
) {
  claim if succeeds {
    identical(db, old db)
      or (db.segments.differs_only_at((old db).segments, segment_id)
        and (old db).segments.row(segment_id) is some(was)
        and db.segments.row(segment_id) == was.with_mark(id, tx.now))
  }

  saved = access.segment(db, staff, segment_id)
  script = saved.scripts[position_of(saved, id)]
  if script.read_at is not none { return }
  seen.check_unchanged(Reading(script, saved.slot.speed))
  db.segments.put(segment_id, saved.with_mark(id, tx.now))
}

export mutation mark_unread(staff: Staff, edit db: State, segment_id: Text, id: Text) {
  claim if succeeds { keeps_wording(old db, db) }

  db.segments.put(segment_id, access.segment(db, staff, segment_id).without_mark(id))
}

fn position_of(segment: Segment, id: Str) -> Int {
  claim if succeeds
      and are_well_formed(segment.scripts)
      and segment.scripts[result].read_at is none {
    is_open(segment.scripts, id)
  }

  segment.scripts.find_where(script => script.has(id))
    else fail calls.invalid("That script is no longer in this segment.")
}
