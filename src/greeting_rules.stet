// The rules about who may write a greeting's introduction and lines, and who may move it.
part of state

inline fn check_greeting_rules(before: State, after: State, user: Actor, edit tx: saved_state.Tx) {
  State { greetings, lines, .. } = after

  own_greetings =
    greetings.all_changes(before.greetings, (_, was, now) => user.may_save_greeting(was, now))
  kept_own_greetings =
    tx.keeps_rule("only its host writes a greeting's introduction", own_greetings)
  proved require kept_own_greetings

  own_lines = lines.all_changes(before.lines, (key, was, now) => user.may_save_line(key, was, now))
  kept_own_lines = tx.keeps_rule("only its author changes or removes a line", own_lines)
  proved require kept_own_lines

  stays_on_air = user.is_producer or greetings.all_changes(before.greetings, (id, was, now) => {
    now?.segment_id is none
      or now?.segment_id == was?.segment_id
      or not is_on_air(before, id, tx.now)
  })

  kept_stays_on_air = tx.keeps_rule("only a producer moves a greeting that's on air", stays_on_air)
  proved require kept_stays_on_air
}

// A producer may move or cancel a greeting, or change its words. Nobody removes one, or takes it
// over.
fn Actor.may_save_greeting(self, was: Greeting?, now: Greeting?) -> Bool {
  saved = now else return false
  previous = was else return saved.host_id == @id
  if saved.host_id != previous.host_id { return false }
  saved.host_id == @id or (@is_producer and saved.introduction == previous.introduction)
}

// All that a producer can change in someone else's line is the note on it.
fn Actor.may_save_line(
  self,
  key: LineKey,
  was: Private<WrittenLine>?,
  now: Private<WrittenLine>?,
) -> Bool {
  (_, author_id) = key
  if now is some(row) and row.owner != author_id { return false }
  if author_id == @id { return true }
  @is_producer
    and was is some(previous)
    and now is some(saved)
    and inside(saved).line == inside(previous).line
}

// Whether the greeting has words in a segment that started earlier today.
fn is_on_air(db: State, id: Str, now: Moment) -> Bool {
  segment_id = db.greetings.get(id)?.segment_id else return false
  segment = db.segments.get(segment_id) else return false
  segment.slot.start() <= now
    and lagos.date(now) <= segment.slot.day
    and segment.script_for(id)?.has_words_of(id) == true
}
