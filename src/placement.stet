// A greeting with its place in the show, and how far it has got. Every greeting has a placement,
// whether or not it has a booking, which is the words that its order has booked.
import calls
import ../share/airtime { BookedWords }
import ../share/lagos
import ../share/wording { Introduction, Line }
import ./access { Listing }
import ./script { Script }
import ./segment { are_well_formed, is_heard_in, is_open, own_words }
import ./state { Greeting, Note, State, WrittenLine }

// `listing` is none if it's canceled, and `script` is none until it's approved.
pub data Placement {
  id: Text,
  host_id: Text,
  introduction: Introduction,
  booked_words: BookedWords?,
  listing: Listing?,
  script: Script?,
}

pub fn Placement.new(id: Str, greeting: Greeting, listing: Listing?, script: Script?) -> Placement {
  Placement {
    id,
    host_id: greeting.host_id,
    introduction: greeting.introduction,
    booked_words: greeting.booked_words,
    listing,
    script,
  }
}

// It's what the store has now. So if its script hasn't been read, it's in no other that has.
pub spec fn Placement.is_current(self, db: State) -> Bool {
  greeting = db.greetings.row(@id) else return false
  greeting == Greeting {
    host_id: @host_id,
    segment_id: @listing?.id,
    introduction: @introduction,
    booked_words: @booked_words,
  }
    and match @listing {
      some(listing) => db.segments.row(listing.id) is some(segment)
        and @script == segment.scripts.first_where(script => script.greeting_ids.has(@id))
        and if are_well_formed(segment.scripts) and @script?.read_at is none {
          is_open(segment.scripts, @id)
        }
      none => @script is none
    }
}

// ## Words

pub fn Placement.approved_words(self) -> Int { @script?.words_of(@id) else 0 }

pub data Allowance { booked: BookedWords, spare: Int }

// A greeting from before bookings has none.
pub fn Placement.allowance(self) -> Allowance? {
  booked = try @booked_words
  Allowance { booked, spare: booked - @approved_words() }
}

// ## Stages

pub type Stage = waiting | approved | read(at: Moment) | missed | canceled

// It only counts as missed the next day, since the producer may mark it after the show.
pub fn Placement.stage(self, now: Moment) -> Stage {
  // The harm: that a family is told it's ready, when nobody would hear a word of theirs.
  claim if result is :approved { @script is some(script) and is_heard_in(script, @id) }

  listing = @listing else return :canceled
  if @script?.read_at is some(at) { return :read(at) }
  if listing.slot.day < lagos.date(now) { return :missed }
  if @script?.has_words_of(@id) == true { :approved } else { :waiting }
}

pub fn Placement.has_started(self, now: Moment) -> Bool {
  @listing is some(listing) and listing.slot.has_started(now)
}

// Returns why nothing about it can change any more, or none if it can.
pub fn Placement.why_finished(self) -> Str? {
  if @listing is none { return "This greeting has been canceled." }
  if @script?.read_at is not none { return "This greeting has already been read on air." }
  none
}

// Returns the id of its segment, and refuses if it's finished.
pub fn Placement.unfinished_in(self) -> Text {
  if @why_finished() is some(reason) { fail calls.invalid(reason) }
  @listing?.id else panic("a canceled greeting is finished")
}

// Returns why its family can't add or edit wording, or none if they can.
pub fn Placement.why_closed(self, now: Moment) -> Str? {
  if @why_finished() is some(reason) { return reason }
  if @stage(now) is :missed {
    return "Its day has passed, and it wasn't marked as read. The host or a producer can move it to another segment."
  }

  if @has_started(now) {
    return "The segment has started, so it's too late to change the wording."
  }

  none
}

pub fn Placement.check_open(self, now: Moment) {
  if @why_closed(now) is some(reason) { fail calls.invalid(reason) }
}

// ## Reviews
// No flag says that wording is approved, so none can be left on after an edit. It's approved if
// the script has exactly those words, as this greeting's.

// An introduction is `shared` if the greeting has been joined to another, which leads the script.
// Wording is `left_out` if the greeting was read or canceled without it.
pub type Review = waiting | edit_waiting | sent_back(note: Text) | approved | shared | left_out

fn Placement.review<T: Equal>(self, written: T, in_script: T?, note: Note?) -> Review {
  claim (result is :approved) == (in_script is some(approved) and approved == written)

  if in_script is some(approved) and approved == written { return :approved }
  if @why_finished() is not none { return :left_out }
  if note is some(reason) { return :sent_back(reason) }
  if in_script is none { :waiting } else { :edit_waiting }
}

pub fn Placement.is_joined(self) -> Bool { @script is some(script) and not script.is_led_by(@id) }

// One that another order has left behind isn't this greeting's, however it's worded.
pub fn Placement.approved_introduction(self) -> Introduction? {
  script = try @script
  if script.has_introduction_of(@id) { script.introduction } else { none }
}

pub fn Placement.introduction_review(self, note: Note?) -> Review {
  claim if @script is some(script) and script.greeting_ids.get(0) == @id {
    (result is :approved) == (script.introduction == @introduction and not script.is_inherited)
  }

  // The harm: that nobody is asked to approve it, though its booking doesn't cover those seconds.
  claim if result is :approved {
    @script is some(script)
      and own_words(script, @id)
        == @introduction.typed_words() + script.lines.sum(it => {
          if it.greeting_id == @id { it.line.typed_words() } else { 0 }
        })
  }

  if @is_joined() { return :shared }
  @review(@introduction, @approved_introduction(), note)
}

pub fn Placement.approved_line(self, author_id: Str) -> Line? { @script?.line_by(@id, author_id) }

pub fn Placement.line_review(self, author_id: Str, written: WrittenLine) -> Review {
  @review(written.line, @approved_line(author_id), written.note)
}
