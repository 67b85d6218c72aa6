// Random runs of the real server, compared after each step with a plain model of the brief. Three
// hosts order for the same birthday in a tight segment, and Bola adds lines to their greetings. In
// some runs, one or two of the orders are from before bookings.
import calls { Edit, Seen }
import server/scenarios { TestClient }
import ../share/sponsor { SponsorMessage }
import ../share/wording { for_mama, line_of }
import ./account { joined, signed_in }
import ./approvals
import ./desk
import ./greetings
import ./helpers {
  Earlier, approve_piece, book, code_of, message_of, place_order, play_earlier, reword,
  seconds_free, seconds_left, seen_now, set_message, slot_on,
}
import ./joins { Target }
import ./lines
import ./on_air
import ./placement { Stage }
import ./rebooking
import ./schedule

type Which = Int where 0 <= it <= 2
type Words = Int where 3 <= it <= 14
type Booked = Int where 1 <= it <= 20
type EarlierOrders = Int where 0 <= it <= 2
type SponsorsWords = Int where 0 <= it <= 7
type Seconds = Int where 5 <= it <= 30
type WordsAMinute = Int where 60 <= it <= 200

type Step =
  | write(Which, Words)
  | remove_line(Which)
  | approve_introduction(Which)
  | approve_line(Which)
  | take_out_line(Which)
  | join(Which, Which)
  | separate(Which)
  | book(Which, Booked)
  | cancel(Which)
  | mark_read(Which)
  | retime(Seconds, WordsAMinute)
  | thank_sponsor(SponsorsWords)

// `written` and `approved` are the words in Bola's line. Greetings with the same `script` share
// one, which has the introduction of the one that `opens` it, unless that has left. `place` puts
// them in order. One that's canceled, or is from before bookings, has nothing `booked`.
data Plain {
  booked: Int?,
  script: Int? = none,
  place: Int = 0,
  opens: Bool = false,
  written: Int? = none,
  approved: Int? = none,
  is_canceled: Bool = false,
}

fn Plain.is_heard(self) -> Bool { @opens or @approved is not none }

fn Plain.own_words(self) -> Int {
  (if @opens { 5 } else { 0 }) + (@approved else 0)
}

data Model {
  greetings: List<Plain>,
  read: List<Int> = [],
  length: Int = 16,
  speed: Int = 120,
  sponsors_words: Int = 0,
}

// The introduction has 5 words.
fn Model.words(self, script: Int) -> Int {
  5 + @greetings.filter(it => it.script == script).sum(it => it.approved else 0)
}

fn Model.seconds(self, words: Int) -> Int {
  var seconds = 0
  while seconds * @speed < words * 60 { seconds += 1 }
  seconds
}

fn Model.seconds_left(self) -> Int {
  var left = @length - @seconds(@sponsors_words)
  for script in Set.of(@greetings.filter_map(it => it.script)) { left -= @seconds(@words(script)) }
  left
}

fn Model.seconds_free(self) -> Int {
  var free = @length - @seconds(@sponsors_words) - @greetings.sum(it => @seconds(it.booked else 0))
  for script in Set.of(@greetings.filter_map(it => it.script)) {
    covered = @greetings.filter(it => it.script == script and it.booked is not none)
    free -= @seconds(@words(script) - covered.sum(it => it.own_words()))
  }

  free
}

fn Model.is_open(self, which: Which) -> Bool {
  not @greetings[which].is_canceled and not @read.any(script => @greetings[which].script == script)
}

fn Model.ahead_of(self, which: Int) -> Int {
  own = @greetings[which]
  @greetings.count(it => it.script == own.script and it.place < own.place)
}

fn Model.leads(self, which: Which) -> Bool { @ahead_of(which) == 0 }

fn Model.shows(self, which: Which, stage: Stage) -> Bool {
  if @greetings[which].is_canceled { return stage is :canceled }
  if not @greetings[which].is_heard() { return stage is :waiting }
  if @is_open(which) { stage is :approved } else { stage is :read(_) }
}

// Returns none if the step should be refused. `fresh` is a number that no script has had.
fn Model.after(self, step: Step, fresh: Int) -> Model? {
  var next = copy self
  match step {
    :write(g, words) if @is_open(g) => next.greetings[g].written = words
    :remove_line(g) if @is_open(g) and @greetings[g].written is not none => {
      next.greetings[g] = Plain { ..@greetings[g], written: none, approved: none }
    }
    :approve_introduction(g) if @is_open(g) => {
      if @greetings[g].script is none {
        next.greetings[g] = Plain { ..@greetings[g], script: fresh, opens: true, place: fresh }
      } else if @leads(g) {
        next.greetings[g].opens = true
      } else {
        return none
      }
    }
    :approve_line(g) if @is_open(g) and @greetings[g].script is not none =>
      next.greetings[g].approved = try @greetings[g].written
    :take_out_line(g) if @is_open(g) and @greetings[g].written is not none =>
      next.greetings[g].approved = none
    :join(g, into)
        if @is_open(g) and @is_open(into) and @greetings[g].script != @greetings[into].script => {
      target = try @greetings[into].script
      for i, other in @greetings {
        if i == g or (other.script is not none and other.script == @greetings[g].script) {
          next.greetings[i] = Plain {
            ..other,
            script: target,
            opens: false,
            place: (fresh + 1) * 1000 + @ahead_of(i),
          }
        }
      }
    }
    :separate(g)
      if @is_open(g)
        and @greetings[g].script is not none
        and not @leads(g) => next.greetings[g] = Plain {
          ..@greetings[g],
          script: none,
          approved: none,
        }
    :book(g, words) if @is_open(g) and @greetings[g].booked is not none =>
      next.greetings[g].booked = words
    :cancel(g) if @is_open(g) => next.greetings[g] = Plain { booked: none, is_canceled: true }
    :mark_read(g) => {
      script = try @greetings[g].script
      next.read.push(script)
      for i, other in @greetings {
        if other.script == script and not other.is_heard() { next.greetings[i].script = none }
      }
    }
    :retime(length, speed) => next = Model { ..self, length, speed }
    :thank_sponsor(words) => next.sponsors_words = words
    else => return none
  }

  is_within_bookings = next.greetings.all(it => it.own_words() <= (it.booked else it.own_words()))
  if is_within_bookings and next.seconds_free() >= 0 { next } else { none }
}

data Station {
  producer: TestClient,
  bola: TestClient,
  segment: Text,
  ids: List<Text>,
  codes: List<Text>,
}

fn Station.run(self, step: Step, model: Model) {
  match step {
    :write(g, words) if model.greetings[g].written is none =>
      _ = @bola.send(Server.lines.add(@codes[g], line_of("bola", words)))
    :write(g, words) => reword(@bola, @ids[g], line_of("bola", words))
    :remove_line(g) => @bola.send(
      Server.lines.remove(@ids[g], Seen.of(line_of("bola", model.greetings[g].written else 3)))
    )
    :approve_introduction(g) => approve_piece(@producer, @ids[g], 0)
    :approve_line(g) => approve_piece(@producer, @ids[g], 2)
    :take_out_line(g) =>
      @producer.send(Server.approvals.send_back(seen_now(@producer, @ids[g]), 2, "No.", true))
    :join(g, into) => {
      target = Seen.of(Target { id: @ids[into], introduction: for_mama() })
      @producer.send(Server.joins.join(seen_now(@producer, @ids[g]), target))
    }
    :separate(g) => @producer.send(Server.joins.separate(seen_now(@producer, @ids[g])))
    :book(g, words) => book(@producer, @ids[g], words)
    :cancel(g) => @producer.send(Server.rebooking.cancel(@ids[g], Seen.of(@segment)))
    :mark_read(g) => {
      reading = @reading(g) else fail calls.invalid("There's no script to mark.")
      @producer.send(Server.on_air.mark_read(@segment, @ids[g], Seen.of(reading)))
    }
    :retime(length, speed) => {
      was = slot_on(3, length: model.length, speed: model.speed)
      _ = @producer.send(
        Server.schedule.change(@segment, Edit.of(was, slot_on(3, length: length, speed: speed)))
      )
    }
    :thank_sponsor(words) => set_message(@producer, @segment, message_with(words))
  }
}

fn message_with(words: Int) -> SponsorMessage {
  SponsorMessage.of("Zobo ".repeat(words)) else panic("too long")
}

fn Station.reading(self, which: Int) -> greetings.Reading? {
  @producer.send(Server.greetings.one(@ids[which])).celebration.reading
}

// Ada and Dayo have earlier orders here. The first `unbooked` of those stay, and the rest are new.
fn open_station(earlier: Earlier, unbooked: EarlierOrders) -> Station {
  Earlier { producer, wednesday, .. } = earlier
  hosts = [signed_in("ada"), signed_in("dayo"), joined("chidi")]
  var ids = producer.send(Server.desk.open(wednesday)).entries.map(it => it.id)
  for id in ids[unbooked..] {
    producer.send(Server.rebooking.cancel(id, Seen.of(wednesday)))
  }

  ids.truncate(unbooked)
  for host in hosts[unbooked..] { ids.push(place_order(host, wednesday, words: 10)) }
  codes = List.filled_by(3, i => code_of(hosts[i], ids[i]))
  Station { producer, bola: signed_in("bola"), segment: wednesday, ids, codes }
}

// Few runs would reach a join by chance, so some begin with one.
const joining: List<Step> = [:approve_introduction(0), :join(1, 0), :write(2, 3), :join(2, 0)]

test "the server agrees with a plain model" (
  steps: [Step; 24],
  begins_joined: Bool,
  unbooked: EarlierOrders,
) with scenarios {
  set_time_limit(5m)
  play_earlier(earlier => {
    station = open_station(earlier, unbooked)
    var model = Model {
      greetings: List.filled_by(3, i => Plain { booked: if i < unbooked { none } else { 10 } }),
    }

    for number, step in joining[..if begins_joined { joining.size } else { 0 }] + steps {
      expected = model.after(step, number)
      is_refused = station.run(step, model) fails e and e.kind is :invalid | :not_found
      expect is_refused == (expected is none)
      model = expected else model
      expect seconds_left(station.producer, station.segment) == model.seconds_left()
      expect seconds_free(station.producer, station.segment) == model.seconds_free()
      expect message_of(station.producer, station.segment) == message_with(model.sponsors_words)
      entries = station.producer.send(Server.desk.open(station.segment)).entries
      for which, plain in model.greetings {
        shown = station.producer.send(Server.greetings.one(station.ids[which])).celebration
        expect shown.reading?.words == plain.script.map(script => model.words(script))
        expect model.shows(which, shown.stage)
        if not plain.is_canceled {
          expect shown.allowance?.spare == plain.booked.map(words => words - plain.own_words())
          entry =
            entries.first_where(it => it.id == station.ids[which]) else panic("not on the desk")
          expect (entry.items[0].piece.review is :approved) == plain.opens
        }
      }
    }
  })
}
