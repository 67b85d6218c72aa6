import test_tabs { css }
import server/scenarios { wait }
import ./account { joined, signed_in }
import ./helpers { list_segment, place_order, slot_on }
import ./main { play }
import ./state { sample_state }
import ./studio

test "a listener sees the segments that haven't started, soonest first" with scenarios, test_tabs {
  play(() => {
    (producer, ada) = (signed_in("admin"), joined("ada"))
    expect ada.open_tab("/").is_visible("No segments are open yet. Check back soon.")
    for slot in [slot_on(3), slot_on(2, "08:15"), slot_on(1, "10:30"), slot_on(2, "06:45")] {
      _ = list_segment(producer, slot)
    }

    wait(31m)
    tab = ada.open_tab("/")
    expect tab.texts(css(".day h3")) == ["Tuesday 2 March 2027", "Wednesday 3 March 2027"]
    expect tab.texts(css(".day .time")) == ["6:45 am", "8:15 am", "6:45 am"]
  })
}

test "only a producer lists a segment, and not for a time that has passed" with scenarios {
  play(() => {
    expect list_segment(joined("ada")) fails e and e.kind is :forbidden
    expect list_segment(signed_in("admin"), slot_on(1, "09:59")) fails e
      and e.message == "That time has already passed in Nigeria."
  })
}

test "a producer lists a segment for three mornings, and the next form starts from it"
    with scenarios, test_tabs {
  play(() => {
    tab = signed_in("admin").open_tab("/studio")
    tab.click("New segment")
    expect tab.value("Day") == "2027-03-02"
    tab.type("Length in seconds", "95")
    tab.type("Words a minute", "20")
    tab.type("Mornings in a row", "3")
    tab.click("Add")
    expect tab.is_visible("Enter from 60 to 300 words a minute.")
    tab.type("Words a minute", "132")
    expect tab.has_text(css(".hint"), "room for about 209 words")
    tab.click("Add")
    expect tab.texts(css(".segments a")) == [
      "Tuesday 2 March 2027, 7:00 am",
      "Wednesday 3 March 2027, 7:00 am",
      "Thursday 4 March 2027, 7:00 am",
    ]
    expect tab.texts(css(".meter p")) == List.filled(3, "95 seconds free of 1:35 · 95 left")
    tab.click("New segment")
    expect tab.value("Words a minute") == "132"
  })
}

test "a price is in whole naira up to 10,000, and the next form suggests it"
    with scenarios, test_tabs {
  play(() => {
    tab = signed_in("admin").open_tab("/studio")
    tab.click("New segment")
    expect tab.value("Price per word (₦)") == "0"
    for price in ["-1", "99.5", "10001", ""] {
      tab.type("Price per word (₦)", price)
      tab.click("Add")
      expect tab.count(css(".field-error")) == 1 and tab.count(css(".segments a")) == 0
    }

    tab.type("Price per word (₦)", "10000")
    tab.click("Add")
    tab.click("New segment")
    expect tab.value("Price per word (₦)") == "10000"
    expect joined("ada").open_tab("/").is_visible("Morning Greetings · ₦10,000 a word")
  })
}

test "a producer changes a segment, and then deletes it" with scenarios, test_tabs {
  play(() => {
    producer = signed_in("admin")
    tab = producer.open_tab("/studio/{list_segment(producer)}")
    tab.click("Change timing")
    tab.type("Day", "2027-02-28")
    tab.click("Save")
    expect tab.is_visible("That time has already passed in Nigeria.")
    tab.type("Day", "2027-03-05")
    tab.type("Words a minute", "140")
    tab.type("Price per word (₦)", "50")
    tab.click("Save")
    expect tab.texts(css("hgroup > *"))
      == ["Friday 5 March 2027, 6:45 am", "Sunrise Shout-outs · 140 words a minute · ₦50 a word"]
    tab.click("Change timing")
    tab.click("Delete segment")
    tab.click("Delete")
    expect tab.is_visible("Add a segment, and listeners can start ordering.")
  })
}

test "a segment stays in the studio until midnight in Nigeria" with scenarios, test_tabs {
  play(() => {
    producer = signed_in("admin")
    _ = producer.send(Server.schedule.add(slot_on(1, "10:30"), 2))
    wait(13h + 50m)
    expect producer.send(Server.studio.from_today()).size == 2
    wait(20m)
    tab = producer.open_tab("/studio")
    expect tab.texts(css(".segments a")) == ["Tuesday 2 March 2027, 10:30 am"]
    tab.click("Earlier segments")
    expect tab.texts(css(".segments a")) == ["Monday 1 March 2027, 10:30 am"]
  })
}

test "a segment that has a greeting can't be deleted" with scenarios {
  play(() => {
    producer = signed_in("admin")
    segment = list_segment(producer)
    _ = place_order(joined("ada"), segment)
    expect producer.send(Server.schedule.delete(segment, Seen.of(slot_on()))) fails e
      and e.message == "This segment has greetings. Move or cancel them first."
  })
}

fn overlap_with(when: Str) -> Text { "That would overlap the segment on {when}." }

test "a segment can start as another ends, but not before, even past midnight" with scenarios {
  play(() => {
    producer = signed_in("admin")
    _ = list_segment(producer, slot_on(at: "07:00", length: 180, speed: 60))
    seven = overlap_with("Tuesday 2 March 2027, 7:00 am")
    expect list_segment(producer, slot_on(at: "07:02", speed: 60)) fails e and e.message == seven
    _ = list_segment(producer, slot_on(at: "07:03", speed: 60))
    early = list_segment(producer, slot_on(at: "06:59", speed: 60))
    longer = Edit.of(slot_on(2, "06:59", 60, 60), slot_on(2, "06:59", 61, 60))
    expect producer.send(Server.schedule.change(early, longer)) fails e and e.message == seven

    _ = list_segment(producer, slot_on(at: "23:59", length: 120, speed: 60))
    expect list_segment(producer, slot_on(3, at: "00:00", speed: 60)) fails e
      and e.message == overlap_with("Tuesday 2 March 2027, 11:59 pm")
  })
}

test "a segment of the greatest length is in the way until its last second" with scenarios {
  play(() => {
    producer = signed_in("admin")
    _ = list_segment(producer, slot_on(at: "07:00", length: 10_800, speed: 60))
    expect list_segment(producer, slot_on(at: "09:59:59", speed: 60)) fails e
      and e.message == overlap_with("Tuesday 2 March 2027, 7:00 am")
    _ = list_segment(producer, slot_on(at: "10:00", speed: 60))
  })
}

test "mornings are added all or none, and the form suggests the first free day"
    with scenarios, test_tabs {
  play(() => {
    producer = signed_in("admin")
    _ = list_segment(producer, slot_on(4, at: "07:00", speed: 60))
    tab = producer.open_tab("/studio")
    tab.click("New segment")
    expect tab.value("Day") == "2027-03-02"
    tab.type("Mornings in a row", "5")
    tab.click("Add")
    expect tab.is_visible(overlap_with("Thursday 4 March 2027, 7:00 am"))
    expect producer.send(Server.schedule.coming()).size == 1

    tab.type("Mornings in a row", "2")
    tab.click("Add")
    expect producer.send(Server.schedule.coming()).map(it => it.slot.day.day) == [2, 3, 4]
    tab.click("New segment")
    expect tab.value("Day") == "2027-03-05"
  })
}

// The sample's segments are all at the same time, as an earlier release allowed.
test "a segment that overlaps already can change, unless it's moved or lengthened into another" {
  (db, was, now) = (sample_state(), slot_on(), Moment.epoch())
  for kept in [Slot { ..was, name: "Dawn" }, slot_on(length: 59), slot_on(speed: 90), slot_on(3)] {
    check_change(db, "spare", was, kept, now)
  }

  for refused in [slot_on(length: 61), slot_on(at: "06:45:30", length: 10)] {
    expect check_change(db, "spare", was, refused, now) fails e
      and e.message == overlap_with("Tuesday 2 March 2027, 6:45 am")
  }
}

// These are around midnight, and a minute apart so that they often touch.
table Hour | at: Str {
  two_to   | "23:58"
  one_to   | "23:59"
  midnight | "00:00"
  one_past | "00:01"
}

table Span  | seconds: Int {
  minute    | 60
  just_over | 61
  longer    | 180
}

type March = Int where 2 <= it <= 5
type Few = Int where 1 <= it <= 3
data Wanted { day: March, hour: Hour, span: Span }
type Planning = add(Wanted, mornings: Few) | change(which: Few, Wanted)

// Each second that it's on air, counted from the start of March.
fn seconds_of(slot: Slot) -> List<Int> {
  first = slot.day.day * 86_400 + slot.time.ms_since_midnight() / 1000
  List.filled_by(slot.length, passed => first + passed)
}

fn first_in_the_way(listed: [Listing], wanted: [Slot]) -> Slot? {
  seconds = Set.of(wanted.flat_map(slot => seconds_of(slot)))
  taken = listed.map(it => it.slot).filter(slot => seconds_of(slot).any(it => seconds.has(it)))
  taken.min_by(slot => seconds_of(slot)[0])
}

test "a slot is refused or not suggested exactly if one of its seconds is taken" (
  steps: [Planning; 10],
) with scenarios {
  set_time_limit(5m)
  play(() => {
    producer = signed_in("admin")
    for step in steps {
      listed = producer.send(Server.schedule.coming())
      var others = copy listed, wanted = List<Slot>()
      reply = match step {
        :add(it, mornings) => {
          wanted = List.filled_by(mornings, i => slot_on(it.day + i, it.hour.at, it.span.seconds))
          producer.post_call(Server.schedule.add(wanted[0], mornings))
        }
        :change(which, it) => {
          if which > listed.size { continue }
          was = others.remove(which - 1)
          wanted = [slot_on(it.day, it.hour.at, it.span.seconds)]
          producer.post_call(Server.schedule.change(was.id, Edit.of(was.slot, wanted[0])))
        }
      }

      now_listed = producer.send(Server.schedule.coming())
      if first_in_the_way(others, wanted) is some(slot) {
        expect reply.contains(overlap_with(slot.when())) and now_listed == listed
      } else {
        expect now_listed.map(it => it.slot)
          == (others.map(it => it.slot) + wanted).sorted_by(slot => slot.start())
      }

      suggested = producer.send(Server.schedule.suggestion()).slot
      for day in 2..=suggested.day.day {
        is_free =
          first_in_the_way(now_listed, [Slot { ..suggested, day: slot_on(day).day }]) is none
        expect is_free == (day == suggested.day.day)
      }
    }
  })
}
