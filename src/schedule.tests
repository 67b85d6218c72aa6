// A scene starts on Monday 1 March 2027, just after 10 am in Nigeria.
import test_tabs { css }
import time
import server/scenarios { TestClient, wait }
import ./account { joined, signed_in }
import ./main { play }

// At 120 words a minute, a word takes half a second, which keeps the tests' sums easy.
pub fn slot_on(day: Int = 2, at: Str = "06:45", length: Int = 60, speed: Int = 120) -> Slot {
  Slot {
    name: "Sunrise Shout-outs",
    day: time.Date.of(2027, 3, day) else panic("not a day in March"),
    time: time.TimeOfDay.parse(at) else panic("not a time"),
    length,
    speed,
  }
}

// Lists a segment, by default for tomorrow, and returns its id.
pub fn list_segment(producer: TestClient, day: Int = 2, length: Int = 60) -> Text {
  producer.send(Server.schedule.add(slot_on(day, length: length)))
}

test "a listener sees the segments that haven't started, soonest first" with scenarios, test_tabs {
  play(() => {
    (producer, ada) = (signed_in("admin"), joined("ada"))
    expect ada.open_tab("/").is_visible("No segments are open yet. Check back soon.")
    for slot in [slot_on(3), slot_on(2, "08:15"), slot_on(1, "10:30"), slot_on(2, "06:45")] {
      _ = producer.send(Server.schedule.add(slot))
    }

    wait(31m)
    tab = ada.open_tab("/")
    expect tab.texts(css(".day h3")) == ["Tuesday 2 March", "Wednesday 3 March"]
    expect tab.texts(css(".day .time")) == ["6:45 am", "8:15 am", "6:45 am"]
  })
}

test "only a producer lists a segment, and not for a time that has passed" with scenarios {
  play(() => {
    expect list_segment(joined("ada")) fails e and e.kind is :forbidden
    expect signed_in("admin").send(Server.schedule.add(slot_on(1, "09:59"))) fails e
      and e.message == "That time has already passed in Nigeria."
  })
}
