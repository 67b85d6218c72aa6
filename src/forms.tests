// What's in an open form stays until its user changes that, whatever other people do.
import calls { Edit, Seen }
import test_tabs { BrowserTab }
import server/scenarios { TestClient, wait }
import ../share/slot { Slot }
import ./account { joined, signed_in }
import ./helpers { list_segment, new_host, order_form, set_message, slot_on }
import ./main { play }
import ./schedule

with scenarios, test_tabs

// These add something. A form that edits a saved value shows another's change, and asks about it.
type Form = new_segment | begun_segment | order | move

const segment_fields: List<Text> = [
  "Name",
  "Day",
  "Starts (WAT)",
  "Length in seconds",
  "Words a minute",
  "Price per word (₦)",
  "Sponsor's message (optional)",
  "Mornings in a row",
]

// Returns the tab that it's open in, and its fields.
fn Form.open(self, producer: TestClient, segment_id: Str) -> (BrowserTab, List<Text>) {
  match self {
    :new_segment | :begun_segment => {
      tab = producer.open_tab("/studio")
      tab.click("New segment")
      if self is :begun_segment { tab.type("Mornings in a row", "5") }
      (tab, segment_fields)
    }
    :order => (order_form(joined("ada"), segment_id), ["Segment", "Words to book"])
    :move => {
      (ada, id) = new_host("Ada", segment_id)
      tab = ada.open_tab("/greetings/{id}")
      tab.click("More for Mama Ngozi")
      tab.click("Move to another segment…")
      (tab, ["New segment"])
    }
  }
}

type Change = adds_a_segment | retimes_the_last | changes_its_message | deletes_it

test "no field changes by itself, whatever a producer does to the schedule meanwhile" {
  set_time_limit(2m)
  play(() => {
    producer = signed_in("admin")
    first = list_segment(producer, slot_on(3, speed: 60, price: 100))
    _ = list_segment(producer, slot_on(4, speed: 60, price: 100))
    last_slot = slot_on(5, length: 90, speed: 60, price: 200)
    last = list_segment(producer, last_slot, "Drink Zobo Fresh")
    form: Form = each(:new_segment, :begun_segment, :order, :move)
    (tab, fields) = form.open(producer, first)
    opened_with = fields.map(field => tab.value(field))

    other = Slot { ..slot_on(length: 30, speed: 90, price: 500), name: "Dawn Chorus" }
    change: Change = each(:adds_a_segment, :retimes_the_last, :changes_its_message, :deletes_it)
    match change {
      :adds_a_segment => _ = list_segment(producer, other, "Bank with Unity")
      :retimes_the_last =>
        _ = producer.send(Server.schedule.change(last, Edit.of(last_slot, other)))
      :changes_its_message => set_message(producer, last, "Bank with Unity")
      :deletes_it => producer.send(Server.schedule.delete(last, Seen.of(last_slot)))
    }

    wait(1m)
    expect fields.map(field => tab.value(field)) == opened_with
  })
}
