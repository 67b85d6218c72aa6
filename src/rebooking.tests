import test_tabs { css }
import server/scenarios
import ./helpers {
  Family, JoinedOrders, approve_waiting, family, joined_orders, list_segment, reading_now,
  script_of, slot_on,
}
import ./main { play }

with scenarios

const shared_warning =
  "If other orders share its introduction, that stays in their script until another is approved."

test "a host who cancels is told first that a shared introduction stays" with test_tabs {
  play(() => {
    JoinedOrders { producer, ada, adas, bola, bolas, .. } = joined_orders()
    approve_waiting(producer, bolas)
    tab = ada.open_tab("/greetings/{adas}")
    tab.click("More for Mama Ngozi")
    tab.click("Cancel this greeting…")
    expect tab.has_text(css("dialog"), shared_warning)
    tab.click("Cancel the greeting")
    expect script_of(bola, bolas) == ["Happy birthday to Mama Ngozi!", "From Bola: Long life"]
    expect reading_now(producer, bolas).value.seconds == 9
  })
}

test "whoever cancels or moves a greeting is told of what it leaves behind" with test_tabs {
  play(() => {
    Family { producer, ada, segment, id, .. } = family()
    _ = list_segment(producer, slot_on(3))
    tab = if each(true, false) {
      ada.open_tab("/greetings/{id}")
    } else {
      producer.open_tab("/studio/{segment}")
    }

    tab.click("More for Mama Ngozi")
    tab.click(each("Cancel this greeting…", "Move to another segment…"))
    expect tab.has_text(css("dialog"), shared_warning)
  })
}
