// What a host is told of wording that's over their booking. selling.tests has the relatives'
// warnings. Each order here begins with an introduction of 5 words, and a line of 4.
import test_tabs { css }
import server/scenarios { becomes_true }
import ../share/wording { Introduction, Line, for_mama }
import ./account { signed_in }
import ./approvals { approve_piece, approve_waiting, script_of }
import ./lines { reword }
import ./main { play }
import ./orders { new_host, reword_introduction }
import ./rebooking { book }
import ./selling { on_sale, over_by, warnings }

with scenarios, test_tabs

pub fn together_over_by(words: Str) -> List<Text> {
  [
    "Your introduction and line are together {words} over the booking. They can't both be approved until they're shorter or more words are booked.",
  ]
}

test "a host who shortens their introduction to make room for their line isn't warned" {
  play(() => {
    producer = signed_in("admin")
    segment = on_sale(producer)
    (ada, id) = new_host("Ada", segment, words: 11)
    reword_introduction(ada, id, Introduction { celebrant: "Mama Ngozi Eze Okafor" })
    approve_waiting(producer, id)
    reword(ada, id, Line { names: "Ada", message: "Long life and joy" })
    expect warnings(ada, id) == ([], over_by("2 words"))
    reword_introduction(ada, id, for_mama())
    expect warnings(ada, id) == ([], [])
    producer.open_tab("/studio/{segment}").click("Approve all for Mama Ngozi")
    expect script_of(ada, id) == ["Happy birthday to Mama Ngozi!", "From Ada: Long life and joy"]
  })
}

test "an introduction that fits by itself is only said not to fit together with the line" {
  play(() => {
    producer = signed_in("admin")
    (ada, id) = new_host("Ada", on_sale(producer))
    reword(ada, id, Line { names: "Ada", message: "Long life and good health" })
    approve_piece(producer, id, 0)
    reword_introduction(ada, id, Introduction { celebrant: "Mama" })
    expect warnings(ada, id) == (together_over_by("2 words"), together_over_by("2 words"))
    expect not ada.open_tab("/greetings/{id}").screen().contains("can't be approved")
    approve_piece(producer, id, 0)
    expect warnings(ada, id) == ([], over_by("2 words"))
  })
}

test "two edits that each fit, but not together, are warned of until the booking is raised" {
  play(() => {
    producer = signed_in("admin")
    (bola, id) = new_host("Bola", on_sale(producer), words: 10)
    approve_waiting(producer, id)
    reword(bola, id, Line { names: "Bola", message: "Long life always" })
    tab = bola.open_tab("/greetings/{id}")
    expect tab.count(css(".alert")) == 0
    tab.click("Edit the introduction")
    tab.type("Whose birthday is it?", "Mama Ngozi Eze")
    expect tab.texts(css(".alert")) == [
      "Your introduction and line are together 1 word over the booking. You can send it, but they can't both be approved until they're shorter or more words are booked.",
    ]

    tab.click("Send for approval")
    expect tab.texts(css(".alert")) == together_over_by("1 word") + together_over_by("1 word")
    book(bola, id, 11)
    expect becomes_true(5s, () => tab.count(css(".alert")) == 0)
  })
}
