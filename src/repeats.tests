// A host can't have two greetings for the same occasion and name in a segment.
import server/scenarios
import ../share/wording { Introduction, Names }
import ./account { joined, signed_in }
import ./main { play }
import ./orders { new_host, place_order }
import ./rebooking { move_as }
import ./schedule { list_segment }

with scenarios

const repeated = "You've already ordered that greeting for this segment."

test "a name is the same whatever is around its words, but not with another accent" {
  play(() => {
    producer = signed_in("admin")
    (first, second) = (list_segment(producer), list_segment(producer, day: 3))
    (ada, _) = new_host("Ada", first)
    alike: List<Names> = ["Mama  Ngozi", "Mama\u{a0}Ngozi", "mama-ngozi.", "Mama Ngozi 🎂"]
    for celebrant in alike {
      expect place_order(ada, first, Introduction { celebrant }) fails e and e.message == repeated
    }

    id = place_order(ada, second, Introduction { celebrant: "Mama Ngozi 🎂" })
    expect move_as(ada, id, second, first) fails e and e.message == repeated
    _ = place_order(ada, first, Introduction { celebrant: "Mama Ngọzi" })
    _ = new_host("Bola", first)
  })
}
