// A host can't have two greetings for the same occasion and name in a segment.
import server/scenarios
import ../share/wording { Introduction, Names, for_mama }
import ./account { joined, signed_in }
import ./helpers {
  bill_of, list_segment, move_as, new_host, place_order, reword_introduction, slot_on,
}
import ./main { play }

with scenarios

const repeated = "You've already ordered that greeting for this segment."

test "a name is the same whatever is around its words, but not with another accent" {
  play(() => {
    producer = signed_in("admin")
    (first, second) = (list_segment(producer), list_segment(producer, slot_on(3)))
    (ada, _) = new_host("Ada", first)
    alike: List<Names> = ["Mama  Ngozi", "Mama\u{a0}Ngozi", "mama-ngozi.", "Mama Ngozi 🎂"]
    for celebrant in alike {
      expect place_order(ada, first, Introduction { celebrant }) fails e and e.message == repeated
    }

    id = place_order(ada, second, Introduction { celebrant: "Mama Ngozi 🎂" })
    expect move_as(ada, id, second, first) fails e and e.message == repeated
    _ = place_order(ada, first, Introduction { celebrant: "Mama Ngọzi" })
    _ = new_host("Bola", first)
  })
}

test "an edit or a producer's move may make a repeat, but a host's move may not" {
  play(() => {
    (producer, ada) = (signed_in("admin"), joined("ada"))
    paid = list_segment(producer, slot_on(length: 600, speed: 60, price: 100))
    free = list_segment(producer, slot_on(3, length: 600, speed: 60, price: 0))
    first = place_order(ada, paid)
    second = place_order(ada, paid, Introduction { celebrant: "Papa Obi" })
    reword_introduction(ada, second, for_mama())
    move_as(ada, second, paid, free)
    expect move_as(ada, second, free, paid) fails e and e.message == repeated
    move_as(producer, second, free, paid)
    for id in [first, second] { expect bill_of(ada, id).cost == 900 }
    for mover in [ada, producer] {
      expect move_as(mover, second, paid, paid) fails e
        and e.message == "It's already in that segment."
    }
  })
}

// ## Any name
// These build each name from words that are known, so they don't rely on how the code finds them.

// The spellings in a row are all one word, and no two rows are the same word.
table Word | first: Str | second: Str    | third: Str {
  ngozi    | "Ngozi"    | "NGOZI"        | "ngo\u{ad}zi"
  dotted   | "Ngọzi"    | "NGO\u{323}ZI" | "ngọzi"
  said     | "Said"     | "SAID"         | "said"
  sa_id    | "Sa'id"    | "SA’ID"        | "Sa\u{2bc}id"
  seventy  | "70th"     | "70TH"         | "70th7️⃣"
  and_sign | "&"        | " & "          | "(&)"
}

const gaps: List<Text> = [" ", "  ", "\u{a0}", "\u{200b}", "-", ". ", "’ ", " '", "🎂", "❤️", " 7️⃣"]

type Which = Int where 0 <= it <= 2
type Gap = Int where 0 <= it <= 10
type FewWords = List<Word> where 1 <= it.size <= 3

// How each word is spelled, and what comes before it and at the end.
data Style { spellings: [Which; 3], gaps: [Gap; 4] }

fn Style.write(self, words: FewWords) -> Introduction {
  var name = ""
  for i, word in words {
    name.add(gaps[@gaps[i]] + [word.first, word.second, word.third][@spellings[i]])
  }

  Introduction { celebrant: Names.of(name + gaps[@gaps[3]]) else panic("not a name") }
}

type Difference = no_difference | reversed | one_more | another_first(Word)

test "an order or a host's move is a repeat exactly if its name has the same words" (
  words: FewWords,
  difference: Difference,
  styles: [Style; 2],
) {
  set_time_limit(5m)
  others = FewWords.of(match difference {
    :no_difference => words
    :reversed => words.reversed()
    :one_more => words + [words[0]]
    :another_first(word) => [word] + words[1..]
  }) else words

  play(() => {
    (producer, ada) = (signed_in("admin"), joined("ada"))
    (first, second) = (list_segment(producer), list_segment(producer, slot_on(3)))
    _ = place_order(ada, first, styles[0].write(words))
    again = styles[1].write(others)
    is_refused = if each(true, false) {
      place_order(ada, first, again) fails e and e.message == repeated
    } else {
      move_as(ada, place_order(ada, second, again), second, first) fails e and e.message == repeated
    }

    expect is_refused == (others == words)
  })
}
