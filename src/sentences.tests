import ./markup
import ./rewrite { Replacement }

fn sentence_at(text: Str, cursor: Size) -> Text? {
  story = markup.read(text)
  story.text(try around(story, cursor))
}

test "a sentence ends at its stop or its paragraph" {
  expect sentence_at(`One. "Two 2.5." Three`, each(5..16)) == `"Two 2.5."`
  expect sentence_at("Title\n\nOne\ntwo", each(0..7)) == "Title"
  expect sentence_at("Title\n\nOne\ntwo", each(7..=14)) == "One\ntwo"
  expect sentence_at(`"Why?" she asked.`, 0) == `"Why?" she asked.`
  expect sentence_at(each("", " \n"), 0) is none
}

// What can come before a full stop, and whether it's an abbreviation or an initial.
const last_words: List<(Text, Bool)> =
  "Mr Mrs Ms Dr Prof St Jr Sr Inc Co Corp Ltd Jan Feb Aug Sept Oct Nov Dec".words()
      .map(word => (copy word, true))
    + "J I v É E\u{301} U.S p.m Ph.D J.-P 'J (J ex-Mrs mid-Jan".words()
      .map(word => (copy word, true))
    + "left Al 5 3a 21st ms Mar Sep Joan Cisco didn't Jo’s R&D Jay-Z U.S. J.. ❤️".words()
      .map(word => (copy word, false))

// What can come after that word, and whether it ends the sentence even after an abbreviation.
table Stop  | mark: Str | gap: Str | always_ends: Bool {
  plain     | "."       | " "      | false
  wide      | "."       | "  "     | false
  line      | "."       | "\n"     | false
  paragraph | "."       | "\n \n"  | true
  straight  | ".\""     | " "      | true
  curly     | ".”"      | " "      | true
  single    | ".’"      | " "      | true
  bracket   | ".)"      | " "      | true
  question  | "?"       | " "      | true
  cry       | "!"       | " "      | true
}

test "sentences are found as they were written, and only their first words get capitals" (
  parts: List<(u8, Stop)>,
) {
  var text = "", sentences = List<Span>(), openings = List<Size>(), start = 0
  for (choice, stop) in parts.first_items(8) {
    (word, is_short) = last_words[Int(choice) % last_words.size]
    openings.push(text.char_count())
    text.add("Jo {word}{stop.mark}")
    if stop.always_ends or not is_short {
      sentences.push(Span { start, end: text.char_count() })
      start = text.char_count() + stop.gap.size
    }

    text.add(stop.gap)
  }

  text.add("Jo")
  sentences.push(Span { start, end: text.char_count() })
  story = markup.read(text)
  for written in sentences {
    for cursor in written.start..=written.end { expect around(story, cursor) == written }
  }

  for at in openings {
    change = Replacement { span: Span { start: at, end: at + 2 }, wording: "we" }
    is_first = sentences.any(written => written.start == at)
    expect (rewrite.apply(story, [change], 'A').cells[at].char == 'W') == is_first
  }
}

test "each stop ends a sentence, unless it's a bare full stop after an abbreviation" {
  stop = each(Stop.all)
  for (word, is_short) in last_words {
    first = "{word}{stop.mark}"
    whole = "{first}{stop.gap}Jo"
    expect sentence_at(whole, 0) == if stop.always_ends or not is_short { first } else { whole }
  }
}
