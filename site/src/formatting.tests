fn plain(text: Str) -> Span { Span { style: :plain, text } }

test "a line's first word says what kind it is" {
  kinds =
    parse("# Start\r\n\n 12. Open it\n- Or not\n> Careful\n-5 is cold\n1.5 GB").map(it => it.kind)
  expect kinds == [:heading, :step(12), :bullet, :note, :paragraph, :paragraph]
}

test "neighboring steps make one list, and so do neighboring bullets" {
  expect blocks("a\nb\n1. c\n\n2. d\n- e\n- f\n- g\n3. h").map(it => it.size) == [1, 1, 2, 3, 1]
}

test "a line can have bold words, code and links" {
  expect parse_spans("Né **Save** `a**b` [here](/x)é") == [
    plain("Né "),
    Span { style: :bold, text: "Save" },
    plain(" "),
    Span { style: :code, text: "a**b" },
    plain(" "),
    Span { style: :link("/x"), text: "here" },
    plain("é"),
  ]
}

test "a link's address can have parentheses" {
  expect parse_spans("(See [Terminal](/wiki/Terminal_(macOS)).)") == [
    plain("(See "),
    Span { style: :link("/wiki/Terminal_(macOS)"), text: "Terminal" },
    plain(".)"),
  ]
}

test "a bracket that comes before a link isn't part of it" {
  expect parse_spans("Press Ctrl+[ or see [keys](/keys)")
    == [plain("Press Ctrl+[ or see "), Span { style: :link("/keys"), text: "keys" }]
}

// Words in which each bracket that's opened is closed.
type Phrase = word | bracketed(List<Phrase>) | parenthesized(List<Phrase>)

fn written(phrases: [Phrase]) -> Text {
  pieces = phrases.map(phrase => match phrase {
    :word => "é"
    :bracketed(inside) => "[{written(inside)}]"
    :parenthesized(inside) => "({written(inside)})"
  })

  pieces.join("")
}

test "a link and the text round it come out as they were typed" (
  words: List<Phrase>,
  path: List<Phrase>,
) {
  (label, address) = ("a{written(words)}", "/{written(path)}")
  surroundings: [Str] = [" ", "[ ", "] ", "( ", ") ", "[x] ", "(x) "]
  for before in surroundings {
    for after in surroundings {
      expect parse_spans("{before}[{label}]({address}){after}")
        == [plain(before), Span { style: :link(address), text: label }, plain(after)]
    }
  }
}

test "marks that aren't closed stay as they were typed" {
  text = each("2 ** 3", "a ` b", "[x] (y)", "[x](y", "****")
  expect parse_spans(text) == [plain(text)]
}

test "no word is lost, however the marks are mixed" (picks: List<u8>) {
  pieces: [Str] = ["**", "*", "`", "[", "]", "(", ")", " ", "é"]
  text = picks.map(pick => pieces[Int(pick) % pieces.size]).join("")
  kept = parse_spans(text).map(span => {
    if span.style is :link(address) { span.text + address } else { span.text }
  })

  expect kept.join("").chars.list().count(c => c == 'é') == text.chars.list().count(c => c == 'é')
}
