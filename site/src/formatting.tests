fn plain(text: Str) -> Span { Span { style: :plain, text } }

fn link(address: Str) -> Style { :link(safe_href(address) else panic("it has to open")) }

test "a line's first word says what kind it is" {
  kinds =
    parse("# Start\r\n\n 12. Open it\n- Or not\n> Careful\n-5 is cold\n1.5 GB").map(it => it.kind)
  expect kinds == [:heading, :step(12), :bullet, :note, :paragraph, :paragraph]
}

test "neighboring steps make one list, and so do neighboring bullets" {
  expect blocks("a\nb\n1. c\n\n2. d\n- e\n- f\n- g\n3. h").map(it => it.size) == [1, 1, 2, 3, 1]
}

test "a number that ends a sentence on a new line is still shown" {
  expect numbers_shown("1. Set the port to\n8080. Then save.\n2. Restart") == ["1.", "8080.", "2."]
  expect numbers_shown("Call us on\n5551234567. We can help.") == ["5551234567."]
}

test "every number is shown as it was typed, unless it's a 1 after a 1" (picks: List<u8>) {
  markers: [Str] = ["0.", "1.", "2.", "3.", "0800.", "8080.", "2147483647.", "2147483648."]
  typed = picks.map(pick => Text(markers[Int(pick) % markers.size]))
  shown = numbers_shown(typed.map(marker => "{marker} Go").join("\n"))
  expect shown.size == typed.size
  for i, marker in typed {
    expect shown[i] == marker or (i > 0 and typed[i - 1] == "1." and marker == "1.")
  }
}

expect numbers_shown("1. Open it\n1. Close it\n1. Wait") == ["1.", "2.", "3."]

// The first word of each line that starts with a digit, as a browser shows it. A list counts up
// from its first step's number, or from 1 if that doesn't fit in 32 bits.
fn numbers_shown(body: Str) -> List<Text> {
  var shown = List<Text>()
  for block in blocks(body) {
    for index, line in block {
      shown.push(match block[0].kind {
        :step(start) => "{Int(i32.of(start) else 1) + index}."
        else => Text(line.spans[0].text.cut(' ').0)
      })
    }
  }

  shown.filter(word => word[0].is_digit())
}

test "a line can have bold words, code and links" {
  expect parse_spans("Né **Save** `a**b` [here](/x)é") == [
    plain("Né "),
    Span { style: :bold, text: "Save" },
    plain(" "),
    Span { style: :code, text: "a**b" },
    plain(" "),
    Span { style: link("/x"), text: "here" },
    plain("é"),
  ]
}

test "a link's address can have parentheses" {
  expect parse_spans("(See [Terminal](/wiki/Terminal_(macOS)).)") == [
    plain("(See "),
    Span { style: link("/wiki/Terminal_(macOS)"), text: "Terminal" },
    plain(".)"),
  ]
}

test "a bracket that comes before a link isn't part of it" {
  expect parse_spans("Press Ctrl+[ or see [keys](/keys)")
    == [plain("Press Ctrl+[ or see "), Span { style: link("/keys"), text: "keys" }]
}

// Words in which each bracket that's opened is closed.
type Phrase = word | bracketed(List<Phrase>) | parenthesized(List<Phrase>)

fn written(phrases: [Phrase]) -> Text {
  pieces = phrases.map(phrase => match phrase {
    :word => "é"
    :bracketed(inside) => "[{written(inside)}]"
    :parenthesized(inside) => "({written(inside)})"
  })

  pieces.join("")
}

test "a link and the text round it come out as they were typed" (
  words: List<Phrase>,
  path: List<Phrase>,
) {
  (label, address) = ("a{written(words)}", "/{written(path)}")
  surroundings: [Str] = [" ", "[ ", "] ", "( ", ") ", "[x] ", "(x) "]
  for before in surroundings {
    for after in surroundings {
      expect parse_spans("{before}[{label}]({address}){after}")
        == [plain(before), Span { style: link(address), text: label }, plain(after)]
    }
  }
}

test "a link either opens or shows its address as it was typed, and never runs a script" (
  start: u8,
  picks: List<u8>,
) {
  starts: [Str] = [
    "https://", "mailto:", "/", "#", "//", "smb://", `\\`, "10.0.0.1:", "data:", "javascript:",
    " JavaScript:", "java\tscript:", "\u{1}javascript:",
  ]
  pieces: [Str] = ["a", "é", ".", "/", ":", "@", " ", `\`, "**b**", "`c`", "(d)", "[e](/f)"]
  address = "{starts[Int(start) % starts.size]}"
    + picks.map(pick => pieces[Int(pick) % pieces.size]).join("")
  [span] = parse_spans("[go]({address})") else panic("it's all one span")
  if span.style is :link(target) {
    expect span.text == "go" and safe_href(address) == target
    expect not address.lower_ascii().contains("script:")
  } else {
    expect span.text == "go ({address})" and safe_href(address) is none
  }
}

test "marks that aren't closed stay as they were typed" {
  text = each("2 ** 3", "a ` b", "[x] (y)", "[x](y", "****")
  expect parse_spans(text) == [plain(text)]
}

test "no word is lost, however the marks are mixed" (picks: List<u8>) {
  pieces: [Str] = ["**", "*", "`", "[", "]", "(", ")", " ", "é"]
  text = picks.map(pick => pieces[Int(pick) % pieces.size]).join("")
  kept = parse_spans(text).map(span => {
    if span.style is :link(address) { "{span.text}{address}" } else { span.text }
  })

  expect kept.join("").chars.list().count(c => c == 'é') == text.chars.list().count(c => c == 'é')
}
