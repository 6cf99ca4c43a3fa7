// Reads the little formatting that an article can have. Whatever isn't understood stays as text.

// A link that the page won't open is `as_typed`, and its text has its address after its words.
pub type Style = plain | bold | code | link(address: Href) | as_typed
pub data Span { style: Style, text: Text }

// A step keeps the number that was typed, so a list can go on after a note.
pub type Kind = paragraph | heading | step(number: i32) | bullet | note
pub data Line { kind: Kind, spans: List<Span> }

pub fn parse(body: Str) -> List<Line> {
  body.lines().filter(line => not line.is_blank()).map(line => parse_line(line.trim()))
}

// Gathers neighboring steps, and neighboring bullets, into lists. Any other line is by itself.
pub fn blocks(body: Str) -> List<List<Line>> {
  var found = List<List<Line>>()
  for line in parse(body) {
    if found.last() is some(list) and continues(list, line.kind) {
      found[found.size - 1].push(line)
    } else {
      found.push([line])
    }
  }

  found
}

// A browser counts up from a list's first number, so a step with any other starts a new list. As in
// Markdown, a writer may also number every step 1.
fn continues(list: [Line], next: Kind) -> Bool {
  match (list[0].kind, next) {
    (:bullet, :bullet) => true
    (:step(first), :step(number)) => {
      Int(number) == Int(first) + list.size or (number == 1 and list.last()?.kind == next)
    }
    else => false
  }
}

fn parse_line(line: Str) -> Line {
  if line.cut(' ') is (marker, some(rest)) and kind_marked_by(marker) is some(kind) {
    return Line { kind, spans: parse_spans(rest.trim()) }
  }

  Line { kind: :paragraph, spans: parse_spans(line) }
}

fn kind_marked_by(marker: Str) -> Kind? {
  match marker {
    "#" | "##" => :heading
    "-" | "*" => :bullet
    ">" => :note
    else => :step(try step_number(marker))
  }
}

// A browser's list can't show a leading zero, or a number that doesn't fit in 32 bits.
fn step_number(marker: Str) -> i32? {
  digits = try marker.strip_suffix(".")
  number = try i32.of(try digits.parse_digits(10))
  if "{number}" == digits { number } else { none }
}

fn parse_spans(text: Str) -> List<Span> {
  var spans = List<Span>(), done = 0
  for at, byte in text.bytes {
    if at < done or byte is not ('*' | '`' | '[') { continue }
    (span, rest) = styled_start(text[at..]) else continue
    spans.push(Span { style: :plain, text: text[done..at] })
    spans.push(span)
    done = text.size - rest.size
  }

  spans.push(Span { style: :plain, text: text[done..] })
  spans.filter(span => not span.text.is_empty())
}

// If `text` starts with bold words, code or a link, returns that and what follows it.
fn styled_start(text: Str) -> (Span, Str)? {
  if enclosed(text, "**", "**") is some((words, rest)) {
    return (Span { style: :bold, text: words }, rest)
  }

  if enclosed(text, "`", "`") is some((words, rest)) {
    return (Span { style: :code, text: words }, rest)
  }

  (label, after_label) = try bracketed(text, '[', ']')
  (address, rest) = try bracketed(after_label, '(', ')')
  href =
    safe_href(address) else return (Span { style: :as_typed, text: "{label} ({address})" }, rest)
  (Span { style: :link(href), text: label }, rest)
}

fn enclosed(text: Str, opening: Str, closing: Str) -> (Str, Str)? {
  from text

  (inside, rest) = (try text.strip_prefix(opening)).cut_text(closing)
  if inside.is_empty() { none } else { (inside, try rest) }
}

// Like `enclosed`, but there may be more pairs of these brackets inside.
fn bracketed(text: Str, opening: u8, closing: u8) -> (Str, Str)? {
  if text.bytes.first() != opening { return none }
  var depth = 0
  for at, byte in text.bytes {
    if byte == opening { depth += 1 }
    if byte == closing { depth -= 1 }
    if depth > 0 { continue }
    inside = text[1..at]
    return if inside.is_empty() { none } else { (inside, text[at + 1..]) }
  }

  none
}
