// How an article's text is drawn: in the article, in Preview and in the report.
import test_tabs { BrowserTab, css }
import server/scenarios { TestClient }
import ./helpers { published, writer }
import ./main { play }

type Place = article | preview | report

fn show(tab: BrowserTab, id: Str, place: Place) {
  match place {
    :article => tab.visit("/articles/{id}")
    :preview => {
      tab.visit("/ranking/{id}/rewrite")
      tab.click("Preview")
    }
    :report => {
      tab.visit("/ranking/{id}?tab=versions")
      tab.click("The first text")
    }
  }
}

// ## Numbers

// A step's number isn't an element, so a test can't ask where it is. It ends where its item starts,
// and this gives its width for each count of digits, by measuring bold text.
fn number_widths(author: TestClient, tab: BrowserTab) -> List<F64> {
  body = List.filled_by(11, digits => "**{"0".repeat(digits)}.\u{a0}**").join("\n")
  show(tab, published(author, "Ruler", body: body), :article)
  tab.bounding_boxes(css(".article-text strong")).map(box => box.width)
}

// `numbers` are those that the steps are shown with.
fn expect_whole(tab: BrowserTab, numbers: [Int], widths: [F64]) {
  text = tab.bounding_box(css(".article-text"))
  steps = tab.bounding_boxes(css(".article-text ol > li"))
  expect steps.size == numbers.size and text.x >= 0 and not tab.overflows_horizontally(css("html"))
  for i, step in steps { expect step.x - widths["{numbers[i]}".size] >= text.x }
}

test "a long number that starts a line is whole and on screen" with scenarios, test_tabs {
  set_time_limit(2m)
  lines: [Str] = [
    "Call the help desk on",
    "5551234. They answer all day.",
    "Your code is",
    "48213. Type it in.",
    "2147483647. That is the limit.",
  ]

  play(() => {
    wes = writer("wes")
    (id, tab) = (published(wes, "Help desk", body: lines.join("\n")), wes.open_tab("/"))
    widths = number_widths(wes, tab)
    for width in [320, 390, 1280] {
      tab.resize(width, 900)
      for place in [Place.article, :preview] {
        show(tab, id, place)
        expect_whole(tab, [5551234, 48213, 2147483647], widths)
      }

      // The report's numbers are elements.
      show(tab, id, :report)
      card = tab.bounding_box(css(".history .card"))
      expect card.x >= 0 and card.x + card.width <= F64(width)
      for number in ["5551234.", "48213.", "2147483647."] {
        box = tab.bounding_box(css(".history .card span", text: number))
        expect box.x >= card.x and box.x + box.width <= card.x + card.width
      }

      expect not tab.overflows_horizontally(css(".history .card, .history .card *"))
    }
  })
}

test "a list has room for its numbers, however long they are or become" with scenarios, test_tabs {
  set_time_limit(2m)
  longer_by_one = List.filled_by(9, i => 10.pow(i + 1)).flat_map(next => [next - 1, next])
  (typed, shown) = each(
    (copy longer_by_one, copy longer_by_one),
    (List.filled(1_000, 1), List.filled_by(1_000, i => i + 1)),
  )

  play(() => {
    wes = writer("wes")
    steps = typed.map(number => "{number}. Go").join("\n")
    id = published(wes, "Wi-Fi", body: "{steps}\n{"8".repeat(60)}. That's too long for a step.")
    tab = wes.open_tab("/")
    widths = number_widths(wes, tab)
    tab.resize(320, 900)
    for place in [Place.article, :preview] {
      show(tab, id, place)
      expect_whole(tab, shown, widths)
    }
  })
}

test "steps 1 to 12 line up as one list" with scenarios, test_tabs {
  play(() => {
    wes = writer("wes")
    id = published(wes, "Wi-Fi", body: List.filled_by(12, i => "{i + 1}. Go on").join("\n"))
    tab = wes.open_tab("/articles/{id}")
    tab.resize(320, 900)
    steps = tab.bounding_boxes(css(".article-text li"))
    expect tab.count(css(".article-text ol")) == 1
    expect steps.size == 12 and steps.all(step => step.x == steps[0].x)
  })
}

// ## Links

test "a link that the page won't open is plain text, with its address" with scenarios, test_tabs {
  addresses: [Str] = [
    "smb://files.example/team",
    `\\files\team`,
    "ms-settings:network-wifi",
    "192.168.1.1:8080",
    "javascript:alert(1)",
  ]

  play(() => {
    wes = writer("wes")
    body = addresses.map(address => "Open [the team drive]({address}).").join("\n")
    (id, tab) = (published(wes, "Drives", body: body), wes.open_tab("/"))
    for place in Place.all {
      show(tab, id, place)
      for address in addresses {
        expect tab.has_text(css(drawn_text), "Open the team drive ({address}).")
      }

      expect tab.count(css(links)) == 0
    }
  })
}

test "a link that opens shows only its words" with scenarios, test_tabs {
  addresses: [Str] = ["https://example.com/a_(b)", "mailto:help@example.com", "/verdicts"]
  play(() => {
    wes = writer("wes")
    body = addresses.map(address => "Open [this]({address}).").join("\n")
    (id, tab) = (published(wes, "Links", body: body), wes.open_tab("/"))
    for place in Place.all {
      show(tab, id, place)
      expect tab.texts(css(links)) == ["this", "this", "this"]
      for i, address in addresses {
        expect not tab.has_text(css(drawn_text), address)
        if place is :report { continue }  // Its links can't be pressed.
        expect tab.attribute(css(".article-text p:nth-child({i + 1}) a"), "href") == address
      }
    }
  })
}

const drawn_text = ".article-text, .history .card"
const links = ".article-text a, .history .card [title]"
