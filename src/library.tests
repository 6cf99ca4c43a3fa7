import test_tabs { BrowserTab, css, open_tab }
import server/scenarios { anonymous, becomes_true, wait }
import ./helpers { published, rewritten, writer }
import ./main { play }

test "a new server shows a visitor an empty library" with scenarios, test_tabs {
  play(() => {
    tab = open_tab("/")
    expect tab.is_visible("No articles have been published yet.")
  })
}

test "the library is arranged by topic, and a search needs every word" with scenarios, test_tabs {
  play(() => {
    wes = writer("wes")
    _ = published(wes, "Wi-Fi", topic: "Network", body: "Ask in the café.")
    _ = published(wes, "Refunds", topic: "Billing", body: "Ask us.")
    rewritten(wes, published(wes, "eduroam", topic: "network"), [])

    tab = open_tab("/")
    expect tab.texts(css(".shelf h2")) == ["Billing", "Network"]
    expect tab.texts(css(".shelf a")) == ["Refunds", "eduroam", "Wi-Fi"]
    tab.type("Search the articles", "CAFE ask")
    expect becomes_true(2s, () => tab.texts(css(".shelf a")) == ["Wi-Fi"])
    tab.type("Search the articles", "wait")
    expect becomes_true(2s, () => tab.texts(css(".shelf a")) == ["eduroam"])
    tab.type("Search the articles", "wait refunds")
    expect becomes_true(2s, () => tab.is_visible("No article has all of those words. Try fewer."))
  })
}

test "punctuation round a word doesn't spoil a search" with scenarios, test_tabs {
  play(() => {
    wes = writer("wes")
    _ = published(
      wes,
      "Accounts",
      topic: "Help",
      body: "Reset your password here. Use C++ or e-mail.",
    )
    _ = published(wes, "Printers", topic: "Help", body: "Call the desk.")
    tab = open_tab("/")
    searches: [Str] = [
      "password?",
      "password ?",
      `"reset your password"`,
      "“password, reset!”",
      "(e-mail)",
      "C++",
    ]

    for search in searches { expect found(tab, search) == ["Accounts"] }
    expect found(tab, "password? printer").is_empty()
    expect found(tab, "?") == ["Accounts", "Printers"]
  })
}

test "a search reads only its first 200 bytes" with scenarios {
  play(() => {
    _ = published(writer("wes"), "Accounts", body: "Reset your password.")
    for (spaces, shelves) in [(1, 0), (191, 0), (192, 1)] {
      search = "password{" ".repeat(spaces)}zebra"
      expect anonymous().send(Server.library.shelves(search)).size == shelves
    }
  })
}

// Each word has marks before it and after it, and may be empty. Marks inside a word count, and so
// do any that aren't in the list.
type Typed = List<(List<u8>, u8, List<u8>)> where it.size <= 3

test "a search finds an article just if it has each word, whatever marks are round them" (
  typed: Typed,
) {
  content = Content { title: "Accounts", topic: "Help", body: "Don't reset C++ at a.b or a café" }
  present: [Str] = ["", "reset", "don't", "C++", "a.b", "CAFÉ", "help"]
  absent: [Str] = ["printer", "re.set", "a,b", "reset+", "[help]", "-reset"]
  words = present + absent
  picked = typed.map(it => words[Int(it.1) % words.size])
  search = List.filled_by(typed.size, i => "{marks(typed[i].0)}{picked[i]}{marks(typed[i].2)}")
  expect matches(content, search.join(" ")) == picked.all(word => present.has(word))
}

fn marks(picks: [u8]) -> Text {
  all: [Str] = [".", ",", ";", ":", "!", "?", "(", ")", "'", `"`, "‘", "’", "“", "”"]
  picks[..min(picks.size, 4)].map(pick => all[Int(pick) % all.size]).join("")
}

fn found(tab: BrowserTab, search: Str) -> List<Text> {
  tab.type("Search the articles", search)
  wait(2s)
  tab.texts(css(".shelf a"))
}

test "topics are one if they differ only in case, or in how an accent was typed" with scenarios {
  play(() => {
    wes = writer("wes")
    topics: [Str] = ["Café", "Cafe\u{301}", "Größe", "GRÖSSE"]
    for topic in topics { _ = published(wes, "Wi-Fi", topic: topic) }
    expect wes.send(Server.library.shelves("")).map(it => (it.topic, it.articles.size))
      == [("Café", 2), ("Größe", 2)]
  })
}

test "a visitor reads an article, whose links can't run a script" with scenarios, test_tabs {
  play(() => {
    body = "1. Press **Go**\n> Wait\n2. See [this](/x) or [that](javascript:go)"
    _ = published(writer("wes"), "Wi-Fi", body: body)
    tab = open_tab("/")
    tab.click("Wi-Fi")
    expect tab.texts(css("article li")) == ["Press Go", "See this or that (javascript:go)"]
    expect tab.attribute(css("ol:last-child"), "start") == "2"
    expect tab.texts(css("article a[href]")) == ["this"]
    tab.visit("/articles/nothing")
    expect tab.is_visible("There's no such article.")
  })
}

test "a rewrite waits for the person who is reading" with scenarios, test_tabs {
  play(() => {
    wes = writer("wes")
    id = published(wes, "Wi-Fi")
    tab = open_tab("/articles/{id}")
    rewritten(wes, id, [])
    wait(5s)
    expect tab.is_visible("Pick Office.") and tab.has_text(css(".byline"), "Version 1, by wes")
    tab.click("Show the new version")
    expect tab.is_visible("Pick Office. Then wait.") and tab.has_text(css(".byline"), "Version 2")
  })
}
