// The box under an article, through the page.
import test_tabs { BrowserTab, css, open_tab }
import server/scenarios { wait }
import ./helpers {
  answers_of, complain, join_by_form, joined, published, rewritten, sign_in_by_form, signed_in,
  writer,
}
import ./main { play }
import ./ranking

test "a visitor signs in under an article, and marks it helpful" with scenarios, test_tabs {
  play(() => {
    (id, ann) = (published(writer("wes"), "Wi-Fi"), joined("ann"))
    tab = open_tab("/articles/{id}")
    tab.click("Sign in to tell us")
    sign_in_by_form(tab, "ann", "a-password")
    tab.click("Yes")
    expect tab.texts(css("aside .badge")) == ["Helpful"]
    expect answers_of(ann) == [(1, :helpful)]
  })
}

test "a visitor who joins under an article comes back to its question" with scenarios, test_tabs {
  play(() => {
    tab = open_tab("/articles/{published(writer("wes"), "Wi-Fi")}")
    tab.click("Sign in to tell us")
    join_by_form(tab, "ann")
    expect tab.is_visible("Pick Office.") and tab.is_visible("Yes")
  })
}

test "a complaint needs a reason, and can be changed" with scenarios, test_tabs {
  play(() => {
    (id, ann) = (published(writer("wes"), "Wi-Fi"), joined("ann"))
    tab = ann.open_tab("/articles/{id}")
    tab.click("No")
    expect tab.is_visible("Writers see what you say and when, but not your name.")
    tab.type("Where did you get stuck? (optional)", "Which password?")
    tab.click("Send")
    expect tab.is_visible(css(".field-error")) and answers_of(ann).is_empty()
    tab.click("Unclear")
    tab.click("Send")
    expect tab.texts(css("aside .badge")) == ["Unclear"]

    tab.click("Change my answer")
    tab.click("No")
    expect tab.is_checked("Unclear")
    tab.click("Missing a step")
    tab.click("Send")
    expect tab.is_visible("Which password?") and answers_of(ann) == [(1, :failed(:missing_step))]
  })
}

test "a verdict goes to the version on screen, even after a rewrite" with scenarios, test_tabs {
  play(() => {
    (wes, ann) = (writer("wes"), joined("ann"))
    id = published(wes, "Wi-Fi")
    tab = ann.open_tab("/articles/{id}")
    tab.click("No")
    tab.click("Outdated")
    rewritten(wes, id, [:outdated])
    wait(5s)
    expect tab.has_text(css("aside"), "This is about version 1")
    tab.click("Send")
    expect answers_of(ann) == [(1, :failed(:outdated))] and not tab.is_visible("Change my answer")

    tab.click("Show the new version")
    tab.click("Yes")
    expect answers_of(ann) == [(2, :helpful), (1, :failed(:outdated))]
  })
}

test "signing in to complain about an old version doesn't flag its cure" with scenarios, test_tabs {
  play(() => {
    (wes, ann) = (writer("wes"), joined("ann"))
    id = published(wes, "Wi-Fi")
    tab = open_tab("/articles/{id}")
    rewritten(wes, id, [:outdated])
    wait(5s)
    tab.click("Sign in to tell us")
    sign_in_by_form(tab, "ann", "a-password")
    call_outdated(tab, 1)
    expect wes.send(Server.ranking.articles())[0].flags == 0
    expect answers_of(ann) == [(1, :failed(:outdated))]

    tab.click("Rate version 2 too")
    expect tab.is_visible("You rated version 1. This is about version 2.")
    tab.click("Yes")
    expect answers_of(ann) == [(2, :helpful), (1, :failed(:outdated))]
  })
}

// Someone reads the text only when they open it, and at `read` and `ask_for_the_new_version`.
type Move = rewrite | read | ask_for_the_new_version | reload | go_back | find_it_again | sign_in
type Moves = List<Move> where it.size <= 5

test "a verdict goes to the version that was read, however its reader gets back to the question" (
  before: Moves,
  after: Moves,
) with scenarios, test_tabs {
  set_time_limit(2m)
  expect_verdict_on_what_was_read(before + [Move.rewrite] + after)
}

test "a verdict goes to the version that was read, even if its tab has shown three"
    with scenarios, test_tabs {
  way_back = each(Move.reload, Move.go_back, Move.find_it_again, Move.sign_in)
  expect_verdict_on_what_was_read([:rewrite, :reload, :read, :rewrite, way_back])
}

fn expect_verdict_on_what_was_read(moves: [Move]) {
  play(() => {
    (admin, ann) = (signed_in("admin"), joined("ann"))
    id = published(admin, "Wi-Fi")
    tab = open_tab("/articles/{id}")
    var version_read = 1
    for move in moves {
      match move {
        :rewrite => {
          rewritten(admin, id, [:outdated])
          wait(5s)
        }
        :read => version_read = version_on_screen(tab)
        :ask_for_the_new_version => if tab.is_visible("Show the new version") {
          tab.click("Show the new version")
          version_read = version_on_screen(tab)
          expect not tab.is_visible("Which version did you read?")
        }
        :reload => tab.reload()
        :go_back => {
          tab.click("All articles")
          tab.back()
        }
        :find_it_again => {
          tab.click("All articles")
          tab.click("Wi-Fi")
        }
        :sign_in => sign_in_if_asked(tab)
      }

      wait(1s)
    }

    sign_in_if_asked(tab)
    call_outdated(tab, version_read)
    expect answers_of(ann) == [(version_read, :failed(:outdated))]
  })
}

fn version_on_screen(tab: BrowserTab) -> Int {
  byline = tab.texts(css(".byline"))[0]
  byline.cut(',').0.strip_prefix("Version ")?.to_int() else panic("the byline gives the version")
}

fn sign_in_if_asked(tab: BrowserTab) {
  if not tab.is_visible("Sign in to tell us") { return }
  tab.click("Sign in to tell us")
  sign_in_by_form(tab, "ann", "a-password")
}

// Acts as someone who has read that version, and who says so if they're asked.
fn call_outdated(tab: BrowserTab, version: Int) {
  if tab.is_visible("Which version did you read?") { tab.click("Version {version}") }
  tab.click("No")
  tab.click("Outdated")
  tab.click("Send")
}

test "a reader is reminded of their complaint, and a writer isn't asked" with scenarios, test_tabs {
  play(() => {
    (wes, ann, bo) = (writer("wes"), joined("ann"), joined("bo"))
    id = published(wes, "Wi-Fi")
    complain(ann, id, 1, :outdated)
    complain(bo, id, 1, :unclear)
    rewritten(wes, id, [:outdated])

    reminder = "You marked version 1 “Outdated”. Version 2 was meant to cure that."
    expect ann.open_tab("/articles/{id}").is_visible(reminder)
    expect not bo.open_tab("/articles/{id}").has_text(css("aside"), "meant to cure")
    expect wes.open_tab("/articles/{id}").has_text(css("aside"), own_article)
  })
}

const own_article = "You've saved a version of this article, so that's for others to say."

test "the box tells an article's writer why they can't rate it, and asks them nothing"
    with scenarios, test_tabs {
  way_on = each(Move.read, Move.reload, Move.ask_for_the_new_version)
  play(() => {
    (wes, win) = (writer("wes"), writer("win"))
    id = published(wes, "Wi-Fi")
    rewritten(win, id, [])
    tab = wes.open_tab("/articles/{id}")
    rewritten(win, id, [])
    wait(5s)
    if way_on is :reload { tab.reload() }
    if way_on is :ask_for_the_new_version { tab.click("Show the new version") }
    expect tab.texts(css("aside p")) == [own_article]
    expect tab.count(css("aside button, aside input")) == 0
  })
}

test "a verdict is saved once, whatever the network does" with scenarios, test_tabs {
  play(() => {
    (id, ann) = (published(writer("wes"), "Wi-Fi"), joined("ann"))
    tab = ann.open_tab("/articles/{id}")
    tab.set_network(each(:lost_request(1), :lost_reply(1), :repeat(5s)))
    tab.click("Yes")
    wait(45s)
    expect tab.texts(css("aside .badge")) == ["Helpful"] and answers_of(ann) == [(1, :helpful)]
  })
}
