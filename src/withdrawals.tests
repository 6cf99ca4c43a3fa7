// Withdrawing a complaint, and what each side then sees.
import calls
import tasks
import test_tabs { BrowserTab, css }
import extra/data_table { Query }
import server/scenarios { TestClient, anonymous, wait }
import ./complaints
import ./helpers {
  complain, joined, praise, published, revised, revising, rewritten, signed_in, standing_and_flags,
  withdraw_by_form, withdrawing, writer,
}
import ./main { play }
import ./report
import ./verdicts

test "a complaint is withdrawn only once its reader confirms" with scenarios, test_tabs {
  play(() => {
    (wes, ann) = (writer("wes"), joined("ann"))
    id = published(wes, "Wi-Fi")
    complain(ann, id, 1, :unclear, comment: "Which profile?")
    before = wes.send(Server.complaints.list(id, Query {})).rows[0]
    (own, editor) = (ann.open_tab("/verdicts"), wes.open_tab("/ranking/{id}/rewrite"))
    own.click("Withdraw your complaint about Wi-Fi, version 1")
    own.click("Cancel")
    expect standing_and_flags(wes, id) == (1, 0) and editor.is_visible("Which profile?")

    withdraw_by_form(own, 1)
    expect own.texts(css("li .status")) == ["Withdrawn"] and own.count(css("li button")) == 0
    expect not editor.is_visible("1 standing") and not editor.is_visible("Which profile?")
    expect wes.send(Server.complaints.list(id, Query {})).rows
      == [complaints.ListedComplaint { ..before, status: :withdrawn }]
  })
}

test "only its reader withdraws a complaint, as they saw it, and only once" with scenarios {
  play(() => {
    (wes, ann, bo) = (writer("wes"), joined("ann"), joined("bo"))
    id = published(wes, "Wi-Fi")
    complain(ann, id, 1, :unclear)
    for other in [copy wes, copy bo, signed_in("admin")] {
      expect other.send(withdrawing(id, 1, :unclear)) fails e and e.kind is :not_found
    }

    expect anonymous().send(withdrawing(id, 1, :unclear)) fails e and e.kind is :signed_out
    expect ann.send(withdrawing(id, 1, :outdated)) fails e and e.code == "changed_elsewhere"
    praise(bo, id, 1)
    praised = verdicts.Said { article_id: id, version: 1, answer: :helpful, comment: "" }
    expect bo.send(Server.verdicts.withdraw(calls.Seen.of(praised))) fails e
      and e.kind is :forbidden
    expect standing_and_flags(wes, id) == (1, 0)

    rewritten(wes, id, [])
    wait(48h)
    ann.send(withdrawing(id, 1, :unclear))
    expect ann.send(withdrawing(id, 1, :unclear)) fails e and e.kind is :forbidden
  })
}

test "withdrawing a complaint on a replaced version takes down its flag, for good"
    with scenarios, test_tabs {
  play(() => {
    (wes, ann) = (writer("wes"), joined("ann"))
    id = published(wes, "Wi-Fi")
    rewritten(wes, id, [:outdated])
    for name in ["bo", "cy", "di", "ed"] { praise(joined(name), id, 2) }
    complain(ann, id, 2, :outdated)
    tab = wes.open_tab("/ranking/{id}?tab=versions")
    expect_cure(tab, "Raised again", "1 of 5 later verdicts raised it again.")
    revised(wes, id, [], it => it.topic = "Office")
    expect standing_and_flags(wes, id) == (1, 1)

    withdraw_by_form(ann.open_tab("/verdicts"), 2)
    expect standing_and_flags(wes, id) == (0, 0)
    expect_cure(tab, "Too early to tell", "0 of 4 later verdicts raised it again.")
    expect tab.texts(css(".history .score"))[1] == "4 of 5"
    expect complain(ann, id, 2, :outdated) fails e and e.kind is :forbidden
    praise(joined("flo"), id, 3)
    expect_cure(tab, "Held", "0 of 5 later verdicts raised it again.")
  })
}

// The tab has a report with one cure.
fn expect_cure(tab: BrowserTab, outcome: Str, evidence: Str) {
  wait(5s)
  expect tab.texts(css(".cures .status")) == [outcome] and tab.texts(css(".cures p"))[1] == evidence
}

test "a withdrawn complaint is never set aside, and one that's set aside can't be withdrawn"
    with scenarios, test_tabs {
  play(() => {
    (wes, ann, bo, cy) = (writer("wes"), joined("ann"), joined("bo"), joined("cy"))
    id = published(wes, "Wi-Fi")
    complain(ann, id, 1, :unclear)
    complain(bo, id, 1, :unclear)
    ann.send(withdrawing(id, 1, :unclear))
    rewritten(wes, id, [:unclear])
    expect bo.send(withdrawing(id, 1, :unclear)) fails e and e.kind is :forbidden
    complain(cy, id, 1, :unclear)
    expect standing_and_flags(wes, id) == (1, 0)
    cy.send(withdrawing(id, 1, :unclear))
    expect standing_and_flags(wes, id) == (0, 0)

    tab = wes.open_tab("/ranking/{id}")
    expect tab.is_visible("Version 2 set aside 1 complaint.")
    expect statuses_with(tab, "Withdrawn") == ["Withdrawn", "Withdrawn"]
    expect statuses_with(tab, "Set aside") == ["Set aside by version 2"]
    expect statuses_with(tab, "Standing").is_empty()

    expect [ann, copy bo, cy].map(is_asked) == [false, true, false]
    praise(bo, id, 2)
    rewritten(wes, id, [])
    expect not is_asked(bo)
  })
}

fn statuses_with(tab: BrowserTab, filter: Str) -> List<Text> {
  tab.click(css("button", text: "Status"))
  tab.click(filter)
  found = tab.texts(css("td .status"))
  tab.click(filter)
  tab.press("escape")
  found
}

fn is_asked(reader: TestClient) -> Bool { reader.open_tab("/verdicts").is_visible("Did it work?") }

test "giving the verdict again ends its withdrawal" with scenarios, test_tabs {
  play(() => {
    (wes, ann) = (writer("wes"), joined("ann"))
    id = published(wes, "Wi-Fi")
    rewritten(wes, id, [:outdated])
    complain(ann, id, 2, :outdated)
    ann.send(withdrawing(id, 2, :outdated))
    (tab, own) = (wes.open_tab("/ranking/{id}"), ann.open_tab("/articles/{id}"))
    expect standing_and_flags(wes, id) == (0, 0) and own.is_visible("Withdrawn")
    expect_cure(tab, "Untested", "No verdict has tested it.")

    for button in ["Change my answer", "No", "Send"] { own.click(button) }
    expect standing_and_flags(wes, id) == (1, 1) and not own.is_visible("Withdrawn")
    expect_cure(tab, "Raised again", "1 of 1 later verdict raised it again.")
  })
}

test "a withdrawal that races a cure is either refused or isn't set aside" with scenarios {
  play(() => {
    (admin, ann) = (signed_in("admin"), joined("ann"))
    id = published(admin, "Wi-Fi")
    complain(ann, id, 1, :unclear)
    cure = revising(admin, id, [:unclear], it => it.body = "Ask.")
    replies = simulate(only: [], () => tasks.map_index(2, i => match i {
      0 => admin.post_call(cure)
      else => ann.post_call(withdrawing(id, 1, :unclear))
    }))

    is_withdrawn = ann.send(Server.verdicts.mine())[0].is_withdrawn
    expect replies.map(reply => reply.status()) == [200, if is_withdrawn { 200 } else { 403 }]
    expect admin.send(Server.report.overview(id)).versions[0].cures[0].set_aside
      == Int(not is_withdrawn)
  })
}
