// Publishing and rewriting, through the page.
import test_tabs { BrowserTab, css }
import server/scenarios { wait }
import ../share/reasons { Reason }
import ./help_center
import ./helpers { complain, joined, only_spacing, published, rewritten, withdrawing, writer }
import ./main { play }
import ./report

test "a writer previews an article, mends a mistake and publishes it" with scenarios, test_tabs {
  play(() => {
    tab = writer("wes").open_tab("/ranking")
    tab.click("New article")
    tab.type("Title", "x".repeat(101))
    tab.type("Topic", "Network")
    tab.type("Text", "1. Open **Settings**\n2. Pick Office")
    tab.click("Preview")
    expect tab.texts(css(".article-text li")) == ["Open Settings", "Pick Office"]
    tab.click("Publish")
    expect tab.is_visible("Enter a title of up to 100 characters.")
    tab.type("Title", "Wi-Fi")
    tab.set_network(:lost_reply(1))
    tab.click("Publish")
    wait(45s)
    expect tab.has_text(css(".byline"), "Version 1, by wes")
    tab.click("All articles")
    expect tab.texts(css(".shelf a")) == ["Wi-Fi"]
  })
}

test "a rewrite can move an article to a topic that's suggested" with scenarios, test_tabs {
  play(() => {
    wes = writer("wes")
    _ = published(wes, "Refunds", topic: "Billing")
    tab = wes.open_tab("/ranking/{published(wes, "Wi-Fi")}/rewrite")
    tab.type("Topic", "")
    tab.click("Publish the rewrite")
    expect tab.is_visible("Enter a topic of up to 40 characters.")
    tab.type("Topic", "bil")
    tab.click("Billing")
    tab.click("Publish the rewrite")
    expect tab.is_visible("Billing · Version 2")
  })
}

test "the ticked complaints are set aside, and the rest carry forward" with scenarios, test_tabs {
  play(() => {
    center = help_center.set_up()
    tab = center.wes.open_tab("/articles/{center.vpn}")
    tab.click("Rewrite")
    expect tab.texts(css(".count")) == [3, 1, 0, 1, 0].map(count => "{count} standing")
    expect tab.texts(css(".cure:has(.danger) b")) == ["Outdated"]
    expect tab.texts(css(".cure q")) == ["Still the old menu.", "I was slow.", "Which profile?"]

    tab.click("Outdated")
    tab.click("Didn't work")
    tab.click("Publish the rewrite")
    expect tab.is_visible(only_spacing)
    tab.type("Text", "Use the new menu.")
    tab.type("What changed? (optional, for writers only)", "The menu")
    tab.click("Publish the rewrite")
    expect tab.texts(css(".stats .badge")) == ["Unclear 1"]
    tab.click("Versions")
    expect tab.is_visible("The menu")

    tab.click("Rewrite")
    expect not tab.is_checked("Outdated") and tab.value("Text") == "Use the new menu."
  })
}

test "the editor counts a late complaint but doesn't flag it, and drops a withdrawn one"
    with scenarios, test_tabs {
  play(() => {
    (wes, ann, bo) = (writer("wes"), joined("ann"), joined("bo"))
    id = published(wes, "Wi-Fi")
    rewritten(wes, id, [:outdated])
    complain(ann, id, 1, :outdated, comment: "Slow")
    complain(bo, id, 2, :outdated, comment: "Old")
    tab = wes.open_tab("/ranking/{id}/rewrite")
    expect tab.texts(css(".count"))[0] == "2 standing" and tab.is_visible("Raised again")
    expect tab.texts(css(".cure q")) == ["Old", "Slow"]

    bo.send(withdrawing(id, 2, :outdated, comment: "Old"))
    wait(5s)
    expect tab.texts(css(".count"))[0] == "1 standing" and not tab.is_visible("Raised again")
    expect tab.texts(css(".cure q")) == ["Slow"]
  })
}

test "a writer reads all the comments that a tick would set aside, and keeps their draft"
    with scenarios, test_tabs {
  play(() => {
    (wes, readers) = (writer("wes"), ["ann", "bo", "cy", "di", "ed"].map(name => joined(name)))
    id = published(wes, "Wi-Fi")
    complain(readers[0], id, 1, :unclear, comment: "Set aside")
    complain(readers[1], id, 1, :outdated, comment: "Another reason")
    rewritten(wes, id, [:unclear])
    for i, comment in ["One", "Two", " ", "Three"] {
      complain(readers[i], id, 2, :unclear, comment: comment)
    }

    tab = wes.open_tab("/ranking/{id}/rewrite")
    tab.type("Text", "Pick Gu")
    tab.click("Outdated")
    expect tab.count(css(".more")) == 0
    complain(readers[4], id, 2, :unclear, comment: "Four")
    wait(5s)
    expect tab.texts(css("fieldset q")) == ["Another reason", "Four", "Three", "Two"]
    tab.click("Read all 4 comments")
    expect tab.texts(css("fieldset q")) == ["Another reason", "Four", "Three", "Two", "One"]
    tab.click("Show fewer")
    expect tab.count(css("fieldset q")) == 4 and tab.value("Text") == "Pick Gu"
    expect tab.is_checked("Outdated") and not tab.is_checked("Unclear")
  })
}

test "a cure that's refused for only changing the spacing keeps its draft"
    with scenarios, test_tabs {
  play(() => {
    wes = writer("wes")
    tab = wes.open_tab("/ranking/{published(wes, "Wi-Fi")}/rewrite")
    tab.type("Text", "Pick  Office.")
    tab.click("Unclear")
    tab.click("Publish the rewrite")
    expect tab.is_visible(only_spacing)
    wait(5s)
    tab.reload()
    expect tab.value("Text") == "Pick  Office." and tab.is_checked("Unclear")
  })
}

test "a rewrite doesn't undo a colleague's until its writer says so" with scenarios, test_tabs {
  play(() => {
    (wes, win) = (writer("wes"), writer("win"))
    id = published(wes, "Wi-Fi")
    (first, second) = (wes.open_tab("/ranking/{id}/rewrite"), win.open_tab("/ranking/{id}/rewrite"))
    first.type("Text", "Pick Guest.")
    first.click("Unclear")
    second.type("Text", "Pick Staff.")
    second.click("Outdated")
    first.click("Publish the rewrite")
    second.click("Publish the rewrite")
    expect wes.send(Server.report.overview(id)).versions.size == 2
    second.click("Keep mine")
    second.click("Publish the rewrite")
    versions = wes.send(Server.report.overview(id)).versions
    expect versions.map(it => it.author) == ["win", "wes", "wes"]
    expect versions.flat_map(it => it.cures).map(it => (it.version, it.reason))
      == [(3, :outdated), (2, :unclear)]
  })
}

test "a draft lasts through a reload, until its writer cancels" with scenarios, test_tabs {
  play(() => {
    wes = writer("wes")
    tab = wes.open_tab("/ranking/{published(wes, "Wi-Fi")}/rewrite")
    tab.type("Text", "Pick Guest.")
    wait(5s)
    tab.reload()
    expect tab.value("Text") == "Pick Guest."
    tab.click("Cancel")
    tab.click("Rewrite")
    expect tab.value("Text") == "Pick Office."
  })
}

test "a rewrite keeps its ticks while its writer looks at the report" with scenarios, test_tabs {
  play(() => {
    center = help_center.set_up()
    tab = center.wes.open_tab("/ranking/{center.vpn}/rewrite")
    tab.type("Text", "Use the new menu.")
    tab.click("Outdated")
    tab.click("Ranking")
    tab.click(css(".row-link", text: "VPN"))
    tab.click("Rewrite")
    tab.click("Publish the rewrite")
    expect tab.texts(css(".stats .badge")) == ["Unclear 1", "Didn't work 1"]
  })
}

type Absence = reload | back | another_screen | two_days

test "a draft comes back with every field, however its writer left it" with scenarios, test_tabs {
  set_time_limit(2m)
  (is_rewrite, absence) = (each(false, true), Absence.all[each(0..Absence.all.size)])
  play(() => {
    wes = writer("wes")
    address = if is_rewrite { "/ranking/{published(wes, "Wi-Fi")}/rewrite" } else { "/ranking/new" }
    var tab = wes.open_tab(address)
    fill_every_field(tab)
    wait(5s)
    filled = tab.screen()
    match absence {
      :reload => tab.reload()
      :back => {
        tab.click("Ranking")
        tab.back()
      }
      :another_screen => {
        tab.click("Ranking")
        tab.visit(address)
      }
      :two_days => {
        tab.close()
        wait(48h)
        tab = wes.open_tab(address)
      }
    }

    for line in filled.lines() { expect tab.screen().contains(line) }
  })
}

// This fails if the form has a field that isn't listed here.
fn fill_every_field(tab: BrowserTab) {
  texts: [Str] = ["Title", "Topic", "Text", "What changed? (optional, for writers only)"]
  fields = texts.filter(label => tab.is_visible(label))
  boxes = Reason.all.filter(reason => tab.is_visible(reason.label))
  expect fields.size + boxes.size == tab.count(css("form input, form textarea, form select"))
  for field in fields { tab.type(field, "Something new") }
  for box in boxes { tab.click(box.label) }
}

test "a reader isn't offered an editor, and can't open one" with scenarios, test_tabs {
  play(() => {
    id = published(writer("wes"), "Wi-Fi")
    tab = joined("ann").open_tab("/articles/{id}")
    expect not tab.is_visible("Rewrite")
    for path in ["new", "{id}/rewrite"] {
      tab.visit("/ranking/{path}")
      expect tab.texts(css("h1")) == ["You don't have permission to do that."]
    }
  })
}
