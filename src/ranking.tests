import test_tabs { css }
import server/scenarios { anonymous, becomes_true }
import ./help_center
import ./helpers { complain, joined, praise, published, rewritten, signed_in, writer }
import ./main { play }

test "articles rank by standing complaints, then by flags, then by title" with scenarios {
  play(() => {
    (wes, ann, bo) = (writer("wes"), joined("ann"), joined("bo"))
    [cured, flagged, zebra, apple, worst] =
      ["Cured", "Flagged", "Zebra", "apple", "Worst"].map(title => published(wes, title)) else never
    for id in [copy cured, copy worst] { complain(bo, id, 1, :outdated) }
    for id in [copy cured, zebra, apple, worst] { complain(ann, id, 1, :outdated) }
    rewritten(wes, cured, [:outdated])
    rewritten(wes, flagged, [:unclear])
    complain(ann, flagged, 2, :unclear)

    ranked = wes.send(Server.ranking.articles()).map(it => "{it.title} {it.standing} {it.flags}")
    expect ranked == ["Worst 2 0", "Flagged 1 1", "apple 1 0", "Zebra 1 0", "Cured 0 0"]
  })
}

test "only writers see the ranking" with scenarios {
  play(() => {
    expect joined("ann").send(Server.ranking.articles()) fails e and e.kind is :forbidden
    expect anonymous().send(Server.ranking.articles()) fails e and e.kind is :signed_out
  })
}

test "the ranking screen shows each figure, and follows a rewrite" with scenarios, test_tabs {
  play(() => {
    center = help_center.set_up()
    expect not center.ann.open_tab("/").is_visible("Ranking")
    tab = center.wes.open_tab("/")
    tab.click("Ranking")
    expect tab.texts(css(".stats dd")) == ["6", "1", "0 of 3"]
    expect tab.texts(css(".flags b")) == ["VPN"]
    expect tab.is_visible("“Outdated” is back, in 2 verdicts")
    expect tab.texts(css("td:nth-child(1)")) == ["1", "2", "3"]
    expect tab.texts(css(".row-link")) == ["VPN", "Refunds", "Mail"]
    expect tab.texts(css("td:nth-child(4)")) == ["5", "1", "0"]
    expect tab.texts(css("td .badge"))
      == ["Outdated 3", "Unclear 1", "Didn't work 1", "Off topic 1"]
    expect tab.texts(css("td .badge.danger")) == ["Outdated 3"]
    expect tab.texts(css(".score")) == ["3 of 5", "0 of 1", "No verdicts yet"]
    expect tab.attribute(css("tr:has(.danger) .fill"), "style")?.contains("60") == true

    rewritten(center.wes, center.vpn, [:outdated, :unclear, :did_not_work])
    expect becomes_true(5s, () => tab.texts(css(".stats dd")) == ["1", "0", "1 of 3"])
    expect tab.texts(css(".row-link")) == ["Refunds", "Mail", "VPN"]
    expect not tab.is_visible("Raised again after a cure")
  })
}

test "an article isn't in the clear until some version of it has been rated"
    with scenarios, test_tabs {
  play(() => {
    (wes, ann) = (writer("wes"), joined("ann"))
    (fax, mail, vpn) = (published(wes, "Fax"), published(wes, "Mail"), published(wes, "VPN"))
    complain(ann, mail, 1, :unclear)
    praise(ann, vpn, 1)
    rewritten(wes, vpn, [])
    tab = wes.open_tab("/ranking")
    expect tab.texts(css(".row-link")) == ["Mail", "Fax", "VPN"]
    expect tab.texts(css(".tallies")) == ["Unclear 1", "Not rated yet", "All clear"]
    expect tab.texts(css(".stats dd")) == ["1", "0", "1 of 3"]

    tab.visit("/ranking/{fax}")
    expect tab.texts(css(".tallies")) == ["Not rated yet"]
    tab.visit("/ranking/{vpn}")
    expect tab.texts(css(".tallies")) == ["All clear"]
  })
}

test "the ranking starts out empty" with scenarios, test_tabs {
  play(() => {
    tab = signed_in("admin").open_tab("/ranking")
    expect tab.texts(css(".stats dd")) == ["0", "0", "0 of 0"]
    expect tab.is_visible("No articles have been published yet.")
  })
}
