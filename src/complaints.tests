import test_tabs { css }
import server/scenarios
import ./help_center
import ./main { play }

test "each complaint is listed with what became of it, newest first" with scenarios, test_tabs {
  play(() => {
    center = help_center.set_up()
    tab = center.wes.open_tab("/ranking/{center.vpn}")
    expect tab.texts(css("td:nth-child(3)")) == ["3", "3", "2", "1", "1", "1", "1", "1"]
    expect tab.texts(css("td .status")) == [
      "Standing",
      "Raised again, despite version 2",
      "Raised again, despite version 2",
      "Standing, sent after a rewrite",
      "Set aside by version 3",
      "Standing",
      "Set aside by version 2",
      "Set aside by version 2",
    ]
    expect tab.texts(css("td q"))
      == ["Still the old menu.", "I was slow.", "Which profile?", "The menu has moved."]
  })
}

test "complaints can be filtered, searched, sorted and paged" with scenarios {
  play(() => {
    center = help_center.set_up()
    outdated = Query {}.with_filter("reason", "outdated", true)
    expect versions_found(center, outdated) == [3, 2, 1, 1, 1]
    expect versions_found(center, outdated.with_filter("status", "standing", true)) == [3, 2, 1]
    expect versions_found(center, Query { search: "MENU", sort: "version" }) == [1, 2]
    expect versions_found(center, Query { page: 2, page_size: 2 }) == [2, 1]
  })
}

fn versions_found(center: help_center.HelpCenter, query: Query) -> List<Int> {
  center.wes.send(Server.complaints.list(center.vpn, query)).rows.map(it => it.version)
}
