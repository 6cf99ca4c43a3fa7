import test_tabs { css }
import server/scenarios { wait }
import ./help_center
import ./helpers { archiving, praise, revising }
import ./main { play }

test "an archived article leaves the ranking, and comes back with its complaints"
    with scenarios, test_tabs {
  play(() => {
    center = help_center.set_up()
    tab = center.wes.open_tab("/ranking/{center.vpn}")
    tab.click("Archive")
    tab.click("Archive it")
    expect not tab.is_visible("Rewrite")
    tab.click("Back to the ranking")
    expect tab.texts(css(".stats dd")) == ["1", "0", "0 of 2"]
    own = center.ann.open_tab("/verdicts")
    expect own.texts(css("li .title")) == ["VPN (archived)", "VPN (archived)"]
    expect not own.is_visible("Did it work?")

    tab.click("VPN")
    tab.click("Restore")
    wait(1s)
    tab.click("Back to the ranking")
    expect tab.texts(css(".stats dd")) == ["6", "1", "0 of 3"] and not tab.is_visible("Archived")
  })
}

test "an archived article can't be found, read, rated or rewritten" with scenarios {
  play(() => {
    help_center.HelpCenter { wes, ann, vpn } = help_center.set_up()
    rewrite = revising(wes, vpn, [], it => it.body = "Ask.")
    wes.send(archiving(vpn, 3))

    archived = "That article has been archived."
    expect ann.send(Server.library.shelves("VPN")).is_empty()
    expect ann.send(Server.library.article(vpn)) fails e and e.message == archived
    expect praise(ann, vpn, 3) fails e and e.message == archived
    expect wes.send(rewrite) fails e and e.message == archived
  })
}

test "archiving takes a writer who has seen the latest version" with scenarios {
  play(() => {
    center = help_center.set_up()
    expect center.ann.send(archiving(center.vpn, 3)) fails e and e.kind is :forbidden
    expect center.wes.send(archiving(center.vpn, 2)) fails e and e.code == "changed_elsewhere"
  })
}
