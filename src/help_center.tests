// A small help center with some history, for the scenes that read figures off the writers' screens.
import server/scenarios { TestClient, wait }
import ./helpers { complain, joined, praise, published, rewritten, writer }

pub data HelpCenter { wes: TestClient, ann: TestClient, vpn: Text }

// Worked out by hand, this leaves:
// - VPN: 5 standing. Of its 3 that say "outdated", 2 are a failed cure and 1 came late. There's
//   also 1 "unclear" and 1 "didn't work". Version 2 set 2 aside, and version 3 set 1 aside.
// - Refunds: 1 standing, and no flag.
// - Mail: no verdicts.
pub fn set_up() -> HelpCenter {
  wes = writer("wes")
  (ann, bo, cy, di, ed) = (joined("ann"), joined("bo"), joined("cy"), joined("di"), joined("ed"))
  _ = published(wes, "Mail")
  refunds = published(wes, "Refunds", topic: "Billing")
  complain(bo, refunds, 1, :off_topic)

  vpn = published(wes, "VPN")
  complain(ann, vpn, 1, :outdated, comment: "The menu has moved.")
  complain(bo, vpn, 1, :outdated)
  complain(cy, vpn, 1, :unclear, comment: "Which profile?")
  complain(di, vpn, 1, :missing_step)
  wait(1h)

  rewritten(wes, vpn, [:outdated])
  complain(ed, vpn, 1, :outdated, comment: "I was slow.")
  complain(ann, vpn, 2, :outdated, comment: "Still the old menu.")
  praise(bo, vpn, 2)
  wait(1h)

  rewritten(wes, vpn, [:missing_step])
  complain(bo, vpn, 3, :outdated)
  complain(cy, vpn, 3, :did_not_work)
  for reader in [di, ed, joined("flo")] { praise(reader, vpn, 3) }
  HelpCenter { wes, ann, vpn }
}
