// The example in README.md, step by step. If one changes, change the other.
import test_tabs { BrowserTab, css, open_tab }
import server/scenarios { wait }
import ./helpers { join_by_form, sign_in_by_form }
import ./main { play }

fn press(tab: BrowserTab, labels: [Str]) {
  wait(5s)
  for label in labels { tab.click(label) }
}

test "the README's example runs as shown" with scenarios, test_tabs {
  play(() => {
    (first, private) = (open_tab("/"), open_tab("/", browser: "private"))
    press(first, ["Sign in or join"])
    sign_in_by_form(first, "admin", "a-password")
    press(first, ["Ranking", "New article"])
    first.type("Title", "Wi-Fi")
    first.type("Topic", "Network")
    first.type("Text", "Pick Office.")
    press(first, ["Publish"])

    press(private, ["Sign in or join"])
    join_by_form(private, "ann")
    press(private, ["Wi-Fi", "No", "Outdated", "Send"])

    press(first, ["Rewrite"])
    first.type("Text", "Pick Guest.")
    press(first, ["Outdated", "Publish the rewrite"])
    expect first.is_visible("Version 2 set aside 1 complaint.")

    press(private, ["Show the new version", "No", "Outdated", "Send"])

    wait(5s)
    expect first.texts(css(".cures .status")) == ["Raised again"]
    press(first, ["Ranking"])
    expect first.texts(css(".flags b")) == ["Wi-Fi"]
    expect first.is_visible("“Outdated” is back, in 1 verdict")
  })
}
