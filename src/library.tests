import test_tabs { open_tab }
import server/scenarios
import ./main { play }

test "a new server shows a visitor an empty library" with scenarios, test_tabs {
  play(() => {
    tab = open_tab("/")
    expect tab.is_visible("No articles have been published yet.")
  })
}
