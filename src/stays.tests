import test_tabs { open_tab }
import server/scenarios
import ./account { join_by_form }
import ./main { play }

with scenarios

test "a new camper has no stays, and a sign-out clears every tab" with test_tabs {
  play(() => {
    tab = open_tab("/")
    join_by_form(tab, "ann")
    expect tab.is_visible("You have no stays coming up.")
    open_tab("/").click("Sign out")
    expect tab.is_visible("Sign in") and not tab.is_visible("Your stays")
  })
}
