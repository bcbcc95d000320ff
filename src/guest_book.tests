import test_tabs { css }
import server/scenarios { wait }
import ./account { joined, signed_in }
import ./main { play }
import ./planning { full_field }
import ./plans { confirming }
import ./season { march_12 }

test "the farmer looks up a party from a past weekend" with scenarios, test_tabs {
  play(() => {
    farmer = full_field().farmer
    farmer.send(confirming(farmer))
    _ = joined("flo").send(Server.stays.ask(march_12, "Flo"))
    wait(168h)

    tab = signed_in("farmer").open_tab("/guest-book")
    cells = css("tbody tr > *")
    expect tab.count(css("tbody tr")) == 6
    expect tab.texts(cells)[..4] == ["Flo", "12–14 March 2027", "flo@example.com", "Asked"]
    tab.type("Search", "ann@")
    wait(1s)
    expect tab.texts(cells) == ["Ann", "5–7 March 2027", "ann@example.com", "Booked", "Derwen"]
    tab.click("5–7 March 2027")
    expect tab.is_visible("This weekend is over, so it can't be changed.")
  })
}
