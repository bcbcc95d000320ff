import test_tabs { BrowserTab, css }
import server/scenarios { wait }
import ../share/calendar { weekend_name }
import ./bookings
import ./helpers {
  confirming, friday_on, full_field, joined, july_2, march_12, march_5, march_5_is_over, signed_in,
  wait_until,
}
import ./main { play }
import ./stays

test "the farmer looks up a party from a past weekend" with scenarios, test_tabs {
  play(() => {
    farmer = full_field().farmer
    farmer.send(confirming(farmer))
    _ = joined("flo").send(Server.stays.ask(march_12, "Flo"))
    wait_until(march_5_is_over)

    tab = signed_in("farmer").open_tab("/guest-book")
    cells = css("tbody tr > *")
    expect tab.count(css("tbody tr")) == 6
    expect tab.texts(cells)[..4] == ["Flo", "12–14 March 2027", "flo@example.com", "Asked"]
    tab.type("Search", "ann@")
    wait(1s)
    expect tab.texts(cells) == ["Ann", "5–7 March 2027", "ann@example.com", "Booked", "Derwen"]
    tab.click("5–7 March 2027")
    expect tab.is_visible("This weekend is over, so it can't be changed.")
  })
}

fn parties_shown(tab: BrowserTab) -> List<Text> { tab.texts(css("tbody tr > :first-child")) }

fn found_by(tab: BrowserTab, search: Str) -> List<Text> {
  tab.type("Search", search)
  wait(1s)
  parties_shown(tab)
}

test "a weekend is found as it's written, and sorted by its date" with scenarios, test_tabs {
  play(() => {
    farmer = signed_in("farmer")
    _ = farmer.send(Server.bookings.add(friday_on("2027-04-30"), "Bo", none))
    _ = farmer.send(Server.bookings.add(july_2, "Cy", none))
    _ = farmer.send(Server.bookings.add(march_5, "Ann", none))
    tab = farmer.open_tab("/guest-book")
    expect found_by(tab, "March") == ["Ann"] and found_by(tab, "5–7 March 2027") == ["Ann"]
    expect found_by(tab, "May") == ["Bo"] and found_by(tab, "July") == ["Cy"]
    expect found_by(tab, "") == ["Cy", "Bo", "Ann"]
    tab.click("Weekend")
    expect parties_shown(tab) == ["Ann", "Bo", "Cy"]
  })
}

test "whatever a row shows finds it" with scenarios, test_tabs {
  play(() => {
    farmer = full_field().farmer
    farmer.send(confirming(farmer))
    _ = joined("flo").send(Server.stays.ask(friday_on("2027-12-31"), "Flo"))
    tab = farmer.open_tab("/guest-book")
    cells = tab.texts(css("tbody tr > *"))
    expect cells.size == 30
    for row in cells.chunks(5) {
      for cell in row { expect found_by(tab, cell).has(row[0]) }
    }
  })
}

test "each weekend of the year finds its own party, and no other" with scenarios, test_tabs {
  set_time_limit(5m)
  play(() => {
    farmer = signed_in("farmer")
    fridays = farmer.send(Server.stays.open_weekends())
    for friday in fridays { _ = farmer.send(Server.bookings.add(friday, "Party", none)) }
    tab = farmer.open_tab("/guest-book")
    for friday in fridays {
      expect found_by(tab, weekend_name(friday)) == ["Party"]
      expect tab.texts(css("tbody a")) == [weekend_name(friday)]
    }
  })
}
