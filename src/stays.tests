import test_tabs { css, open_tab }
import server/scenarios { TestClient, wait }
import ./bookings
import ./guest_book
import ./helpers {
  friday_on, invited, join_by_form, joined, july_2, march_12, march_5, march_5_is_over, moment,
  set_clock, signed_in, wait_until,
}
import ./main { play }
import ./plans
import ./roles { Role }

with scenarios

test "a new camper has no stays, and a sign-out clears every tab" with test_tabs {
  play(() => {
    tab = open_tab("/")
    join_by_form(tab, "ann")
    expect tab.is_visible("You have no stays coming up.")
    open_tab("/").click("Sign out")
    expect tab.is_visible("Sign in") and not tab.is_visible("Your stays")
  })
}

test "the farm is shown its own stays only at their address, even while its weekends can't load"
    with test_tabs {
  play(() => {
    tab = signed_in("farmer").open_tab("/stays")
    expect tab.title() == "Your stays" and tab.is_visible("Come for a weekend")
    tab.set_network(:offline)
    tab.click("Five Pitches")
    wait(2s)
    expect tab.address() == "/weekends" and not tab.is_visible("Come for a weekend")
  })
}

test "a camper asks for two weekends, but not for one twice, and withdraws one" with test_tabs {
  play(() => {
    tab = joined("ann").open_tab("/")
    for weekend in ["19–21 March 2027", "5–7 March 2027", "5–7 March 2027"] {
      tab.visit("/")
      tab.type("Weekend", weekend)
      tab.click("Ask for a pitch")
    }

    expect tab.is_visible("That weekend is already among your stays.")
    expect tab.texts(css(".tile h2")) == ["5–7 March 2027", "19–21 March 2027"]
    tab.click("5–7 March 2027")
    expect tab.is_visible("Waiting for the farm")
    tab.click("Cancel this stay")
    tab.click("Yes, cancel it")
    expect tab.texts(css(".tile h2")) == ["19–21 March 2027"]
  })
}

test "a weekend that's over or too far off can't be asked for" {
  play(() => {
    ann = joined("ann")
    expect ann.send(Server.stays.ask(friday_on("2027-02-26"), "Ann")) fails e
      and e.message.contains("is over")
    expect ann.send(Server.stays.ask(friday_on("2028-03-03"), "Ann")) fails e
      and e.message == "Bookings only open a year ahead."
  })
}

test "a stay that's over is listed last, and can't be withdrawn" {
  play(() => {
    ann = joined("ann")
    for friday in [march_5, march_12] { _ = ann.send(Server.stays.ask(friday, "Ann")) }
    wait_until(march_5_is_over)
    listed = ann.send(Server.stays.mine())
    expect listed.map(stay => (stay.friday, stay.is_over)) == [(march_12, false), (march_5, true)]
    expect ann.send(Server.stays.withdraw(Seen.of(listed[1]))) fails e
      and e.message.contains("is over")
  })
}

test "a camper can't open or withdraw someone else's stay" {
  play(() => {
    (ann, bo) = (joined("ann"), joined("bo"))
    stay = ann.send(Server.stays.one(ann.send(Server.stays.ask(march_5, "Ann"))))
    expect bo.send(Server.stays.one(stay.id)) fails e and e.kind is :not_found
    expect bo.send(Server.stays.withdraw(Seen.of(stay))) fails e and e.kind is :not_found
    expect bo.send(Server.stays.mine()).is_empty()
  })
}

// ## A stay that has begun

fn withdraw_only_stay(camper: TestClient) {
  camper.send(Server.stays.withdraw(Seen.of(camper.send(Server.stays.mine())[0])))
}

fn guests(farmer: TestClient) -> List<(Text, Status)> {
  farmer.send(Server.guest_book.entries()).map(entry => (entry.name, entry.status))
}

test "from the start of Saturday in Wales, only the farm cancels a booked stay" {
  play(() => {
    set_clock(moment("2027-07-02T22:00:00Z"))
    (farmer, ann, bo, di) = (signed_in("farmer"), joined("ann"), joined("bo"), joined("di"))
    for name in ["Ann", "Bo"] {
      _ = farmer.send(Server.bookings.add(july_2, name, "{name}@example.com"))
    }

    _ = di.send(Server.stays.ask(july_2, "Di"))
    set_clock(moment("2027-07-02T22:59:00Z"))
    withdraw_only_stay(ann)

    set_clock(moment("2027-07-02T23:00:00Z"))
    expect withdraw_only_stay(bo) fails e and e.message == speak_to_the_farm
    withdraw_only_stay(di)
    expect guests(farmer) == [("Bo", :booked)]

    farmer.send(Server.bookings.cancel(bo.send(Server.stays.mine())[0].id, Seen.of(:booked)))
    expect guests(farmer) == [("Bo", :canceled)]
    withdraw_only_stay(bo)
    expect guests(farmer).is_empty()
  })
}

test "on Sunday, a booked stay's page says to speak to the farm, and the others keep their button"
    with test_tabs {
  status: Status = each(:asked, :booked, :canceled)
  role: Role = each(:camper, :helper)
  play(() => {
    set_clock(moment("2027-07-04T12:00:00Z"))
    (farmer, (bo, _)) = (signed_in("farmer"), invited("bo", role))
    id = bo.send(Server.stays.ask(july_2, "Bo"))
    if status is :booked { farmer.send(Server.bookings.accept(id)) }
    if status is :canceled { farmer.send(Server.bookings.cancel(id, Seen.of(:asked))) }

    tab = bo.open_tab("/stays/{id}")
    expect tab.is_visible("Cancel this stay") == (status is :asked)
    expect tab.is_visible("Remove from your stays") == (status is :canceled)
    expect tab.is_visible("Your stay has begun. To cancel it, please speak to the farm.")
      == (status is :booked)

    // By Monday, the farm can't cancel it either.
    set_clock(moment("2027-07-04T23:00:00Z"))
    tab.reload()
    expect tab.is_visible("2–4 July 2027") and not tab.is_visible(speak_to_the_farm)
  })
}

test "a press on Friday's screen is refused in the same words on Saturday" with test_tabs {
  is_refreshed_meanwhile = each(false, true)
  play(() => {
    set_clock(moment("2027-07-02T22:55:00Z"))
    (farmer, bo) = (signed_in("farmer"), joined("bo"))
    id = farmer.send(Server.bookings.add(july_2, "Bo", "bo@example.com")).id
    tab = bo.open_tab("/stays/{id}")
    tab.click("Cancel this stay")
    set_clock(moment("2027-07-02T23:00:00Z"))
    if is_refreshed_meanwhile {
      farmer.send(Server.plans.set_pin(id, 1))
      wait(15s)
      expect not tab.is_visible("Yes, cancel it") and tab.is_visible(speak_to_the_farm)
    } else {
      tab.click("Yes, cancel it")
      expect tab.texts(css("[role=alert]")).any(alert => alert.contains(speak_to_the_farm))
    }

    expect guests(farmer) == [("Bo", :booked)]
  })
}
