import test_tabs { css }
import server/scenarios { checkpoint }
import ./bookings
import ./helpers { answer, friday_on, full_field, joined, mail_to, march_5, open_plan, signed_in }
import ./main { play }
import ./stays

with scenarios

test "the farmer starts at the coming weekends, each with its own figures" with test_tabs {
  play(() => {
    (farmer, ann) = (signed_in("farmer"), joined("ann"))
    ids = List.filled_by(3, _ => farmer.send(Server.bookings.add(march_5, "Party", none)).id)
    answer(farmer, ids[0], Answers {})
    answer(ann, ann.send(Server.stays.ask(march_5, "Ann")), Answers {})
    _ = ann.send(Server.stays.ask(friday_on("2027-08-06"), "Ann"))

    tab = farmer.open_tab("/")
    names = tab.texts(css(".tile h2"))
    expect names.size == 7 and names[0] == "5–7 March 2027" and names[6] == "6–8 August 2027"
    expect tab.texts(css(".tile .muted"))[..2]
      == ["3 of 5 booked · 1 answered", "Nobody booked yet"]
    expect tab.count(css(".tile:first-child .vacant")) == 2
    expect tab.count(css(".badge", text: "1 request")) == 2
  })
}

test "the farmer books a party that has phoned, and answers for it" with test_tabs {
  play(() => {
    tab = signed_in("farmer").open_tab("/weekends")
    tab.click("Add a booking")
    tab.type("Weekend", "12–14 March 2027")
    tab.type("Party's name", "The Prices")
    tab.click("Book them in")
    tab.click("12–14 March 2027")
    expect tab.is_visible("1 of 5 pitches booked") and tab.is_visible("Hasn't answered")

    tab.click("Answer for The Prices")
    for box in ["Bring a campfire", "Bring a dog", "Mind music", "Save answers"] { tab.click(box) }
    expect tab.texts(css(".party .brings .badge")) == ["Dog", "Campfire"]
    expect tab.texts(css(".party .minds .badge")) == ["Music"]
  })
}

test "a request waits while the field is full, and can be accepted or declined" with test_tabs {
  play(() => {
    (farmer, ann, bo) = (signed_in("farmer"), joined("ann"), joined("bo"))
    for i in 1..=5 {
      _ = farmer.send(Server.bookings.add(march_5, "Party {i}", none))
    }

    _ = (ann.send(Server.stays.ask(march_5, "Ann")), bo.send(Server.stays.ask(march_5, "Bo")))
    tab = farmer.open_tab("/weekends/2027-03-05")
    expect not tab.is_visible("Accept Ann") and not tab.is_visible("Add a booking")

    for button in ["Cancel Party 2", "Yes, cancel", "Accept Ann", "Decline Bo", "Yes, decline"] {
      tab.click(button)
    }

    expect tab.texts(css(".party h3")) == ["Party 1", "Party 3", "Party 4", "Party 5", "Ann"]
    expect ann.open_tab("/").is_visible("You're booked")
    expect bo.open_tab("/").is_visible("Canceled by the farm")
  })
}

test "a cancellation lets the farm accept a waiting request, and its camper isn't told"
    with test_tabs {
  play(() => {
    (farmer, flo) = (full_field().farmer, joined("flo"))
    since = checkpoint()
    _ = flo.send(Server.stays.ask(march_5, "Flo"))
    tab = open_plan(farmer)
    requests = css("section:last-of-type :is(h2, h3)")
    expect tab.texts(requests) == ["Waiting for a cancellation", "Flo"]
    expect not tab.is_visible("Accept Flo")

    for button in ["Cancel Bo", "Yes, cancel"] { tab.click(button) }
    expect tab.texts(requests) == ["Asking to come", "Flo"] and tab.is_visible("Accept Flo")
    expect mail_to("flo", since).is_empty()
    expect flo.open_tab("/").is_visible("Waiting for the farm")
  })
}
