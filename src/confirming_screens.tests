// Confirming a plan through the page.
import calls { Edit }
import test_tabs { css }
import server/scenarios { becomes_true, wait }
import ../share/answers { Answers }
import ../share/pitches { Border }
import ./bookings
import ./field
import ./helpers {
  FullField, anns_answers, answer, book, confirming, farmer_with_row, full_field, march_5,
  march_5_is_over, on_the_map, open_plan, pitch_of, signed_in, wait_until,
}
import ./main { play }
import ./plans
import ./state { Sign }
import ./weekends

with scenarios, test_tabs

test "a camper's page shows their pitch once it's confirmed, and nothing of the others" {
  play(() => {
    FullField { farmer, ann, ids } = full_field()
    farmer.send(Server.plans.set_pin(ids[0], 4))
    sign = Sign { name: "Dôl", directions: "Left at the barn." }
    _ = farmer.send(Server.field.set_sign(4, Edit.of(Sign { name: "Dôl" }, sign)))
    (office, phone) = (open_plan(farmer), ann.open_tab("/stays/{ids[0]}"))
    expect phone.is_visible("You're booked") and not phone.screen().contains("Dôl")
    office.set_network(each(:ok, :lost_request(1), :lost_reply(1)))
    office.click("Confirm this plan")
    wait(45s)
    expect office.is_visible("Confirmed. Campers can see their pitches.")
    expect phone.is_visible("Pitch 4 · Dôl") and not phone.screen().contains("Cy")
    expect phone.screen().contains("Left at the barn.")
    phone.click("All your stays")
    expect phone.is_visible("Ann · Pitch 4, Dôl")
    phone.visit("/weekends/{march_5}")
    expect phone.is_visible("You don't have permission to do that.")
  })
}

test "a press that new answers overtake on the way is refused" {
  play(() => {
    FullField { farmer, ann, ids } = full_field()
    tab = open_plan(farmer)
    tab.set_network(:late_request(2s))
    tab.click("Confirm this plan")
    answer(ann, ids[0], Answers {})
    expect becomes_true(15s, () => tab.screen().contains("Ann changed their answers after"))
    expect pitch_of(ann) is none
  })
}

test "if new answers arrive while the farmer is looking, the next press is stopped" {
  play(() => {
    FullField { farmer, ann, ids } = full_field()
    tab = open_plan(farmer)
    answer(ann, ids[0], Answers { ..anns_answers, note: "Two dogs now." })
    expect becomes_true(15s, () => tab.screen().contains("Two dogs now."))
    tab.click("Confirm this plan")
    expect tab.screen().contains("has changed since") and pitch_of(ann) is none
    tab.click("Confirm this plan")
    expect pitch_of(ann) == 1
  })
}

test "the farmer's own pin doesn't stop their next press" {
  play(() => {
    FullField { farmer, ann, .. } = full_field()
    tab = open_plan(farmer)
    tab.click("Pin Ann")
    tab.click(css("[role=menu] span", text: "Pin to Bryn"))
    tab.click("Confirm this plan")
    expect pitch_of(ann) == 3
  })
}

test "the farmer is told who has changed their answers, and who would move" {
  play(() => {
    FullField { farmer, ann, ids } = full_field()
    tab = farmer.open_tab("/weekends")
    expect tab.texts(css(".badge")) == ["To confirm"]
    farmer.send(confirming(farmer))
    expect becomes_true(15s, () => tab.texts(css(".badge")) == ["Confirmed"])

    // Now only Di can be beside Ed, so Ed has to go at one end of the row.
    answer(ann, ids[0], Answers { minds: [:children] })
    expect becomes_true(15s, () => tab.texts(css(".badge")) == ["Needs another look"])
    tab.click("5–7 March 2027")
    expect tab.texts(css(".changes li")) == [
      "Ann changed their answers",
      "Ann would move from Derwen to Bryn",
      "Di would move from Bryn to Nant",
      "Ed would move from Nant to Derwen",
    ]
  })
}

test "a latecomer is fitted in without moving anyone" {
  play(() => {
    farmer = farmer_with_row()
    id = book(farmer, "Bo", Answers {})
    farmer.send(Server.plans.set_pin(id, 2))
    farmer.send(confirming(farmer))
    farmer.send(Server.plans.set_pin(id, none))
    farmer.send(Server.field.set_adjoining(Border { low: 2, high: 4 }, true))
    _ = farmer.send(Server.bookings.add(march_5, "Cy", none))

    tab = open_plan(farmer)
    expect on_the_map(tab) == ["Empty", "Bo", "Empty", "Empty", "Cy"]
    expect tab.texts(css(".changes li"))
      == ["Different pitches adjoin", "Cy booked, and would go on Perllan"]
    expect tab.is_visible("There are no answers yet from Cy, so no clashes are counted for them.")
  })
}

test "a past weekend shows where each party was, and has no buttons" {
  play(() => {
    FullField { farmer, ids, .. } = full_field()
    farmer.send(confirming(farmer))
    farmer.send(Server.plans.set_pin(ids[0], 3))
    wait_until(march_5_is_over)
    tab = open_plan(signed_in("farmer"))
    expect tab.texts(css(".confirmed"))
      == ["Derwen", "Perllan", "Dôl", "Bryn", "Nant"].map(name => "Confirmed: {name}")
    expect tab.count(css("main button")) == 0
    expect signed_in("farmer").send(Server.weekends.one(march_5)).suggestion is none
  })
}
