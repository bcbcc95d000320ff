// Nothing that the farm does leaves a weekend with pins and promises that can't all be kept.
import test_tabs { css }
import server/scenarios
import ./bookings
import ./helpers {
  Pair, answer, book, both_promised, confirming, evans_promised, farmer_with_features, invited,
  july_2, march_12, march_5, march_5_is_over, needs_hook_up, open_plan, promised, promising, race,
  set_clock, shown_to, suggested, taking_back, ticking, unticking, wait_until,
}
import ./main { play }
import ./plans
import ./weekends

with scenarios

test "a pin is refused if it would break the party's own promise or another's" {
  play(() => {
    Pair { farmer, anns_id, .. } = both_promised()
    bos_id = book(farmer, "Bo", needs_hook_up)
    was = shown_to(farmer)
    expect farmer.send(Server.plans.set_pin(bos_id, 1)) fails e
      and e.message == "No arrangement could put Bo there and keep every pin and promise."
    expect farmer.send(Server.plans.set_pin(anns_id, 3)) fails e and e.kind is :invalid
    expect shown_to(farmer) == was
    farmer.send(Server.plans.set_pin(anns_id, 1))
    expect suggested(farmer)[..2] == [2, 1]
  })
}

test "a promised hook-up can't be unticked until there's another, or its weekend is over" {
  play(() => {
    farmer = both_promised().farmer
    was = farmer.send(Server.weekends.one(march_5))
    expect farmer.send(unticking(2, :hook_up)) fails e
      and e.message
        == "Without that, the pins and promises for 5–7 March 2027 couldn't all be kept."
    expect farmer.send(Server.weekends.one(march_5)) == was

    for call in [ticking(4, :hook_up), unticking(2, :hook_up)] { farmer.send(call) }
    expect suggested(farmer) == [1, 4] and shown_to(farmer).clashes.is_empty()
    farmer.send(confirming(farmer))

    wait_until(march_5_is_over - 1h)
    expect farmer.send(unticking(1, :hook_up)) fails e and e.kind is :invalid
    wait_until(march_5_is_over)
    for pitch in [1, 4] { farmer.send(unticking(pitch, :hook_up)) }
    past = farmer.send(Server.weekends.one(march_5))
    expect past.parties.map(party => party.confirmed_pitch else "") == ["Derwen", "Dôl"]
    expect past.suggestion is none and promised(farmer) == [[:hook_up], [:hook_up]]
  })
}

test "unticking names the earliest weekend that it would break, counting pins" {
  play(() => {
    farmer = farmer_with_features()
    for friday in [july_2, march_12, march_5] {
      id = farmer.send(Server.bookings.add(friday, "Evans", none)).id
      answer(farmer, id, needs_hook_up)
      farmer.send(promising(id, :hook_up))
      if friday != march_5 { farmer.send(Server.plans.set_pin(id, 2)) }
    }

    expect farmer.send(unticking(2, :hook_up)) fails e and e.message.contains("12–14 March 2027")
  })
}

type Rival = promise | pin | untick

test "of two changes at once that each need the last hook-up, just one succeeds" {
  rival: Rival = each(:promise, :pin, :untick)
  play(() => {
    (Pair { farmer, anns_id, .. }, (helper, _)) = (evans_promised(), invited("huw", :helper))
    bos_id = book(farmer, "Bo", needs_hook_up)
    call = match rival {
      :promise => promising(bos_id, :hook_up)
      :pin => Server.plans.set_pin(bos_id, 2)
      :untick => unticking(2, :hook_up)
    }

    statuses = race(helper.new_call(promising(anns_id, :hook_up)), farmer.new_call(call))
    expect statuses.sorted() == [200, 400]
    expect promised(farmer)[1].has(:hook_up) == (statuses[0] == 200)
    expect suggested(farmer)[0] is 1 | 2
  })
}

test "if the clock is set back into a weekend that the field has left behind, it can be put right"
    with test_tabs {
  play(() => {
    Pair { farmer, anns_id, .. } = both_promised()
    stale = confirming(farmer)
    set_clock(march_5_is_over)
    farmer.send(unticking(2, :hook_up))
    set_clock(march_5_is_over - 15h)
    expect farmer.open_tab("/weekends").texts(css(".badge")) == ["Needs another look"]
    expect open_plan(farmer).screen().contains("can no longer keep all of this weekend's promises")
    expect farmer.send(stale) fails e and e.message.starts_with("No plan keeps")
    farmer.send(taking_back(anns_id, :hook_up))
    expect suggested(farmer) == [1, 3]
  })
}
