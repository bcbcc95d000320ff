import calls { Seen }
import test_tabs { css }
import server/scenarios
import ./bookings
import ./helpers {
  answer, confirming, invited, joined, march_5, march_5_is_over, needs_hook_up, promising,
  signed_in, ticking, ticking_dog, wait_until, with_dog,
}
import ./main { play }
import ./people
import ./plans
import ./stays
import ./weekends

with scenarios

test "a camper ticks what they bring and mind, and later changes it" with test_tabs {
  play(() => {
    ann = joined("ann")
    id = ann.send(Server.stays.ask(march_5, "Ann"))
    tab = ann.open_tab("/stays/{id}")
    for box in ["Bring music", "Bring a dog", "Mind an early start"] { tab.click(box) }
    tab.type("Anything else the farm should know?", "Near the tap, please.")
    tab.click("Save answers")
    expect ann.send(Server.questionnaire.saved(id))
      == Answers { brings: [:dog, :music], minds: [:early_start], note: "Near the tap, please." }

    tab.reload()
    expect tab.is_checked("Bring a dog") and not tab.is_checked("Mind a dog")
    tab.click("Bring a dog")
    tab.click("Save answers")
    expect ann.send(Server.questionnaire.saved(id))?.brings == [:music]
  })
}

test "a camper ticks what they need, even if no pitch has it" with test_tabs {
  play(() => {
    ann = joined("ann")
    id = ann.send(Server.stays.ask(march_5, "Ann"))
    tab = ann.open_tab("/stays/{id}")
    for box in ["Need room for a van", "Need an electric hook-up", "Save answers"] {
      tab.click(box)
    }

    expect ann.send(Server.questionnaire.saved(id)) == Answers { needs: [:hook_up, :van_room] }
    tab.reload()
    expect tab.is_checked("Need room for a van") and not tab.is_checked("Need level ground")
  })
}

test "ticking nothing counts as an answer" with test_tabs {
  play(() => {
    ann = joined("ann")
    id = ann.send(Server.stays.ask(march_5, "Ann"))
    tab = ann.open_tab("/")
    expect tab.is_visible("Questions to answer")
    tab.visit("/stays/{id}")
    tab.click("Save answers")
    tab.click("All your stays")
    expect not tab.is_visible("Questions to answer")
  })
}

test "answers from a form that's out of date don't replace newer ones" {
  play(() => {
    ann = joined("ann")
    id = ann.send(Server.stays.ask(march_5, "Ann"))
    answer(ann, id, Answers { minds: [:music] })
    expect ann.send(ticking_dog(id)) fails e and e.code == "changed_elsewhere"
  })
}

test "nobody answers for a camper, not even the farmer" {
  play(() => {
    (id, bo) = (joined("ann").send(Server.stays.ask(march_5, "Ann")), joined("bo"))
    expect bo.send(Server.questionnaire.saved(id)) fails e and e.kind is :not_found
    expect bo.send(ticking_dog(id)) fails e and e.kind is :not_found
    expect signed_in("farmer").send(ticking_dog(id)) fails e and e.kind is :forbidden
  })
}

test "answers can't be saved once the weekend is over, or the stay is withdrawn" {
  play(() => {
    ann = joined("ann")
    withdrawn = ann.send(Server.stays.ask(march_5, "Ann"))
    _ = ann.send(ticking_dog(withdrawn))
    ann.send(Server.stays.withdraw(Seen.of(ann.send(Server.stays.one(withdrawn)))))
    expect ann.send(ticking_dog(withdrawn)) fails e and e.kind is :not_found

    id = ann.send(Server.stays.ask(march_5, "Ann"))
    wait_until(march_5_is_over)
    expect ann.send(ticking_dog(id)) fails e and e.message.contains("is over")
  })
}

test "a helper who is booked can get to their own questionnaire" with test_tabs {
  play(() => {
    (farmer, (huw, _)) = (signed_in("farmer"), invited("huw", :helper))
    _ = farmer.send(Server.bookings.add(march_5, "Huw", "huw@example.com"))
    tab = huw.open_tab("/")
    expect tab.address() == "/weekends"
    for link in ["Your stays", "5–7 March 2027"] { tab.click(link) }
    expect tab.is_visible("Save answers")
    tab.click("All your stays")
    expect tab.is_visible("Questions to answer")
  })
}

test "someone can answer for every booked party, by links from their first screen" with test_tabs {
  role: Role? = Role.all.get(each(0..Role.all.size + 1))  // The last has no account.
  play(() => {
    (farmer, (ann, anns_id)) = (signed_in("farmer"), invited("ann"))
    email: Text? = if role is none { none } else { "ann@example.com" }
    _ = farmer.send(Server.bookings.add(march_5, "Ann", email))
    if role is some(hers) { farmer.send(Server.people.set_role(anns_id, hers)) }

    tab = if role is none { farmer.open_tab("/") } else { ann.open_tab("/") }
    for way_in in [css("a", text: "Your stays"), "5–7 March 2027", "Answer for Ann"] {
      if tab.is_visible(way_in) { tab.click(way_in) }
    }

    for control in ["Bring a dog", "Save answers"] { tab.click(control) }
    expect farmer.send(Server.weekends.one(march_5)).parties[0].answers?.brings == [:dog]
  })
}

test "ticks that aren't saved yet are still there after a look at the other stays" with test_tabs {
  play(() => {
    ann = joined("ann")
    tab = ann.open_tab("/stays/{ann.send(Server.stays.ask(march_5, "Ann"))}")
    for control in ["Bring a dog", "All your stays", "5–7 March 2027"] { tab.click(control) }
    expect tab.is_checked("Bring a dog")
  })
}

test "a helper can book, promise, pin and confirm their own stay, and nobody else answers for it"
    with test_tabs {
  play(() => {
    (farmer, (huw, _)) = (signed_in("farmer"), invited("huw", :helper))
    farmer.send(ticking(4, :hook_up))
    id = huw.send(Server.bookings.add(march_5, "Huw", "huw@example.com")).id
    answer(huw, id, needs_hook_up)
    huw.send(promising(id, :hook_up))
    huw.send(Server.plans.set_pin(id, 4))
    huw.send(confirming(huw))
    expect huw.open_tab("/stays/{id}").texts(css(".signpost, .needs .badge"))
      == ["Pitch 4 · Dôl", "Promised"]
    expect farmer.send(Server.questionnaire.save(id, Edit.of(needs_hook_up, with_dog))) fails e
      and e.message == "Only Huw can change their answers."
  })
}
