// Needs and promises on the page.
import test_tabs { css }
import server/scenarios { becomes_true, checkpoint, wait }
import ../share/answers { Answers }
import ./helpers {
  Pair, answer, book, book_camper, both_promised, confirming, evans_promised, farmer_with_features,
  invited, joined, mail_to, march_5, march_5_is_over, needs_hook_up, on_the_map, open_plan,
  pitch_of, promising, shown_to, suggested, taking_back, ticking, told, unticking, wait_until,
}
import ./main { play }
import ./plans
import ./stays

with scenarios, test_tabs

test "the farm sees what a promise would cost, makes it, and takes it back" {
  play(() => {
    tab = open_plan(evans_promised().farmer)
    expect on_the_map(tab) == ["Evans", "Empty", "Ann", "Empty", "Empty"]
    expect tab.is_visible("No clashes")
    expect tab.is_visible("None of the 8 arrangements that keep your promises does better.")
    expect tab.texts(css(".unmet li")) == ["Ann would lack an electric hook-up"]
    expect tab.texts(css(".needs .badge")) == ["Promised", "Not promised"]
    expect tab.texts(css(".cost")) == ["1 clash if promised"]

    tab.click("Promise Ann an electric hook-up")
    expect on_the_map(tab) == ["Evans", "Ann", "Empty", "Empty", "Empty"]
    expect tab.is_visible("1 clash") and tab.count(css(".unmet, .cost")) == 0
    expect tab.texts(css(".needs .badge")) == ["Promised", "Promised"]

    tab.click("Take back an electric hook-up from Evans")
    tab.click("Yes, take it back")
    expect tab.texts(css(".needs .badge")) == ["Not promised", "Promised"]
    expect tab.texts(css(".unmet li")) == ["Evans would lack an electric hook-up"]
  })
}

test "the page offers no promise or pin that would be refused, and its figures count promises" {
  play(() => {
    farmer = both_promised().farmer
    _ = book(farmer, "Bo", Answers { ..needs_hook_up, minds: [:dog] })
    tab = open_plan(farmer)
    expect tab.texts(css(".cost")) == ["Can't be promised"]
    expect not tab.is_visible("Promise Bo an electric hook-up")

    broken = "Breaks a promise"
    tab.click("Pin Bo")
    expect tab.texts(css(".outcome")) == [broken, broken, "1 clash", "1 clash", "1 clash"]
    tab.click(css("[role=menu] span", text: "Pin to Bryn"))
    tab.click("Pin Ann")
    expect tab.texts(css(".outcome")) == ["2 clashes", "1 clash", "Taken", broken, broken]
    expect tab.count(css("[role=menu] [disabled]")) == 3
    tab.click(css("[role=menu] span", text: "Pin to Derwen"))
    expect on_the_map(tab) == ["Ann", "Evans", "Bo", "Empty", "Empty"]
    expect tab.is_visible("Your pins and promises leave only this arrangement.")
    expect tab.is_visible("With nobody pinned, there would be 1 clash.")
  })
}

test "a promise doesn't move a confirmed party, but asks the farm to look again" {
  play(() => {
    (farmer, (helper, _)) = (farmer_with_features(), invited("huw", :helper))
    (di, id) = book_camper(farmer, "Di", Answers { needs: [:level_ground] })
    expect suggested(farmer) == [2]
    farmer.send(Server.plans.set_pin(id, 3))
    earlier = confirming(farmer)
    farmer.send(earlier)
    farmer.send(Server.plans.set_pin(id, none))
    expect suggested(farmer) == [3]
    expect open_plan(farmer).texts(css(".unmet li")) == ["Di would lack level ground"]

    helper.send(promising(id, :level_ground))
    expect farmer.send(earlier) fails e and e.code == "changed_elsewhere"
    expect pitch_of(di) == 3
    tab = farmer.open_tab("/weekends")
    expect tab.texts(css(".badge")) == ["Needs another look"]
    tab.click("5–7 March 2027")
    expect tab.texts(css(".changes li"))
      == ["Di is promised level ground, which Bryn lacks", "Di would move from Bryn to Nant"]

    wait(1m)
    since = checkpoint()
    tab.click("Confirm this plan")
    expect pitch_of(di) == 2 and mail_to("di", since) == ["You're on pitch 2, Nant."]
  })
}

test "a change to the field doesn't move a confirmed party, and the weekend says who lacks what" {
  play(() => {
    farmer = farmer_with_features()
    (ann, id) = book_camper(farmer, "Ann", needs_hook_up)
    for call in [confirming(farmer), promising(id, :hook_up)] { farmer.send(call) }
    tab = farmer.open_tab("/weekends")
    expect tab.texts(css(".badge")) == ["Confirmed"]

    farmer.send(unticking(1, :hook_up))
    expect becomes_true(15s, () => tab.texts(css(".badge")) == ["Needs another look"])
    tab.click("5–7 March 2027")
    expect tab.texts(css(".changes li")) == [
      "Ann is promised an electric hook-up, which Derwen lacks",
      "Ann would move from Derwen to Nant",
    ]
    expect pitch_of(ann) == 1
  })
}

test "an untick that's refused goes back, and a past weekend is shown as it was" {
  play(() => {
    farmer = both_promised().farmer
    farmer.send(confirming(farmer))
    tab = farmer.open_tab("/field")
    tab.click("Nant has an electric hook-up")
    expect tab.screen().contains("the pins and promises for 5–7 March 2027 couldn't all be kept")
    expect tab.is_checked("Nant has an electric hook-up")
    tab.close()

    wait_until(march_5_is_over)
    for pitch in [1, 2] { farmer.send(unticking(pitch, :hook_up)) }
    past = open_plan(farmer)
    expect past.texts(css(".confirmed")) == ["Confirmed: Derwen", "Confirmed: Nant"]
    expect past.texts(css(".needs .badge")) == ["Promised", "Promised"]
    expect not past.screen().contains("lack") and past.count(css("main button")) == 0
  })
}

test "a camper sees each of their needs as promised or not, and nothing of the others" {
  play(() => {
    Pair { farmer, ann, anns_id, .. } = evans_promised()
    tab = ann.open_tab("/stays/{anns_id}")
    for control in ["Need level ground", "Save answers"] { tab.click(control) }
    expect tab.texts(css(".need")) == ["Electric hook-up", "Level ground"]
    expect tab.texts(css(".needs .badge")) == ["Not promised", "Not promised"]

    farmer.send(promising(anns_id, :hook_up))
    expect becomes_true(15s, () => tab.texts(css(".needs .badge")) == ["Promised", "Not promised"])
    expect not tab.screen().contains("Evans") and tab.count(css(".needs button, .cost")) == 0

    for _ in 0..2 {
      for control in ["Need an electric hook-up", "Save answers"] { tab.click(control) }
    }

    expect tab.texts(css(".needs .badge")) == ["Not promised", "Not promised"]
  })
}

test "a request whose need couldn't be promised says so, and can still be accepted" {
  play(() => {
    (farmer, bo) = (both_promised().farmer, joined("bo"))
    id = bo.send(Server.stays.ask(march_5, "Bo"))
    answer(bo, id, needs_hook_up)
    tab = open_plan(farmer)
    expect tab.texts(css(".prospect")) == ["If you accept, their needs couldn't all be promised"]
    tab.click("Accept Bo")
    expect tab.is_visible("3 of 5 pitches booked") and tab.count(css(".prospect")) == 0
    expect bo.open_tab("/stays/{id}").texts(css(".needs .badge")) == ["Not promised"]
    expect farmer.send(promising(id, :hook_up)) fails e and e.message.starts_with("No arrangement")
  })
}

test "a request's needs are judged together, and against the pins and the room that's left" {
  play(() => {
    farmer = farmer_with_features()
    asked: List<Answers> = [
      Answers { needs: [:level_ground, :van_room] },
      Answers { needs: [:hook_up, :van_room] },
      Answers { needs: [:hook_up] },
      Answers {},
    ]

    for i, theirs in asked {
      camper = joined("camper{i}")
      answer(camper, camper.send(Server.stays.ask(march_5, "Party {i}")), theirs)
    }

    yes = "If you accept, all their needs could be promised"
    no = "If you accept, their needs couldn't all be promised"
    expect open_plan(farmer).texts(css(".prospect")) == [yes, no, yes]
    farmer.send(Server.plans.set_pin(book(farmer, "Ed", Answers {}), 5))
    tab = open_plan(farmer)
    expect tab.texts(css(".prospect")) == [no, no, yes]

    tab.click("Accept Party 2")
    expect tab.is_visible("Promise Party 2 an electric hook-up") and not tab.is_visible("Promised")
    for _ in 0..3 { _ = book(farmer, "By phone", Answers {}) }
    full = "Their needs couldn't be promised while the field is full"
    expect open_plan(farmer).texts(css(".prospect")) == [full, full]
  })
}

test "the farm is asked to look again once a confirmed clash can be avoided" {
  play(() => {
    Pair { farmer, ann, anns_id, .. } = both_promised()
    farmer.send(confirming(farmer))
    expect told(farmer) == [1, 2] and shown_to(farmer).clashes.size == 1
    farmer.send(each(taking_back(anns_id, :hook_up), ticking(3, :hook_up)))

    tab = farmer.open_tab("/weekends")
    expect tab.texts(css(".badge")) == ["Needs another look"]
    tab.click("5–7 March 2027")
    expect tab.is_visible("No clashes")
    expect tab.texts(css(".changes li")) == ["Ann would move from Nant to Bryn"]
    expect pitch_of(ann) == 2
  })
}
