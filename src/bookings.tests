import test_tabs { BrowserTab, css }
import server/scenarios { anonymous, checkpoint, wait }
import ../share/answers { Answers }
import ./helpers {
  FullField, answer, at_once, book, farmer_with_row, full_field, invited, joined, mail_to,
  mailed_code, march_12, march_5, march_5_is_over, open_plan, signed_in, ticking_dog, wait_until,
}
import ./main { play }
import ./people
import ./plans
import ./reset
import ./stays
import ./weekends

with scenarios

test "a booking goes to the account with that address, or else invites its owner" {
  play(() => {
    (farmer, ann, since) = (signed_in("farmer"), joined("ann"), checkpoint())
    _ = farmer.send(Server.bookings.add(march_5, "Ann's lot", "Ann@Example.com"))
    _ = farmer.send(Server.bookings.add(march_5, "Bo's lot", "bo@example.com"))
    anonymous().send(Server.reset.set_password(mailed_code("bo", since), "a-password"))
    expect ann.send(Server.stays.mine()).map(stay => stay.name) == ["Ann's lot"]
    expect signed_in("bo").send(Server.stays.mine()).map(stay => stay.name) == ["Bo's lot"]
  })
}

test "a booking is refused for a bad address, or for an account that's disabled" {
  play(() => {
    (farmer, (_, id)) = (signed_in("farmer"), invited("ann"))
    farmer.send(Server.people.set_disabled(id, true))
    expect farmer.send(Server.bookings.add(march_5, "Ann", "ann@example.com")) fails e
      and e.message == "That person's account is disabled."
    expect farmer.send(Server.bookings.add(march_5, "Bo", "bo")) fails e
      and e.message.contains("email address")
  })
}

test "the farm answers for a party with no account" {
  play(() => {
    farmer = signed_in("farmer")
    id = farmer.send(Server.bookings.add(march_5, "By phone", none)).id
    expect joined("ann").send(ticking_dog(id)) fails e and e.kind is :not_found
    answer(farmer, id, Answers { minds: [:music] })
    expect farmer.send(Server.weekends.one(march_5)).parties[0].answers?.minds == [:music]
  })
}

test "of seven requests that two people accept at once, five are booked" {
  play(() => {
    staff = [signed_in("farmer"), invited("huw", :helper).0]
    ids = List.filled_by(7, i => joined("camper{i}").send(Server.stays.ask(march_5, "Party")))
    replies =
      at_once(List.filled_by(ids.size, i => staff[i % 2].new_call(Server.bookings.accept(ids[i]))))
    expect replies.count(reply => reply.contains("All five pitches are booked")) == 2
    weekend = staff[0].send(Server.weekends.one(march_5))
    expect weekend.parties.size == 5 and weekend.requests.size == 2
  })
}

test "a sixth party has to wait until another is canceled, or come another weekend" {
  play(() => {
    farmer = signed_in("farmer")
    adding = Server.bookings.add(march_5, "Party", none)
    ids = List.filled_by(5, _ => farmer.send(adding).id)
    expect farmer.send(adding) fails e
      and e.message == "All five pitches are booked for that weekend."
    _ = farmer.send(Server.bookings.add(march_12, "Party", none))
    farmer.send(Server.bookings.cancel(ids[0], Seen.of(:booked)))
    _ = farmer.send(adding)
  })
}

test "a request is answered once, and a canceled booking stays so" {
  play(() => {
    (farmer, ann) = (signed_in("farmer"), joined("ann"))
    id = ann.send(Server.stays.ask(march_5, "Ann"))
    expect ann.send(Server.bookings.accept(id)) fails e and e.kind is :forbidden
    farmer.send(Server.bookings.accept(id))
    expect farmer.send(Server.bookings.cancel(id, Seen.of(:asked))) fails e
      and e.code == "changed_elsewhere"

    farmer.send(Server.bookings.cancel(id, Seen.of(:booked)))
    expect farmer.send(Server.bookings.accept(id)) fails e and e.message.contains("already")
    expect ann.send(ticking_dog(id)) fails e and e.message == "The farm has canceled this booking."
    expect ann.send(Server.stays.one(id)).status is :canceled
  })
}

test "a past weekend's bookings can't be added to, accepted or canceled" {
  play(() => {
    id = joined("ann").send(Server.stays.ask(march_5, "Ann"))
    wait_until(march_5_is_over)
    farmer = signed_in("farmer")
    expect farmer.post_call(Server.bookings.add(march_5, "Late", none)).contains("is over")
    expect farmer.post_call(Server.bookings.accept(id)).contains("is over")
    expect farmer.post_call(Server.bookings.cancel(id, Seen.of(:asked))).contains("is over")
  })
}

// ## One place for each camper

test "booking someone who has asked accepts their request, and their answers count" {
  play(() => {
    (farmer, ann) = (farmer_with_row(), joined("ann"))
    farmer.send(Server.plans.set_pin(book(farmer, "Evans", Answers { brings: [:dog] }), 1))
    farmer.send(Server.plans.set_pin(book(farmer, "Jones", Answers {}), 4))
    id = ann.send(Server.stays.ask(march_5, "Ann and Tom"))
    answer(ann, id, Answers { minds: [:dog] })
    since = checkpoint()
    _ = farmer.send(Server.bookings.add(march_5, "Ann Rees", " Ann@Example.com "))

    weekend = farmer.send(Server.weekends.one(march_5))
    suggestion = weekend.suggestion else panic("there's no suggestion")
    expect suggestion.spots[2].pitch is 3 | 5
    expect suggestion.clashes.is_empty() and weekend.requests.is_empty()
    expect weekend.parties.map(party => party.name) == ["Evans", "Jones", "Ann and Tom"]
    expect weekend.parties[2].answers == Answers { minds: [:dog] }
    expect ann.send(Server.stays.mine()).map(stay => (stay.id, stay.status, stay.has_answered))
      == [(id, :booked, true)]
    expect mail_to("ann", since).map(line => line.starts_with("You're booked!")) == [true]
  })
}

test "the farmer is told that they had asked, and then that they're already booked" with test_tabs {
  play(() => {
    _ = joined("ann").send(Server.stays.ask(march_5, "Ann and Tom"))
    farmer = signed_in("farmer")
    tab = open_plan(farmer)
    add_by_form(tab, "Ann Rees", "Ann@Example.com")
    wait(1m)
    expect tab.is_visible(
      "They had already asked, as Ann and Tom. They're booked in under that name."
    )

    add_by_form(tab, "Ann's parents", "ann@example.com")
    expect tab.has_text(css("div:has(> label > [name=email])"), already_booked("Ann and Tom"))
    tab.type("Email (optional)", "")
    tab.click("Book them in")
    expect tab.is_visible("They're booked in.")
    expect tab.texts(css(".party h3")) == ["Ann and Tom", "Ann's parents"]
    expect farmer.send(Server.bookings.add(march_12, "Ann's parents", "ann@example.com")).asked_as
      is none
  })
}

test "the farmer is still told that they had asked if they take the last place" with test_tabs {
  play(() => {
    _ = joined("ann").send(Server.stays.ask(march_5, "Ann and Tom"))
    farmer = signed_in("farmer")
    for _ in 0..4 { _ = farmer.send(Server.bookings.add(march_5, "Party", none)) }
    tab = open_plan(farmer)
    tab.set_network(each(:ok, :lost_reply(1)))
    add_by_form(tab, "Ann Rees", "ann@example.com")
    wait(1m)
    expect not tab.is_visible("Add a booking")
    expect tab.screen().contains("They had already asked, as Ann and Tom.")
  })
}

fn add_by_form(tab: BrowserTab, name: Str, email: Str) {
  tab.click("Add a booking")
  tab.type("Party's name", name)
  tab.type("Email (optional)", email)
  tab.click("Book them in")
}

fn already_booked(name: Str) -> Text {
  "That address is already booked for that weekend, as {name}. "
    + "A second pitch needs another address, or none."
}

test "an address matches whatever its capitals or the spaces around it" {
  email = each("SIÂN@EXAMPLE.COM", "\tsiân@example.com \n", "\u{a0}Siân@example.com\u{a0}")
  play(() => {
    farmer = signed_in("farmer")
    _ = farmer.send(Server.bookings.add(march_5, "Siân", "siân@example.com"))
    expect farmer.send(Server.bookings.add(march_5, "Again", email)) fails e
      and e.message == already_booked("Siân")
  })
}

test "a request goes on waiting if the weekend is full, and doesn't count once it's declined" {
  play(() => {
    (FullField { farmer, ids, .. }, bo) = (full_field(), joined("bo"))
    id = bo.send(Server.stays.ask(march_5, "Bo's request"))
    answer(bo, id, Answers { minds: [:dog] })
    (adding, was) = (
      Server.bookings.add(march_5, "Bo's booking", "bo@example.com"),
      farmer.send(Server.weekends.one(march_5)),
    )
    expect farmer.send(adding) fails e
      and e.message == "All five pitches are booked for that weekend."
    expect farmer.send(Server.bookings.add(march_5, "Again", "ann@example.com")) fails e
      and e.message == already_booked("Ann")
    expect farmer.send(Server.weekends.one(march_5)) == was

    farmer.send(Server.bookings.cancel(id, Seen.of(:asked)))
    farmer.send(Server.bookings.cancel(ids[4], Seen.of(:booked)))
    expect farmer.send(adding).asked_as is none
    expect bo.send(Server.stays.mine()).map(stay => (stay.name, stay.status, stay.has_answered))
      == [("Bo's request", :canceled, true), ("Bo's booking", :booked, false)]
  })
}

test "two people who book a newcomer at once make one booking, and one invitation that works" {
  play(() => {
    staff = [signed_in("farmer"), invited("huw", :helper).0]
    (adding, since) = (Server.bookings.add(march_5, "Cy", "cy@example.com"), checkpoint())
    replies = at_once(staff.map(it => it.new_call(adding)))
    expect replies.count(reply => reply.status() == 200) == 1
    expect replies.count(reply => reply.contains(already_booked("Cy"))) == 1

    // Nor does a refusal end the link once it has been sent.
    code = mailed_code("cy", since)
    expect staff[0].send(adding) fails e and e.message == already_booked("Cy")
    mail = mail_to("cy", since)
    expect mail.size == 2 and mail.count(line => line.starts_with("You're booked!")) == 1
    anonymous().send(Server.reset.set_password(code, "a-password"))
    expect signed_in("cy").send(Server.stays.mine()).map(stay => stay.status) == [:booked]
  })
}

test "a camper has one place and one mail, whoever asks, accepts and adds at once" {
  has_asked = each(false, true)
  play(() => {
    (farmer, (huw, _), ann) = (signed_in("farmer"), invited("huw", :helper), joined("ann"))
    (asking, adding) =
      (Server.stays.ask(march_5, "Ann"), Server.bookings.add(march_5, "Ann", "ann@example.com"))
    rival = if has_asked {
      huw.new_call(Server.bookings.accept(ann.send(asking)))
    } else {
      ann.new_call(asking)
    }

    (presses, since) = ([rival, farmer.new_call(adding), huw.new_call(adding)], checkpoint())
    statuses = at_once(presses).map(reply => reply.status())

    // Ann's own press succeeds or not by who is first, but just one of the farm's does.
    expect statuses.all(status => status is 200 | 204 | 400)
    expect statuses[if has_asked { 0 } else { 1 }..].count(status => status != 400) == 1
    expect ann.send(Server.stays.mine()).map(stay => stay.status) == [:booked]
    expect mail_to("ann", since).size == 1
  })
}
