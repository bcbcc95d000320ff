import calls { Seen }
import test_tabs { css }
import server/scenarios { PeerResponse, anonymous, becomes_true, checkpoint, set_peer, start, wait }
import ./bookings
import ./guest_book
import ./helpers {
  book, book_camper, confirm_on, confirming, farmer_with_row, id_of, inbox_now, invited, mail_to,
  mailed_code, march_12, march_5, march_5_is_over, minds_dogs, open_plan, signed_in, wait_until,
  with_dog, with_mail_deferred,
}
import ./main { play }
import ./people
import ./plans
import ./questionnaire
import ./reset

test "a farmer invites someone as a helper, demotes them, and disables them"
    with scenarios, test_tabs {
  play(() => {
    (office, since) = (signed_in("farmer").open_tab("/account"), checkpoint())
    office.click("People")
    office.type("Their name", "ann")
    office.type("Their email", "ann@example.com")
    office.type("Their role", "helper")
    office.click("Invite")
    anonymous().send(Server.reset.set_password(mailed_code("ann", since), "a-password"))

    ann = signed_in("ann")
    expect ann.send(Server.people.list()).size == 2
    office.click("Change ann@example.com")
    office.click("Make camper")
    office.click("Change their role")
    expect ann.send(Server.people.list()) fails e and e.kind is :forbidden
    office.click("Change ann@example.com")
    office.click("Disable")
    expect ann.send(Server.people.list()) fails e and e.kind is :signed_out
  })
}

test "helpers can't give a role, or change their equals or a farmer" with scenarios {
  play(() => {
    ((ann, _), _) = (invited("ann", :helper), invited("bo", :helper))
    inviting = Server.people.invite("cy", "cy@example.com", :helper)
    expect ann.send(inviting) fails e and e.kind is :forbidden
    for person in ann.send(Server.people.list()) {
      expect ann.send(Server.people.set_disabled(person.id, true)) fails e and e.kind is :forbidden
    }
  })
}

test "a farmer can disable another, even the first, but not themselves" with scenarios {
  play(() => {
    ((ann, ann_id), first) = (invited("ann", :farmer), signed_in("farmer"))
    ann.send(Server.people.set_disabled(id_of(ann, "farmer"), true))
    expect first.send(Server.people.list()) fails e and e.kind is :signed_out
    expect ann.send(Server.people.set_disabled(ann_id, true)) fails e and e.kind is :forbidden
  })
}

test "a camper whose invitation has expired is sent another" with scenarios, test_tabs {
  play(() => {
    _ = signed_in("farmer").send(Server.bookings.add(march_5, "Ann", "ann@example.com"))
    wait(200h)
    since = checkpoint()
    office = signed_in("farmer").open_tab("/people")
    office.click("Change ann@example.com")
    office.click("Invite again")
    anonymous().send(Server.reset.set_password(mailed_code("ann", since), "a-password"))
    expect signed_in("ann").open_tab("/").is_visible("5–7 March 2027")
  })
}

test "an invitation can't be deleted while its booking stands" with scenarios {
  play(() => {
    farmer = signed_in("farmer")
    booking_id = farmer.send(Server.bookings.add(march_5, "Ann", "ann@example.com")).id
    deleting = Server.people.withdraw(id_of(farmer, "ann"))
    expect farmer.send(deleting) fails e and e.message == "They have a booking. Cancel that first."
    farmer.send(Server.bookings.cancel(booking_id, Seen.of(:booked)))
    wait(1m)  // for her mail to go
    farmer.send(deleting)
  })
}

test "a canceled camper whose mail is deferred is still told, though the farm presses Delete"
    with scenarios, test_tabs {
  play(() => {
    (farmer, since) = (signed_in("farmer"), checkpoint())
    id = farmer.send(Server.bookings.add(march_5, "Cy", "cy@example.com")).id
    farmer.send(confirming(farmer))
    with_mail_deferred(() => farmer.send(Server.bookings.cancel(id, Seen.of(:booked))))
    office = farmer.open_tab("/people")
    for control in ["Change cy@example.com", "Delete"] { office.click(control) }
    refusal = office.screen()
    office.close()
    start([])
    wait(1h)
    expect mail_to("cy", since).last() == "Sorry, we can't have you that weekend."
    expect refusal.contains("A mail about their stay hasn't been sent yet. Try again once it has.")

    farmer.send(Server.people.withdraw(id_of(farmer, "cy")))
    expect farmer.send(Server.people.list()).map(it => it.email) == ["farmer@example.com"]
    expect farmer.send(Server.guest_book.entries()).map(it => (it.name, it.email)) == [("Cy", "")]
  })
}

test "however the relay fails, Delete waits until a canceled camper's mail has gone"
    with scenarios {
  set_time_limit(5m)
  trouble: PeerResponse = each(:status(451), :down, :drop, :stall, :slow(20s))
  lasts = each(1s, 10m)
  play(() => {
    farmer = signed_in("farmer")
    ids = [march_5, march_12].map(it => {
      farmer.send(Server.bookings.add(it, "Cy", "cy@example.com")).id
    })

    wait(1m)
    (deleting, since) = (Server.people.withdraw(id_of(farmer, "cy")), checkpoint())
    set_peer("smtp", trouble)
    for id in ids { farmer.send(Server.bookings.cancel(id, Seen.of(:booked))) }

    wait(lasts)
    set_peer("smtp", :ok)
    expect becomes_true(1h, () => {
      is_deleted = farmer.post_call(deleting).status() == 200
      if not is_deleted { wait(1m) }
      is_deleted
    })

    for id in ids {
      expect inbox_now("cy", since)
        .any(mail => mail.first_line().starts_with("Sorry") and mail.stay_id() == id)
    }
  })
}

test "Delete isn't held up by a mail that has been given up, or by someone else's" with scenarios {
  play(() => {
    farmer = signed_in("farmer")
    id = farmer.send(Server.bookings.add(march_5, "Cy", "cy@example.com")).id
    wait(1m)
    (trouble, until_given_up): (PeerResponse, Duration) = each((:status(550), 1m), (:down, 73h))
    set_peer("smtp", trouble)
    farmer.send(Server.bookings.cancel(id, Seen.of(:booked)))
    wait(until_given_up)
    set_peer("smtp", :status(451))
    _ = farmer.send(Server.bookings.add(march_5, "Bo", "bo@example.com"))
    wait(1s)
    expect farmer.send(Server.people.withdraw(id_of(farmer, "cy"))) succeeds
  })
}

test "inviting someone again doesn't give back a role that was taken away"
    with scenarios, test_tabs {
  play(() => {
    (farmer, (fay, _)) = (signed_in("farmer"), invited("fay", :farmer))
    farmer.send(Server.people.invite("Bo", "bo@example.com", :farmer))
    office = farmer.open_tab("/people")
    office.click("Change bo@example.com")
    office.set_network(:late_request(3s))
    office.click("Invite again")
    fay.send(Server.people.set_role(id_of(fay, "bo"), :camper))
    wait(20s)
    expect fay.send(Server.people.list()).last()?.role == :camper
  })
}

type Meanwhile = new_role | new_name | disabled | deleted

test "a press in a person's menu does only what it says, whatever has happened to them meanwhile"
    with scenarios, test_tabs {
  set_time_limit(5m)
  press = each("Invite again", "Make camper", "Disable")
  meanwhile: Meanwhile = each(:new_role, :new_name, :disabled, :deleted)
  play(() => {
    farmer = signed_in("farmer")
    farmer.send(Server.people.invite("Bo", "bo@example.com", :farmer))
    (id, office) = (id_of(farmer, "bo"), farmer.open_tab("/people"))
    office.click("Change bo@example.com")
    office.set_network(:late_request(3s))
    office.click(press)
    if press == "Make camper" { office.click("Change their role") }
    farmer.send(match meanwhile {
      :new_role => Server.people.set_role(id, :helper)
      :new_name => Server.people.invite("Bob", "bo@example.com", :farmer)
      :disabled => Server.people.set_disabled(id, true)
      :deleted => Server.people.withdraw(id)
    })

    var expected = farmer.send(Server.people.list())
    for edit person in expected {
      if person.id == id and press == "Make camper" { person.role = :camper }
      if person.id == id and press == "Disable" { person.is_disabled = true }
    }

    wait(20s)
    expect farmer.send(Server.people.list()) == expected
  })
}

test "a helper can invite a camper again, but not a farmer, or someone who has accepted"
    with scenarios {
  play(() => {
    (farmer, (huw, _), (_, anns_id)) =
      (signed_in("farmer"), invited("huw", :helper), invited("ann"))
    farmer.send(Server.people.invite("Bo", "bo@example.com", :camper))
    farmer.send(Server.people.invite("Fay", "fay@example.com", :farmer))
    huw.send(Server.people.invite_again(id_of(huw, "bo")))
    expect huw.send(Server.people.invite_again(id_of(huw, "fay"))) fails e and e.kind is :forbidden
    expect huw.send(Server.people.invite_again(anns_id)) fails e and e.code == "taken"
  })
}

test "a disabled camper's answers still count, and are theirs again once they're enabled"
    with scenarios, test_tabs {
  play(() => {
    farmer = farmer_with_row()
    (_, anns_id) = book_camper(farmer, "Ann", with_dog)
    farmer.send(Server.plans.set_pin(anns_id, 1))
    farmer.send(Server.plans.set_pin(book(farmer, "Bo", minds_dogs), 2))
    office = farmer.open_tab("/people")
    for control in ["Change ann@example.com", "Disable"] { office.click(control) }
    expect anonymous().send(Server.account.sign_in("ann@example.com", "a-password")) fails _
    expect open_plan(farmer).texts(css(".clashes li")) == ["Bo would mind a dog from Ann"]

    for control in ["Change ann@example.com", "Enable"] { office.click(control) }
    expect signed_in("ann").send(Server.questionnaire.saved(anns_id)) == with_dog
  })
}

test "deleting an unused invitation after the stay leaves the stay in the guest book"
    with scenarios, test_tabs {
  play(() => {
    farmer = signed_in("farmer")
    id = farmer.send(Server.bookings.add(march_5, "Cy", "cy@example.com")).id
    confirm_on(farmer, [id], [1])
    wait_until(march_5_is_over)
    office = farmer.open_tab("/people")
    for control in ["Change cy@example.com", "Delete"] { office.click(control) }
    expect office.texts(css(".list small")) == ["farmer@example.com"]
    office.click("Guest book")
    expect office.texts(css("tbody tr > *")) == ["Cy", "5–7 March 2027", "", "Booked", "Derwen"]
  })
}
