import test_tabs { css }
import server/scenarios { anonymous, checkpoint, wait }
import ./helpers {
  book, book_camper, farmer_with_row, id_of, invited, mailed_code, minds_dogs, open_plan, signed_in,
  with_dog,
}
import ./main { play }
import ./people
import ./plans
import ./questionnaire
import ./reset

test "a farmer invites someone as a helper, demotes them, and disables them"
    with scenarios, test_tabs {
  play(() => {
    (office, since) = (signed_in("farmer").open_tab("/account"), checkpoint())
    office.click("People")
    office.type("Their name", "ann")
    office.type("Their email", "ann@example.com")
    office.type("Their role", "helper")
    office.click("Invite")
    anonymous().send(Server.reset.set_password(mailed_code("ann", since), "a-password"))

    ann = signed_in("ann")
    expect ann.send(Server.people.list()).size == 2
    office.click("Change ann@example.com")
    office.click("Make camper")
    office.click("Change their role")
    expect ann.send(Server.people.list()) fails e and e.kind is :forbidden
    office.click("Change ann@example.com")
    office.click("Disable")
    expect ann.send(Server.people.list()) fails e and e.kind is :signed_out
  })
}

test "helpers can't give a role, or change their equals or a farmer" with scenarios {
  play(() => {
    ((ann, _), _) = (invited("ann", :helper), invited("bo", :helper))
    inviting = Server.people.invite("cy", "cy@example.com", :helper)
    expect ann.send(inviting) fails e and e.kind is :forbidden
    for person in ann.send(Server.people.list()) {
      expect ann.send(Server.people.set_disabled(person.id, true)) fails e and e.kind is :forbidden
    }
  })
}

test "a farmer can disable another, even the first, but not themselves" with scenarios {
  play(() => {
    ((ann, ann_id), first) = (invited("ann", :farmer), signed_in("farmer"))
    ann.send(Server.people.set_disabled(id_of(ann, "farmer"), true))
    expect first.send(Server.people.list()) fails e and e.kind is :signed_out
    expect ann.send(Server.people.set_disabled(ann_id, true)) fails e and e.kind is :forbidden
  })
}

type Meanwhile = new_role | new_name | disabled | deleted

test "a press in a person's menu does only what it says, whatever has happened to them meanwhile"
    with scenarios, test_tabs {
  set_time_limit(5m)
  press = each("Invite again", "Make camper", "Disable")
  meanwhile: Meanwhile = each(:new_role, :new_name, :disabled, :deleted)
  play(() => {
    farmer = signed_in("farmer")
    farmer.send(Server.people.invite("Bo", "bo@example.com", :farmer))
    (id, office) = (id_of(farmer, "bo"), farmer.open_tab("/people"))
    office.click("Change bo@example.com")
    office.set_network(:late_request(3s))
    office.click(press)
    if press == "Make camper" { office.click("Change their role") }
    farmer.send(match meanwhile {
      :new_role => Server.people.set_role(id, :helper)
      :new_name => Server.people.invite("Bob", "bo@example.com", :farmer)
      :disabled => Server.people.set_disabled(id, true)
      :deleted => Server.people.withdraw(id)
    })

    var expected = farmer.send(Server.people.list())
    for edit person in expected {
      if person.id == id and press == "Make camper" { person.role = :camper }
      if person.id == id and press == "Disable" { person.is_disabled = true }
    }

    wait(20s)
    expect farmer.send(Server.people.list()) == expected
  })
}

test "a disabled camper's answers still count, and are theirs again once they're enabled"
    with scenarios, test_tabs {
  play(() => {
    farmer = farmer_with_row()
    (_, anns_id) = book_camper(farmer, "Ann", with_dog)
    farmer.send(Server.plans.set_pin(anns_id, 1))
    farmer.send(Server.plans.set_pin(book(farmer, "Bo", minds_dogs), 2))
    office = farmer.open_tab("/people")
    for control in ["Change ann@example.com", "Disable"] { office.click(control) }
    expect anonymous().send(Server.account.sign_in("ann@example.com", "a-password")) fails _
    expect open_plan(farmer).texts(css(".clashes li")) == ["Bo would mind a dog from Ann"]

    for control in ["Change ann@example.com", "Enable"] { office.click(control) }
    expect signed_in("ann").send(Server.questionnaire.saved(anns_id)) == with_dog
  })
}

test "the list says that an account may be changed just when a change to it is accepted"
    with scenarios {
  role: Role = each(:helper, :farmer)
  play(() => {
    (me, _) = invited("me", role)
    for other in Role.all { _ = invited("another-{other.name}", other) }
    everyone = me.send(Server.people.list())
    expect everyone.count(person => person.may_change) == if role is :farmer { 4 } else { 1 }
    for person in everyone {
      reply = me.post_call(Server.people.set_disabled(person.id, true))
      expect (reply.status() == 200) == person.may_change
    }
  })
}
