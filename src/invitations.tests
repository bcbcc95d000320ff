import calls { Seen }
import tasks
import test_tabs { css, open_tab }
import server/scenarios {
  DiskFault, PeerResponse, Reply, anonymous, becomes_true, checkpoint, move_clock, now,
  set_disk_fault, set_peer, start, wait,
}
import ../share/answers { Answers }
import ./account
import ./bookings
import ./guest_book
import ./helpers {
  confirm_on, confirming, id_of, inbox_now, invited, join_by_form, july_2, mail_to, mailed_code,
  march_12, march_5, march_5_is_over, post_join, sign_in_by_form, signed_in, wait_until,
  with_mail_deferred,
}
import ./main { play }
import ./people
import ./questionnaire
import ./reset
import ./roles { Role }

// ## From the farm

test "a camper whose invitation has expired is sent another" with scenarios, test_tabs {
  play(() => {
    _ = signed_in("farmer").send(Server.bookings.add(march_5, "Ann", "ann@example.com"))
    wait(200h)
    since = checkpoint()
    office = signed_in("farmer").open_tab("/people")
    office.click("Change ann@example.com")
    office.click("Invite again")
    anonymous().send(Server.reset.set_password(mailed_code("ann", since), "a-password"))
    expect signed_in("ann").open_tab("/").is_visible("5–7 March 2027")
  })
}

test "inviting someone again doesn't give back a role that was taken away"
    with scenarios, test_tabs {
  play(() => {
    (farmer, (fay, _)) = (signed_in("farmer"), invited("fay", :farmer))
    farmer.send(Server.people.invite("Bo", "bo@example.com", :farmer))
    office = farmer.open_tab("/people")
    office.click("Change bo@example.com")
    office.set_network(:late_request(3s))
    office.click("Invite again")
    fay.send(Server.people.set_role(id_of(fay, "bo"), :camper))
    wait(20s)
    expect fay.send(Server.people.list()).last()?.role == :camper
  })
}

test "a helper can invite a camper again, but not a farmer, or someone who has accepted"
    with scenarios {
  play(() => {
    (farmer, (huw, _), (_, anns_id)) =
      (signed_in("farmer"), invited("huw", :helper), invited("ann"))
    farmer.send(Server.people.invite("Bo", "bo@example.com", :camper))
    farmer.send(Server.people.invite("Fay", "fay@example.com", :farmer))
    huw.send(Server.people.invite_again(id_of(huw, "bo")))
    expect huw.send(Server.people.invite_again(id_of(huw, "fay"))) fails e and e.kind is :forbidden
    expect huw.send(Server.people.invite_again(anns_id)) fails e and e.code == "taken"
  })
}

// ## Deleting one

test "an invitation can't be deleted while its booking stands" with scenarios {
  play(() => {
    farmer = signed_in("farmer")
    booking_id = farmer.send(Server.bookings.add(march_5, "Ann", "ann@example.com")).id
    deleting = Server.people.withdraw(id_of(farmer, "ann"))
    expect farmer.send(deleting) fails e and e.message == "They have a booking. Cancel that first."
    farmer.send(Server.bookings.cancel(booking_id, Seen.of(:booked)))
    wait(1m)  // for her mail to go
    farmer.send(deleting)
  })
}

test "a canceled camper whose mail is deferred is still told, though the farm presses Delete"
    with scenarios, test_tabs {
  play(() => {
    (farmer, since) = (signed_in("farmer"), checkpoint())
    id = farmer.send(Server.bookings.add(march_5, "Cy", "cy@example.com")).id
    farmer.send(confirming(farmer))
    with_mail_deferred(() => farmer.send(Server.bookings.cancel(id, Seen.of(:booked))))
    office = farmer.open_tab("/people")
    for control in ["Change cy@example.com", "Delete"] { office.click(control) }
    refusal = office.screen()
    office.close()
    start([])
    wait(1h)
    expect mail_to("cy", since).last() == "Sorry, we can't have you that weekend."
    expect refusal.contains("A mail about their stay hasn't been sent yet. Try again once it has.")

    farmer.send(Server.people.withdraw(id_of(farmer, "cy")))
    expect farmer.send(Server.people.list()).map(it => it.email) == ["farmer@example.com"]
    expect farmer.send(Server.guest_book.entries()).map(it => (it.name, it.email)) == [("Cy", "")]
  })
}

test "however the relay fails, Delete waits until a canceled camper's mail has gone"
    with scenarios {
  set_time_limit(5m)
  trouble: PeerResponse = each(:status(451), :down, :drop, :stall, :slow(20s))
  lasts = each(1s, 10m)
  play(() => {
    farmer = signed_in("farmer")
    ids = [march_5, march_12].map(it => {
      farmer.send(Server.bookings.add(it, "Cy", "cy@example.com")).id
    })

    wait(1m)
    (deleting, since) = (Server.people.withdraw(id_of(farmer, "cy")), checkpoint())
    set_peer("smtp", trouble)
    for id in ids { farmer.send(Server.bookings.cancel(id, Seen.of(:booked))) }

    wait(lasts)
    set_peer("smtp", :ok)
    expect becomes_true(1h, () => {
      is_deleted = farmer.post_call(deleting).status() == 200
      if not is_deleted { wait(1m) }
      is_deleted
    })

    for id in ids {
      expect inbox_now("cy", since)
        .any(mail => mail.first_line().starts_with("Sorry") and mail.stay_id() == id)
    }
  })
}

test "Delete isn't held up by a mail that has been given up, or by someone else's" with scenarios {
  play(() => {
    farmer = signed_in("farmer")
    id = farmer.send(Server.bookings.add(march_5, "Cy", "cy@example.com")).id
    wait(1m)
    (trouble, until_given_up): (PeerResponse, Duration) = each((:status(550), 1m), (:down, 73h))
    set_peer("smtp", trouble)
    farmer.send(Server.bookings.cancel(id, Seen.of(:booked)))
    wait(until_given_up)
    set_peer("smtp", :status(451))
    _ = farmer.send(Server.bookings.add(march_5, "Bo", "bo@example.com"))
    wait(1s)
    expect farmer.send(Server.people.withdraw(id_of(farmer, "cy"))) succeeds
  })
}

test "deleting an unused invitation after the stay leaves the stay in the guest book"
    with scenarios, test_tabs {
  play(() => {
    farmer = signed_in("farmer")
    id = farmer.send(Server.bookings.add(march_5, "Cy", "cy@example.com")).id
    confirm_on(farmer, [id], [1])
    wait_until(march_5_is_over)
    office = farmer.open_tab("/people")
    for control in ["Change cy@example.com", "Delete"] { office.click(control) }
    expect office.texts(css(".list small")) == ["farmer@example.com"]
    office.click("Guest book")
    expect office.texts(css("tbody tr > *")) == ["Cy", "5–7 March 2027", "", "Booked", "Derwen"]
  })
}

// ## At a visitor's request

const week = 168h

fn forgot(name: Str) -> Reply {
  anonymous().post_call(Server.reset.send_link("{name}@example.com"))
}

test "a booked camper whose invitation has expired is pointed to a new link, and gets in by it"
    with scenarios, test_tabs {
  play(() => {
    id = signed_in("farmer").send(Server.bookings.add(july_2, "Ann", "ann@example.com")).id
    wait(720h)
    tab = open_tab("/")
    join_by_form(tab, "ann")
    advice = tab.screen()

    since = checkpoint()
    for control in ["Back", "Forgot your password?"] { tab.click(control) }
    tab.type("Email", "ann@example.com")
    for _ in 0..2 {
      tab.click("Send a link")
      wait(20s)
    }

    expect mail_to("ann", since).size == 1
    expect advice.contains(`press Back, and then "Forgot your password?"`)
    tab.visit("/reset#{mailed_code("ann", since)}")
    tab.type("Password", "a-password")
    for control in ["Set password", "Sign in with it"] { tab.click(control) }
    sign_in_by_form(tab, "ann", "a-password")
    for control in ["2–4 July 2027", "Bring a dog", "Save answers"] { tab.click(control) }
    ann = signed_in("ann")
    expect not ann.send(Server.account.me()).is_staff
    expect ann.send(Server.questionnaire.saved(id)) == Answers { brings: [:dog] }
  })
}

test "an expired invitation stays so for a helper, a canceled camper and a disabled one"
    with scenarios {
  play(() => {
    farmer = signed_in("farmer")
    farmer.send(Server.people.invite("Huw", "huw@example.com", :helper))
    names = ["huw", "di", "ed"]
    ids = names.map(it => farmer.send(Server.bookings.add(july_2, "Party", "{it}@example.com")).id)
    farmer.send(Server.bookings.cancel(ids[1], Seen.of(:booked)))
    farmer.send(Server.people.set_disabled(id_of(farmer, "ed"), true))
    wait(720h)
    (since, unknown) = (checkpoint(), forgot("zed"))
    for name in names {
      reply = forgot(name)
      expect (reply.status(), reply.body) == (unknown.status(), unknown.body)
      expect mail_to(name, since).is_empty()
    }
  })
}

// Asks for a link, and says whether one came that sets a password.
fn gets_in(name: Str) -> Bool {
  since = checkpoint()
  expect forgot(name).status() == 200
  if mail_to(name, since).is_empty() { return false }
  anonymous().send(Server.reset.set_password(mailed_code(name, since), "a-password"))
  signed_in(name).send(Server.account.me()).name == name
}

fn join_refusal(name: Str) -> Text {
  since = checkpoint()
  _ = post_join(name, none)
  post_join(name, mailed_code(name, since)).text_at("message")
}

type Standing = not_booked | booked | canceled | disabled | enabled_again | booked_for_march

test "an invitee gets in if the invitation is under a week old, or they're a camper who is booked"
    with scenarios {
  set_time_limit(5m)
  role = Role.all[each(0..Role.all.size)]
  standing = Standing.all[each(0..Standing.all.size)]
  age = each(1h, week - 1h, week + 1h, 2880h)
  play(() => {
    farmer = signed_in("farmer")
    farmer.send(Server.people.invite("ann", "ann@example.com", :camper))
    anns_id = id_of(farmer, "ann")
    _ = farmer.send(Server.bookings.add(july_2, "Bo", "bo@example.com"))
    if standing is not :not_booked {
      friday = if standing is :booked_for_march { march_5 } else { july_2 }
      id = farmer.send(Server.bookings.add(friday, "Ann", "ann@example.com")).id
      if standing is :canceled { farmer.send(Server.bookings.cancel(id, Seen.of(:booked))) }
    }

    farmer.send(Server.people.set_role(anns_id, role))
    wait(1m)
    if standing is :disabled | :enabled_again {
      farmer.send(Server.people.set_disabled(anns_id, true))
    }

    if standing is :enabled_again { farmer.send(Server.people.set_disabled(anns_id, false)) }
    wait(age)

    // Only the first of those ages comes before 5–7 March is over.
    is_coming =
      standing is :booked | :enabled_again or (standing is :booked_for_march and age == 1h)
    is_booked_camper = role is :camper and is_coming

    // Disabling someone ends their invitation.
    is_fresh = age < week and standing is not (:disabled | :enabled_again)
    expect join_refusal("ann").contains("Forgot your password?") == is_booked_camper
    expect gets_in("ann") == (is_booked_camper or is_fresh)
  })
}

fn book_ann() {
  _ = signed_in("farmer").send(Server.bookings.add(july_2, "Ann", "ann@example.com"))
}

test "a booked camper is mailed one link in ten minutes, whoever asks and despite a restart"
    with scenarios {
  set_time_limit(5m)
  age = each(11m, 720h)
  play(() => {
    book_ann()
    wait(age)
    since = checkpoint()
    simulate(only: [], () => {
      _ = tasks.map_index(3, _ => forgot("ann"))
      wait(2s)
    })

    first = mailed_code("ann", since)
    start([])
    wait(8m)
    _ = forgot("ann")
    expect mail_to("ann", since).size == 1
    wait(1m)
    anonymous().send(Server.reset.send_link(" Ann@Example.com "))
    expect mail_to("ann", since).size == 2
    expect anonymous().send(Server.reset.set_password(first, "a-password")) fails _
    anonymous().send(Server.reset.set_password(mailed_code("ann", since), "a-password"))
  })
}

test "the farm's own invitation counts toward the ten minutes, and its link still works"
    with scenarios {
  play(() => {
    since = checkpoint()
    book_ann()
    wait(8m)
    _ = forgot("ann")
    expect mail_to("ann", since).filter(it => it.contains("/reset#")).size == 1
    anonymous().send(Server.reset.set_password(mailed_code("ann", since), "a-password"))
  })
}

test "a link that's asked for in an invitation's last minutes lasts a week more" with scenarios {
  play(() => {
    book_ann()
    wait(week - 2m)
    since = checkpoint()
    _ = forgot("ann")
    wait(week - 1h)
    expect anonymous()
      .send(Server.reset.set_password(mailed_code("ann", since), "a-password")) succeeds
  })
}

test "a clock that was fast when a camper was invited doesn't lock them out" with scenarios {
  play(() => {
    move_clock(480h)
    book_ann()
    wait(1m)
    move_clock(-480h)
    since = checkpoint()
    _ = forgot("ann")
    expect mail_to("ann", since).size == 1
  })
}

type Trouble = nothing_wrong | too_many_requests | disk(DiskFault)

test "a booked camper's address gets the same reply as any other, and as soon, whatever is wrong"
    with scenarios {
  set_time_limit(5m)
  trouble: Trouble =
    each(:nothing_wrong, :too_many_requests, :disk(:slow(1s)), :disk(:full), :disk(:error_after(1)))
  var replies = List<(Int, Text, Int)>()
  for name in ["ann", "zed"] {
    play(() => {
      book_ann()
      wait(720h)
      since = checkpoint()
      if trouble is :too_many_requests {
        for _ in 0..60 { _ = forgot("nobody") }
      }

      if trouble is :disk(fault) { set_disk_fault(fault) }
      started = now()
      reply = forgot(name)
      replies.push((reply.status(), reply.body, (now() - started) / 500))
      set_disk_fault(:ok)
      if trouble is :too_many_requests {
        expect reply.contains("too many attempts") and mail_to(name, since).is_empty()
      }
    })
  }

  expect replies[0] == replies[1]
}
