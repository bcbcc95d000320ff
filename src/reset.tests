import calls { Seen }
import tasks
import test_tabs { open_tab }
import server/scenarios {
  DiskFault, Reply, anonymous, checkpoint, move_clock, now, set_disk_fault, start, wait,
}
import ../share/answers { Answers }
import ./account
import ./bookings
import ./helpers {
  id_of, join_by_form, joined, july_2, mail_to, mailed_code, march_5, post_join, sign_in_by_form,
  signed_in,
}
import ./main { play }
import ./people
import ./questionnaire
import ./roles { Role }

test "a mailed link replaces a forgotten password, and works once" with scenarios, test_tabs {
  play(() => {
    (old_session, tab, since) = (joined("ann"), open_tab("/"), checkpoint())
    tab.click("Forgot your password?")
    tab.type("Email", "ann@example.com")
    tab.click("Send a link")
    code = mailed_code("ann", since)

    tab.visit("/reset#{code}")
    tab.type("Password", "another-password")
    tab.click("Set password")
    tab.click("Sign in with it")
    sign_in_by_form(tab, "ann", "another-password")
    expect tab.is_visible("Sign out")
    expect old_session.send(Server.account.me()) fails e and e.kind is :signed_out
    expect anonymous().send(Server.reset.set_password(code, "a-third-password")) fails _
  })
}

// ## Invitations that have expired

const week = 168h

fn forgot(name: Str) -> Reply {
  anonymous().post_call(Server.reset.send_link("{name}@example.com"))
}

test "a booked camper whose invitation has expired is pointed to a new link, and gets in by it"
    with scenarios, test_tabs {
  play(() => {
    id = signed_in("farmer").send(Server.bookings.add(july_2, "Ann", "ann@example.com")).id
    wait(720h)
    tab = open_tab("/")
    join_by_form(tab, "ann")
    advice = tab.screen()

    since = checkpoint()
    for control in ["Back", "Forgot your password?"] { tab.click(control) }
    tab.type("Email", "ann@example.com")
    for _ in 0..2 {
      tab.click("Send a link")
      wait(20s)
    }

    expect mail_to("ann", since).size == 1
    expect advice.contains(`press Back, and then "Forgot your password?"`)
    tab.visit("/reset#{mailed_code("ann", since)}")
    tab.type("Password", "a-password")
    for control in ["Set password", "Sign in with it"] { tab.click(control) }
    sign_in_by_form(tab, "ann", "a-password")
    for control in ["2–4 July 2027", "Bring a dog", "Save answers"] { tab.click(control) }
    ann = signed_in("ann")
    expect not ann.send(Server.account.me()).is_staff
    expect ann.send(Server.questionnaire.saved(id)) == Answers { brings: [:dog] }
  })
}

test "an expired invitation stays so for a helper, a canceled camper and a disabled one"
    with scenarios {
  play(() => {
    farmer = signed_in("farmer")
    farmer.send(Server.people.invite("Huw", "huw@example.com", :helper))
    names = ["huw", "di", "ed"]
    ids = names.map(it => farmer.send(Server.bookings.add(july_2, "Party", "{it}@example.com")).id)
    farmer.send(Server.bookings.cancel(ids[1], Seen.of(:booked)))
    farmer.send(Server.people.set_disabled(id_of(farmer, "ed"), true))
    wait(720h)
    (since, unknown) = (checkpoint(), forgot("zed"))
    for name in names {
      reply = forgot(name)
      expect (reply.status(), reply.body) == (unknown.status(), unknown.body)
      expect mail_to(name, since).is_empty()
    }
  })
}

// Asks for a link, and says whether one came that sets a password.
fn gets_in(name: Str) -> Bool {
  since = checkpoint()
  expect forgot(name).status() == 200
  if mail_to(name, since).is_empty() { return false }
  anonymous().send(Server.reset.set_password(mailed_code(name, since), "a-password"))
  signed_in(name).send(Server.account.me()).name == name
}

fn join_refusal(name: Str) -> Text {
  since = checkpoint()
  _ = post_join(name, none)
  post_join(name, mailed_code(name, since)).text_at("message")
}

type Standing = not_booked | booked | canceled | disabled | enabled_again | booked_for_march

test "an invitee gets in if the invitation is under a week old, or they're a camper who is booked"
    with scenarios {
  set_time_limit(5m)
  role = Role.all[each(0..Role.all.size)]
  standing = Standing.all[each(0..Standing.all.size)]
  age = each(1h, week - 1h, week + 1h, 2880h)
  play(() => {
    farmer = signed_in("farmer")
    farmer.send(Server.people.invite("ann", "ann@example.com", :camper))
    anns_id = id_of(farmer, "ann")
    _ = farmer.send(Server.bookings.add(july_2, "Bo", "bo@example.com"))
    if standing is not :not_booked {
      friday = if standing is :booked_for_march { march_5 } else { july_2 }
      id = farmer.send(Server.bookings.add(friday, "Ann", "ann@example.com")).id
      if standing is :canceled { farmer.send(Server.bookings.cancel(id, Seen.of(:booked))) }
    }

    farmer.send(Server.people.set_role(anns_id, role))
    wait(1m)
    if standing is :disabled | :enabled_again {
      farmer.send(Server.people.set_disabled(anns_id, true))
    }

    if standing is :enabled_again { farmer.send(Server.people.set_disabled(anns_id, false)) }
    wait(age)

    // Only the first of those ages comes before 5–7 March is over.
    is_coming =
      standing is :booked | :enabled_again or (standing is :booked_for_march and age == 1h)
    is_booked_camper = role is :camper and is_coming

    // Disabling someone ends their invitation.
    is_fresh = age < week and standing is not (:disabled | :enabled_again)
    expect join_refusal("ann").contains("Forgot your password?") == is_booked_camper
    expect gets_in("ann") == (is_booked_camper or is_fresh)
  })
}

fn book_ann() {
  _ = signed_in("farmer").send(Server.bookings.add(july_2, "Ann", "ann@example.com"))
}

test "a booked camper is mailed one link in ten minutes, whoever asks and despite a restart"
    with scenarios {
  set_time_limit(5m)
  age = each(11m, 720h)
  play(() => {
    book_ann()
    wait(age)
    since = checkpoint()
    simulate(only: [], () => {
      _ = tasks.map_index(3, _ => forgot("ann"))
      wait(2s)
    })

    first = mailed_code("ann", since)
    start([])
    wait(8m)
    _ = forgot("ann")
    expect mail_to("ann", since).size == 1
    wait(1m)
    anonymous().send(Server.reset.send_link(" Ann@Example.com "))
    expect mail_to("ann", since).size == 2
    expect anonymous().send(Server.reset.set_password(first, "a-password")) fails _
    anonymous().send(Server.reset.set_password(mailed_code("ann", since), "a-password"))
  })
}

test "the farm's own invitation counts toward the ten minutes, and its link still works"
    with scenarios {
  play(() => {
    since = checkpoint()
    book_ann()
    wait(8m)
    _ = forgot("ann")
    expect mail_to("ann", since).filter(it => it.contains("/reset#")).size == 1
    anonymous().send(Server.reset.set_password(mailed_code("ann", since), "a-password"))
  })
}

test "a link that's asked for in an invitation's last minutes lasts a week more" with scenarios {
  play(() => {
    book_ann()
    wait(week - 2m)
    since = checkpoint()
    _ = forgot("ann")
    wait(week - 1h)
    expect anonymous()
      .send(Server.reset.set_password(mailed_code("ann", since), "a-password")) succeeds
  })
}

test "a clock that was fast when a camper was invited doesn't lock them out" with scenarios {
  play(() => {
    move_clock(480h)
    book_ann()
    wait(1m)
    move_clock(-480h)
    since = checkpoint()
    _ = forgot("ann")
    expect mail_to("ann", since).size == 1
  })
}

type Trouble = nothing_wrong | too_many_requests | disk(DiskFault)

test "a booked camper's address gets the same reply as any other, and as soon, whatever is wrong"
    with scenarios {
  set_time_limit(5m)
  trouble: Trouble =
    each(:nothing_wrong, :too_many_requests, :disk(:slow(1s)), :disk(:full), :disk(:error_after(1)))
  var replies = List<(Int, Text, Int)>()
  for name in ["ann", "zed"] {
    play(() => {
      book_ann()
      wait(720h)
      since = checkpoint()
      if trouble is :too_many_requests {
        for _ in 0..60 { _ = forgot("nobody") }
      }

      if trouble is :disk(fault) { set_disk_fault(fault) }
      started = now()
      reply = forgot(name)
      replies.push((reply.status(), reply.body, (now() - started) / 500))
      set_disk_fault(:ok)
      if trouble is :too_many_requests {
        expect reply.contains("too many attempts") and mail_to(name, since).is_empty()
      }
    })
  }

  expect replies[0] == replies[1]
}
