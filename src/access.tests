import calls { Edit, Seen }
import server/access_test { Customer }
import server/scenarios { Reply, TestClient, anonymous, served_routes }
import server/two_worlds
import ../share/features { Feature }
import ../share/pitches { Pitch }
import ./bookings
import ./field
import ./helpers {
  FullField, Pair, answer, confirming, evans_promised, farmer_with_features, full_field, invited,
  joined, march_12, march_5, promising, signed_in, taking_back, ticking,
}
import ./main { play }
import ./people
import ./plans
import ./reset
import ./state { Sign }
import ./stays
import ./weekends

// This fails if a camper can see or change what's another's, or use what's only for the farm. It
// finds each export by itself.
test "each route keeps users apart" with scenarios {
  set_time_limit(5m)
  access_test.run(play, set_up_users, [
    :shared("/_calls/account/join"),
    :shared("/_calls/reset/*"),
  ])
}

// `two_worlds` plays a scene twice, changing only a secret, and fails if any route then sends an
// outsider something different.
test "only staff can tell what a member's email address is" with scenarios {
  set_time_limit(5m)
  two_worlds.run(play, worlds => {
    (farmer, (bo, _)) = (signed_in("farmer"), invited("bo"))
    _ = worlds.secretly_either(
      owner: farmer,
      outsiders: [bo, anonymous()],
      () => farmer.post_call(Server.people.invite("Ann", "ann@example.com", :camper)),
      () => farmer.post_call(Server.people.invite("Ann", "amy@example.com", :camper)),
    )
    try_remaining_calls([bo, anonymous()])
  })
}

test "a camper can't tell what another party answered, or who is pinned where" with scenarios {
  set_time_limit(5m)
  two_worlds.run(play, worlds => {
    FullField { farmer, ann, ids } = full_field()
    (flo, _) = invited("flo")
    _ = worlds.secretly(owner: farmer, outsiders: [ann, flo, anonymous()], () => {
      answer(farmer, ids[1], Answers { minds: [:generator], note: "We don't like Ann." })
      farmer.post_call(Server.plans.set_pin(ids[0], 3))
    })

    answer(ann, ids[0], Answers { brings: [:generator] })
    try_remaining_calls([ann, flo, anonymous()])
  })
}

test "a camper can't tell what another party is promised, or what's left" with scenarios {
  set_time_limit(5m)
  two_worlds.run(play, worlds => {
    Pair { farmer, ann, evans_id, anns_id } = evans_promised()
    (flo, _) = invited("flo")
    _ = worlds.secretly(owner: farmer, outsiders: [ann, flo, anonymous()], () => {
      farmer.send(ticking(4, :van_room))
      farmer.post_call(taking_back(evans_id, :hook_up))
    })

    answer(ann, anns_id, Answers { needs: [:hook_up, :van_room] })
    try_remaining_calls([ann, flo, anonymous()])
  })
}

test "a confirmed plan tells a camper nothing of where the others are" with scenarios {
  set_time_limit(5m)
  two_worlds.run(play, worlds => {
    FullField { farmer, ann, ids } = full_field()
    (flo, _) = invited("flo")
    farmer.send(Server.plans.set_pin(ids[0], 1))
    _ = worlds.secretly_either(
      owner: farmer,
      outsiders: [ann, flo, anonymous()],
      () => pin_and_confirm(farmer, ids[1], 2),
      () => pin_and_confirm(farmer, ids[1], 5),
    )
    try_remaining_calls([ann, flo, anonymous()])
  })
}

fn pin_and_confirm(farmer: TestClient, id: Str, pitch: Pitch) -> Reply {
  farmer.send(Server.plans.set_pin(id, pitch))
  farmer.post_call(confirming(farmer))
}

type News = asks | is_accepted | is_declined | is_canceled | withdraws | fills_the_field

// Ann has a pitch for the weekend, and Cy asks for one afterward.
test "a camper can't tell if another party has asked, is booked or was canceled" with scenarios {
  set_time_limit(10m)
  news: News = each(:asks, :is_accepted, :is_declined, :is_canceled, :withdraws, :fills_the_field)
  two_worlds.run(play, worlds => {
    (farmer, ann, bo, (cy, _)) = (signed_in("farmer"), joined("ann"), joined("bo"), invited("cy"))
    anns_id = farmer.send(Server.bookings.add(march_5, "Ann", "ann@example.com")).id
    bos_id = match news {
      :is_accepted | :is_declined => bo.send(Server.stays.ask(march_5, "Bo"))
      :is_canceled | :withdraws =>
        farmer.send(Server.bookings.add(march_5, "Bo", "bo@example.com")).id
      :asks | :fills_the_field => ""
    }

    farmer.send(confirming(farmer))
    _ = worlds.secretly(
      owner: farmer,
      outsiders: [ann, cy, anonymous()],
      () => make_news(news, farmer, bo, bos_id),
    )
    _ = cy.send(Server.stays.ask(march_5, "Bo"))
    answer(ann, anns_id, Answers { brings: [:dog] })
    try_remaining_calls([ann, cy, anonymous()])
  })
}

fn make_news(news: News, farmer: TestClient, bo: TestClient, id: Str) -> Reply {
  match news {
    :asks => bo.post_call(Server.stays.ask(march_5, "Bo"))
    :is_accepted => farmer.post_call(Server.bookings.accept(id))
    :is_declined => farmer.post_call(Server.bookings.cancel(id, Seen.of(:asked)))
    :is_canceled => farmer.post_call(Server.bookings.cancel(id, Seen.of(:booked)))
    :withdraws => bo.post_call(Server.stays.withdraw(Seen.of(bo.send(Server.stays.one(id)))))
    :fills_the_field => {
      for _ in 0..3 {
        _ = farmer.send(Server.bookings.add(march_5, "By phone", none))
      }

      farmer.post_call(Server.bookings.add(march_5, "Bo", "bo@example.com"))
    }
  }
}

// `two_worlds` can't make up the arguments for these.
fn try_remaining_calls(outsiders: [TestClient]) {
  renaming = Server.field.set_sign(3, Edit.of(Sign { name: "Bryn" }, Sign { name: "Mine" }))
  for outsider in outsiders {
    expect outsider.send(renaming) fails e and e.kind is :forbidden | :signed_out
    expect outsider.send(Server.people.invite_again("a-guess")) fails e
      and e.kind is :forbidden | :signed_out
    expect outsider.send(Server.reset.set_password("a-guess", "a-password")) fails _
    _ = outsider.post_call(Server.stays.ask(march_12, "Again"))
  }
}

const only_for_staff = """
  /_calls/people/* /_calls/field/* /_calls/bookings/* /_calls/weekends/* /_calls/plans/*
  /_calls/guest_book/*
  """

// Each of these has a proof in privacy.stet. Write one before you add an export here.
const proved_private = """
  account/me stays/mine stays/one stays/ask stays/withdraw questionnaire/saved questionnaire/save
  """

// `live` only runs the other queries again.
const reading_no_bookings = """
  account/sign_in account/change_password reset/set_password stays/open_weekends session sign_out
  live
  """

// These look at whether an address is booked, but use ports, so they have no proof.
// invitations.tests shows that only the address's owner can tell.
const tested_private = "account/join reset/send_link"

test "no export that a camper can call is left out of the proof of privacy" with scenarios {
  play(() => {
    for_campers = served_routes().filter_map(((_, path)) => {
      if only_for_staff.words().list().any(it => path.starts_with(it.cut('*').0)) { return none }
      Text(try path.strip_prefix("/_calls/"))
    })

    listed = "{proved_private} {tested_private} {reading_no_bookings}"
    expect for_campers.sorted() == listed.words().list().map(it => Text(it)).sorted()
  })
}

// A helper may use only what follows `except`, so a new route here is taken to be the farmer's.
const only_for_farmers = """
  /_calls/people/* /_calls/field/* except /_calls/people/list /_calls/people/invite
  /_calls/people/invite_again /_calls/people/withdraw /_calls/people/set_disabled
  /_calls/field/ground
  """

// This is called for each of two campers, on one server, and gives each export rows to act on.
fn set_up_users(name: Str) -> Customer {
  (user, signed_out, farmer) = (joined(name), joined("old-{name}"), farmer_with_features())
  expect signed_out.post("/_calls/sign_out", "").status() == 204
  ((clerk, _), (leaver, leaver_id)) =
    (invited("clerk-{name}", :helper), invited("left-{name}", :helper))
  plan_a_stay(farmer, user, name)
  Customer {
    people: [user],
    staff: [copy farmer, copy clerk],  // They may see every user's data.
    staff_only: [only_for_staff],
    refused: [(signed_out, "/_calls/account/me"), (clerk, only_for_farmers)],
    leavers: [(leaver, farmer.new_call(Server.people.set_disabled(leaver_id, true)))],
  }
}

// Each camper has a weekend to themselves, so that the two set-ups send the same requests.
fn plan_a_stay(farmer: TestClient, camper: TestClient, name: Str) {
  friday = if name == access_test.names[0] { march_5 } else { march_12 }
  id = camper.send(Server.stays.ask(friday, "The {name}s"))
  answer(camper, id, Answers { brings: [:dog], needs: Feature.all.list(), note: "From {name}" })
  farmer.send(Server.bookings.accept(id))
  _ = farmer.send(Server.bookings.add(friday, "More {name}s", "left-{name}@example.com"))
  for need in Feature.all {
    farmer.send(promising(id, need))
    farmer.send(taking_back(id, need))
  }

  farmer.send(Server.plans.set_pin(id, 2))
  farmer.send(promising(id, :hook_up))

  weekend = farmer.send(Server.weekends.one(friday))
  plan = weekend.suggestion?.plan else panic("there's no suggestion")
  farmer.send(Server.plans.confirm(friday, Seen.of(plan)))
  _ = farmer.send(Server.field.set_sign(1, Edit.of(weekend.ground.signs[0], Sign { name: "Oak" })))
}
