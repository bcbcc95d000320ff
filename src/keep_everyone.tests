// Keeping everyone on the pitch that they've been told.
import calls { Seen }
import server/scenarios { TestClient, checkpoint, kill, start }
import ../share/answers { Answers }
import ../share/calendar { Friday }
import ../share/pitches { Pitch, all_pitches }
import ./bookings
import ./helpers {
  Trio, answer, book, confirm_on, confirmed_trio, confirming, farmer_with_row, invited,
  keeping_everyone, march_12, march_5, march_5_is_over, minds_dogs, needs_hook_up, pins, promising,
  race, shown_to, suggested, taking_back, ticking, told, trios_mail, wait_until, with_dog,
}
import ./main { play }
import ./plans
import ./stays
import ./weekends { Weekend }

with scenarios

fn weekend(staff: TestClient, friday: Friday) -> Weekend { staff.send(Server.weekends.one(friday)) }

test "a helper pins everyone where they are, mailing nobody, and a second press changes nothing" {
  play(() => {
    (farmer, (helper, _)) = (confirmed_trio().farmer, invited("huw", :helper))
    since = checkpoint()
    helper.send(keeping_everyone())
    expect pins(farmer) == [1, 2, 3] and told(farmer) == [1, 2, 3]
    expect shown_to(farmer).progress is :confirmed
    was = weekend(farmer, march_5)
    farmer.send(keeping_everyone())
    expect weekend(farmer, march_5) == was and trios_mail(since).is_empty()
  })
}

test "latecomers are fitted in around the others, and keep any pin of their own" {
  is_di_pinned = each(false, true)
  play(() => {
    farmer = confirmed_trio().farmer
    (dis_id, _) = (book(farmer, "Di", with_dog), book(farmer, "Ed", with_dog))
    if is_di_pinned { farmer.send(Server.plans.set_pin(dis_id, 5)) }
    farmer.send(keeping_everyone())
    expect pins(farmer) == [1, 2, 3, if is_di_pinned { 5 } else { 0 }, 0]
    expect told(farmer) == [1, 2, 3, 0, 0] and suggested(farmer)[3..].sorted() == [4, 5]
  })
}

test "pins on each other's pitches are replaced, and the plan is confirmed again" {
  play(() => {
    Trio { farmer, ids, .. } = confirmed_trio()
    farmer.send(Server.plans.set_pin(ids[0], 2))
    farmer.send(Server.plans.set_pin(ids[1], 1))
    expect shown_to(farmer).progress is :outdated
    farmer.send(keeping_everyone())
    expect pins(farmer) == [1, 2, 3] and shown_to(farmer).progress is :confirmed

    // Each pitch is now held by its own party.
    expect farmer.post_call(Server.plans.set_pin(ids[2], 1)).contains("pinned for Ann")
    expect farmer.post_call(Server.plans.set_pin(ids[2], 2)).contains("pinned for Bo")
  })
}

test "the pitch of a party that was canceled or has withdrawn is left free" {
  play(() => {
    Trio { farmer, bo, ids, .. } = confirmed_trio()
    if each(true, false) {
      farmer.send(Server.bookings.cancel(ids[1], Seen.of(:booked)))
    } else {
      bo.send(Server.stays.withdraw(Seen.of(bo.send(Server.stays.one(ids[1])))))
    }

    dis_id = book(farmer, "Di", Answers {})
    farmer.send(keeping_everyone())
    expect pins(farmer) == [1, 3, 0]
    farmer.send(Server.plans.set_pin(dis_id, 2))
    farmer.send(Server.plans.set_pin(ids[0], none))
    expect pins(farmer) == [0, 3, 2]
    farmer.send(keeping_everyone())
    expect pins(farmer) == [1, 3, 2]
  })
}

test "a press is refused from a camper or once it's over, and leaves other weekends alone" {
  play(() => {
    Trio { farmer, ann, .. } = confirmed_trio()
    _ = farmer.send(Server.bookings.add(march_12, "Ann", "ann@example.com"))
    (first, second) = (weekend(farmer, march_5), weekend(farmer, march_12))
    expect ann.send(keeping_everyone()) fails e and e.kind is :forbidden
    farmer.send(Server.plans.keep_everyone(march_12))
    expect weekend(farmer, march_5) == first and weekend(farmer, march_12) == second

    wait_until(march_5_is_over - 1h)
    if each(true, false) { farmer.send(keeping_everyone()) }
    wait_until(march_5_is_over)
    expect farmer.send(keeping_everyone()) fails e
      and e.message == "That weekend is over, so it can't be changed."
    expect weekend(farmer, march_12) == second
  })
}

test "nobody is pinned while a latecomer's pin is on a confirmed pitch" {
  play(() => {
    Trio { farmer, ids, .. } = confirmed_trio()
    dis_id = book(farmer, "Di", Answers {})
    farmer.send(Server.plans.set_pin(ids[0], 5))
    farmer.send(Server.plans.set_pin(dis_id, 3))
    expect farmer.send(keeping_everyone()) fails e
      and e.message == "Di is pinned to the pitch confirmed for Cy. Move that pin first."
    expect pins(farmer) == [5, 0, 0, 3]
    farmer.send(Server.plans.set_pin(dis_id, 4))
    farmer.send(keeping_everyone())
    expect pins(farmer) == [1, 2, 3, 4]
  })
}

test "nobody is pinned if that would break a promise, to a confirmed party or a latecomer" {
  play(() => {
    Trio { farmer, bo, ids, .. } = confirmed_trio()
    farmer.send(ticking(1, :hook_up))
    answer(bo, ids[1], needs_hook_up)
    id = each(copy ids[1], book(farmer, "Di", needs_hook_up))
    farmer.send(promising(id, :hook_up))
    was = weekend(farmer, march_5)
    expect farmer.send(keeping_everyone()) fails e
      and e.message == "No arrangement could keep everyone where they are and keep every promise."
    expect weekend(farmer, march_5) == was
    farmer.send(taking_back(id, :hook_up))
    farmer.send(keeping_everyone())
    expect pins(farmer)[..3] == [1, 2, 3]
  })
}

// ## At the same time

test "of a press and a latecomer's pin or promise that need one pitch, just one succeeds" {
  play(() => {
    (farmer, (helper, _)) = (confirmed_trio().farmer, invited("huw", :helper))
    farmer.send(ticking(3, :hook_up))
    dis_id = book(farmer, "Di", needs_hook_up)
    call = each(Server.plans.set_pin(dis_id, 3), promising(dis_id, :hook_up))
    statuses = race(helper.new_call(keeping_everyone()), farmer.new_call(call))
    expect statuses.sorted() == [200, 400]
    expect pins(farmer)[..3] == if statuses[0] == 200 { [1, 2, 3] } else { [0, 0, 0] }
    expect (suggested(farmer)[3] == 3) == (statuses[1] == 200)
  })
}

test "if a plan that moves someone is confirmed during a press, the pins match the plan that stands" {
  play(() => {
    (Trio { farmer, bo, ids, .. }, (helper, _)) = (confirmed_trio(), invited("huw", :helper))
    answer(bo, ids[1], minds_dogs)
    statuses = race(helper.new_call(keeping_everyone()), farmer.new_call(confirming(farmer)))
    expect statuses[0] == 200 and pins(farmer) == told(farmer)
    expect told(farmer) == if statuses[1] == 200 { [1, 5, 3] } else { [1, 2, 3] }
  })
}

test "a crash or a failing disk during a press pins everyone or nobody" {
  set_time_limit(5m)
  play(() => {
    Trio { farmer, ids, .. } = confirmed_trio()
    farmer.send(Server.plans.set_pin(ids[0], 2))
    reply = simulate(() => farmer.post_call(keeping_everyone()))
    kill()
    start([])
    expect pins(farmer) == [1, 2, 3]
      or (reply.end is not :status(200) and pins(farmer) == [2, 0, 0])
  })
}

// ## Against a plain search

// Only these pitches have a hook-up.
const wired: List<Pitch> = [2, 4]

data Guest { has_dog: Bool, minds_dogs: Bool, is_promised: Bool, is_told: Bool, pin: Pitch? }
type Guests = List<Guest> where 1 <= it.size <= 5

// The fewest clashes in a row, once the guests who aren't on `placed` yet have joined them.
fn plain_fewest(guests: [Guest], placed: [Pitch]) -> Int? {
  guest = guests.get(placed.size) else return 0
  all_pitches
    .filter_map(pitch => {
      if placed.has(pitch) or (guest.pin else pitch) != pitch { return none }
      if guest.is_promised and not wired.has(pitch) { return none }
      var count = try plain_fewest(guests, placed + [pitch])
      for i, other in placed {
        if (other - pitch).abs() != 1 { continue }
        if guest.has_dog and guests[i].minds_dogs { count += 1 }
        if guest.minds_dogs and guests[i].has_dog { count += 1 }
      }

      count
    })
    .min()
}

fn book_guest(farmer: TestClient, guest: Guest) -> Text {
  book(farmer, "Guest", Answers {
    brings: if guest.has_dog { [:dog] } else { [] },
    minds: if guest.minds_dogs { [:dog] } else { [] },
    needs: [:hook_up],
  })
}

test "the figure, the refusals and the pins agree with a plain search" (drawn: Guests) {
  set_time_limit(5m)
  play(() => {
    farmer = farmer_with_row()
    for pitch in wired { farmer.send(ticking(pitch, :hook_up)) }
    var guests = drawn.filter(guest => guest.is_told)
    var ids = guests.map(guest => book_guest(farmer, guest))
    places = all_pitches[..ids.size]
    if not ids.is_empty() { confirm_on(farmer, ids, places) }
    for guest in drawn.filter(guest => not guest.is_told) {
      guests.push(guest)
      ids.push(book_guest(farmer, guest))
    }

    // The farm asks for each drawn pin and promise, and goes without those that are refused.
    for i, id in ids {
      if farmer.post_call(Server.plans.set_pin(id, guests[i].pin)).status() != 200 {
        guests[i].pin = none
      }

      if guests[i].is_promised {
        guests[i].is_promised = farmer.post_call(promising(id, :hook_up)).status() == 200
      }
    }

    for i, pitch in places { guests[i].pin = pitch }
    (fewest, was) = (plain_fewest(guests, []), shown_to(farmer))
    expect was.fewest_if_kept == fewest
    reply = farmer.post_call(keeping_everyone())
    if fewest is some(count) {
      expect reply.status() == 200 and shown_to(farmer).clashes.size == count
      expect pins(farmer) == guests.map(guest => guest.pin.map(pitch => Int(pitch)) else 0)
      expect shown_to(farmer).spots.map(spot => spot.confirmed)
        == was.spots.map(spot => spot.confirmed)
    } else {
      expect reply.status() == 400 and shown_to(farmer) == was
    }
  })
}
