// Keeping everyone on the pitch that they've been told.
import calls { ExportCall, Seen }
import server/scenarios { Checkpoint, TestClient, checkpoint, wait }
import ../share/answers { Answers }
import ../share/calendar { Friday }
import ../share/pitches { Pitch }
import ./bookings
import ./field { farmer_with_row, ticking }
import ./main { play }
import ./people { invited }
import ./planning { book }
import ./plans { confirming, shown_to }
import ./promising { book_camper, needs_hook_up, promising, suggested, taking_back }
import ./questionnaire { answer }
import ./season { march_12, march_5 }
import ./stay_mail { mail_to }
import ./weekends { Weekend }
import ./stays

with scenarios

pub const with_dog = Answers { brings: [:dog] }
pub const minds_dogs = Answers { minds: [:dog] }

// `ids` are those of Ann, Bo and Cy, who all have accounts.
pub data Trio { farmer: TestClient, ann: TestClient, bo: TestClient, ids: List<Text> }

// The pitches are in a row, with Ann confirmed on 1, Bo on 2 and Cy on 3, and nobody pinned. Ann
// brings a dog, which Cy minds. Their mail has all been sent.
pub fn confirmed_trio() -> Trio {
  farmer = farmer_with_row()
  (ann, anns_id) = book_camper(farmer, "Ann", with_dog)
  (bo, bos_id) = book_camper(farmer, "Bo", Answers {})
  (_, cys_id) = book_camper(farmer, "Cy", minds_dogs)
  ids: List<Text> = [anns_id, bos_id, cys_id]
  confirm_on(farmer, ids, [1, 2, 3])
  wait(1m)
  Trio { farmer, ann, bo, ids }
}

// Confirms these parties on these pitches, and leaves them unpinned.
pub fn confirm_on(farmer: TestClient, ids: [Text], places: [Pitch]) {
  for i, id in ids { farmer.send(Server.plans.set_pin(id, places[i])) }
  farmer.send(confirming(farmer))
  for id in ids { farmer.send(Server.plans.set_pin(id, none)) }
}

pub fn keeping_everyone() -> ExportCall<()> { Server.plans.keep_everyone(march_5) }

// These list the booked parties in the order that they came, with 0 for no pitch.
pub fn pins(staff: TestClient) -> List<Int> {
  shown_to(staff).spots.map(spot => if spot.is_pinned { Int(spot.pitch) } else { 0 })
}

pub fn told(staff: TestClient) -> List<Int> {
  shown_to(staff).spots.map(spot => spot.confirmed.map(pitch => Int(pitch)) else 0)
}

pub fn trios_mail(since: Checkpoint) -> List<Text> {
  mail_to("ann", since) + mail_to("bo", since) + mail_to("cy", since)
}

fn weekend(staff: TestClient, friday: Friday) -> Weekend { staff.send(Server.weekends.one(friday)) }

test "a helper pins everyone where they are, mailing nobody, and a second press changes nothing" {
  play(() => {
    (farmer, (helper, _)) = (confirmed_trio().farmer, invited("huw", :helper))
    since = checkpoint()
    helper.send(keeping_everyone())
    expect pins(farmer) == [1, 2, 3] and told(farmer) == [1, 2, 3]
    expect shown_to(farmer).progress is :confirmed
    was = weekend(farmer, march_5)
    farmer.send(keeping_everyone())
    expect weekend(farmer, march_5) == was and trios_mail(since).is_empty()
  })
}

test "latecomers are fitted in around the others, and keep any pin of their own" {
  is_di_pinned = each(false, true)
  play(() => {
    farmer = confirmed_trio().farmer
    (dis_id, _) = (book(farmer, "Di", with_dog), book(farmer, "Ed", with_dog))
    if is_di_pinned { farmer.send(Server.plans.set_pin(dis_id, 5)) }
    farmer.send(keeping_everyone())
    expect pins(farmer) == [1, 2, 3, if is_di_pinned { 5 } else { 0 }, 0]
    expect told(farmer) == [1, 2, 3, 0, 0] and suggested(farmer)[3..].sorted() == [4, 5]
  })
}

test "pins on each other's pitches are replaced, and the plan is confirmed again" {
  play(() => {
    Trio { farmer, ids, .. } = confirmed_trio()
    farmer.send(Server.plans.set_pin(ids[0], 2))
    farmer.send(Server.plans.set_pin(ids[1], 1))
    expect shown_to(farmer).progress is :outdated
    farmer.send(keeping_everyone())
    expect pins(farmer) == [1, 2, 3] and shown_to(farmer).progress is :confirmed

    // Each pitch is now held by its own party.
    expect farmer.post_call(Server.plans.set_pin(ids[2], 1)).contains("pinned for Ann")
    expect farmer.post_call(Server.plans.set_pin(ids[2], 2)).contains("pinned for Bo")
  })
}

test "the pitch of a party that was canceled or has withdrawn is left free" {
  play(() => {
    Trio { farmer, bo, ids, .. } = confirmed_trio()
    if each(true, false) {
      farmer.send(Server.bookings.cancel(ids[1], Seen.of(:booked)))
    } else {
      bo.send(Server.stays.withdraw(Seen.of(bo.send(Server.stays.one(ids[1])))))
    }

    dis_id = book(farmer, "Di", Answers {})
    farmer.send(keeping_everyone())
    expect pins(farmer) == [1, 3, 0]
    farmer.send(Server.plans.set_pin(dis_id, 2))
    farmer.send(Server.plans.set_pin(ids[0], none))
    expect pins(farmer) == [0, 3, 2]
    farmer.send(keeping_everyone())
    expect pins(farmer) == [1, 3, 2]
  })
}

test "a press is refused from a camper or once it's over, and leaves other weekends alone" {
  play(() => {
    Trio { farmer, ann, .. } = confirmed_trio()
    _ = farmer.send(Server.bookings.add(march_12, "Ann", "ann@example.com"))
    (first, second) = (weekend(farmer, march_5), weekend(farmer, march_12))
    expect ann.send(keeping_everyone()) fails e and e.kind is :forbidden
    farmer.send(Server.plans.keep_everyone(march_12))
    expect weekend(farmer, march_5) == first and weekend(farmer, march_12) == second

    wait(158h)  // until just after 11 on Sunday night
    if each(true, false) { farmer.send(keeping_everyone()) }
    wait(1h)
    expect farmer.send(keeping_everyone()) fails e
      and e.message == "That weekend is over, so it can't be changed."
    expect weekend(farmer, march_12) == second
  })
}

test "nobody is pinned while a latecomer's pin is on a confirmed pitch" {
  play(() => {
    Trio { farmer, ids, .. } = confirmed_trio()
    dis_id = book(farmer, "Di", Answers {})
    farmer.send(Server.plans.set_pin(ids[0], 5))
    farmer.send(Server.plans.set_pin(dis_id, 3))
    expect farmer.send(keeping_everyone()) fails e
      and e.message == "Di is pinned to the pitch confirmed for Cy. Move that pin first."
    expect pins(farmer) == [5, 0, 0, 3]
    farmer.send(Server.plans.set_pin(dis_id, 4))
    farmer.send(keeping_everyone())
    expect pins(farmer) == [1, 2, 3, 4]
  })
}

test "nobody is pinned if that would break a promise, to a confirmed party or a latecomer" {
  play(() => {
    Trio { farmer, bo, ids, .. } = confirmed_trio()
    farmer.send(ticking(1, :hook_up))
    answer(bo, ids[1], needs_hook_up)
    id = each(copy ids[1], book(farmer, "Di", needs_hook_up))
    farmer.send(promising(id, :hook_up))
    was = weekend(farmer, march_5)
    expect farmer.send(keeping_everyone()) fails e
      and e.message == "No arrangement could keep everyone where they are and keep every promise."
    expect weekend(farmer, march_5) == was
    farmer.send(taking_back(id, :hook_up))
    farmer.send(keeping_everyone())
    expect pins(farmer)[..3] == [1, 2, 3]
  })
}
