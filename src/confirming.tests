// Confirming a plan, and when that is refused.
import calls { Edit, Seen }
import server/scenarios { kill, start }
import ../share/answers { Answers }
import ../share/pitches { Border }
import ./bookings
import ./field
import ./helpers {
  FullField, anns_answers, answer, book, confirming, full_field, march_12, march_5, march_5_is_over,
  pitch_of, race, shown_to, signed_in, wait_until,
}
import ./main { play }
import ./plans
import ./questionnaire
import ./stays

with scenarios

test "a camper has no pitch until it's confirmed, and then keeps it until the next plan is" {
  play(() => {
    FullField { farmer, ann, ids } = full_field()
    expect pitch_of(ann) is none
    farmer.send(confirming(farmer))
    farmer.send(Server.plans.set_pin(ids[0], 3))
    answer(ann, ids[0], Answers {})
    kill()
    start([])
    expect pitch_of(ann) == 1 and shown_to(farmer).progress is :outdated
    farmer.send(confirming(farmer))
    expect pitch_of(ann) == 3 and shown_to(farmer).progress is :confirmed
    farmer.send(Server.bookings.cancel(ids[0], Seen.of(:booked)))
    expect pitch_of(ann) is none and shown_to(farmer).progress is :confirmed
  })
}

test "a plan is refused if answers changed after it was shown, even if they were changed back" {
  play(() => {
    FullField { farmer, ann, ids } = full_field()
    stale = confirming(farmer)
    answer(ann, ids[0], each(Answers {}, Answers { ..anns_answers, note: "Two dogs." }))
    if each(false, true) { answer(ann, ids[0], anns_answers) }
    expect farmer.send(stale) fails e
      and e.message == "Ann changed their answers after this plan was shown. Look it over again."
    expect pitch_of(ann) is none
  })
}

test "a party's first answers count as a change, but the same ones again don't" {
  play(() => {
    farmer = signed_in("farmer")
    id = farmer.send(Server.bookings.add(march_5, "Bo", none)).id
    before_any = confirming(farmer)
    answer(farmer, id, Answers { brings: [:dog, :music] })
    expect farmer.post_call(before_any).contains("Bo changed their answers")
    after_first = confirming(farmer)
    answer(farmer, id, Answers { brings: [:music, :dog, :dog] })
    farmer.send(after_first)
  })
}

test "a plan is refused once the bookings, the field or the pins have left it behind" {
  play(() => {
    FullField { farmer, ann, ids } = full_field()
    var stale = confirming(farmer)
    ann.send(Server.stays.withdraw(Seen.of(ann.send(Server.stays.one(ids[0])))))
    expect farmer.post_call(stale).contains("The bookings changed")
    stale = confirming(farmer)
    _ = book(farmer, "Flo", Answers {})
    expect farmer.post_call(stale).contains("The bookings changed")
    stale = confirming(farmer)
    farmer.send(Server.plans.set_pin(ids[1], 3))
    expect farmer.post_call(stale).contains("The suggestion changed")
    stale = confirming(farmer)
    farmer.send(Server.field.set_adjoining(Border { low: 1, high: 5 }, true))
    expect farmer.post_call(stale).contains("The field changed")
  })
}

test "a plan is refused from a camper, if it's forged or for another weekend, or if it's too late" {
  play(() => {
    FullField { farmer, ann, .. } = full_field()
    var plan = shown_to(farmer).plan
    expect ann.send(confirming(farmer)) fails e and e.kind is :forbidden
    expect farmer.send(Server.plans.confirm(march_12, Seen.of(plan))) fails e
      and e.code == "changed_elsewhere"
    (plan.places[0].pitch, plan.places[1].pitch) = (5, 1)
    expect farmer.send(Server.plans.confirm(march_5, Seen.of(plan))) fails e
      and e.code == "changed_elsewhere"
    late = confirming(farmer)
    wait_until(march_5_is_over)
    expect signed_in("farmer").post_call(late).contains("is over")
  })
}

test "if answers change just as a plan is confirmed, it's either refused or marked as outdated" {
  play(() => {
    FullField { farmer, ann, ids } = full_field()
    call = confirming(farmer)
    change = Server.questionnaire.save(ids[0], Edit.of(anns_answers, Answers {}))
    statuses = race(farmer.new_call(call), ann.new_call(change))
    was_confirmed = statuses[0] == 200
    expect statuses[1] == 200
    expect shown_to(farmer).progress == if was_confirmed { :outdated } else { :unconfirmed }
    expect (pitch_of(ann) == 1) == was_confirmed
  })
}
