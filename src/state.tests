import calls { Seen }
import server/scenarios
import ./bookings
import ./helpers {
  answer, confirming, march_5, pitch_of, saved_doubles, shown_to, with_new_password,
}
import ./main { play }
import ./plans
import ./weekends

test "saved doubles open, and can be planned and canceled but not added to" with scenarios {
  play(files: saved_doubles, () => {
    farmer = with_new_password("farmer")
    farmer.send(confirming(farmer))
    was = farmer.send(Server.weekends.one(march_5))
    expect was.parties.map(party => party.name) == ["Ann Rees", "Bo", "Bo again"]
    expect was.suggestion?.progress == :confirmed
    farmer.send(Server.plans.set_pin(was.parties[2].id, 5))

    accepting = Server.bookings.accept(was.requests[0].id)
    expect farmer.send(accepting) fails e
      and e.message
        == "They're already booked for that weekend, as Ann Rees. Cancel that booking first."
    expect farmer.send(Server.bookings.add(march_5, "Ann", "ann@example.com")) fails e
      and e.message.starts_with("That address is already booked for that weekend, as Ann Rees.")

    for double in [0, 2] {
      farmer.send(Server.bookings.cancel(was.parties[double].id, Seen.of(:booked)))
    }

    farmer.send(accepting)
    parties = farmer.send(Server.weekends.one(march_5)).parties
    expect parties.map(party => party.name) == ["Ann and Tom", "Bo"]
    expect parties[0].answers == Answers { minds: [:dog] }
  })
}

// This is the data folder of a build that had no needs or promises. For 5 March, Ann is pinned to
// 2, and the confirmed plan has Evans on 4.
const saved_before_needs = embed "saved_before_needs/"

test "data from before needs opens with none, and its plan stays confirmed" with scenarios {
  play(files: saved_before_needs, () => {
    (farmer, ann) = (with_new_password("farmer"), with_new_password("ann"))
    was = farmer.send(Server.weekends.one(march_5))
    anns_answers = Answers { minds: [:dog], note: "We need electric." }
    expect was.parties[0].answers == anns_answers
    expect was.parties[1].answers == Answers { brings: [:dog] }
    expect was.ground.features.is_empty() and was.parties.all(party => party.promises.is_empty())
    expect shown_to(farmer).spots.map(spot => (spot.pitch, spot.is_pinned))
      == [(2, true), (4, false)]
    expect shown_to(farmer).progress is :confirmed and pitch_of(ann) == 2

    answer(ann, was.parties[0].id, anns_answers)
    expect farmer.send(Server.weekends.one(march_5)) == was
  })
}
