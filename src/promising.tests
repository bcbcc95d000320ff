// Making and ending promises. In `farmer_with_features`, 1 and 2 have a hook-up, 2 and 5 are level,
// and 5 has room for a van.
import calls { Seen }
import server/scenarios
import ../share/answers { Answers }
import ../share/features { Feature }
import ./bookings
import ./helpers {
  Pair, answer, book, both_promised, confirming, evans_promised, farmer_with_features, joined,
  march_5, march_5_is_over, minds_dogs_needs_hook_up, needs_hook_up, promised, promising, shown_to,
  signed_in, suggested, taking_back, wait_until,
}
import ./main { play }
import ./stays

with scenarios

test "a need gives way to avoid a clash, but a promise doesn't" {
  play(() => {
    Pair { farmer, anns_id, .. } = evans_promised()
    expect suggested(farmer) == [1, 3] and shown_to(farmer).clashes.is_empty()
    farmer.send(promising(anns_id, :hook_up))
    expect suggested(farmer) == [1, 2] and shown_to(farmer).clashes.size == 1
    farmer.send(taking_back(anns_id, :hook_up))
    expect suggested(farmer) == [1, 3] and promised(farmer) == [[:hook_up], []]
  })
}

test "unticking a need ends its promise for good, and the plan from before can't be confirmed" {
  play(() => {
    Pair { farmer, ann, anns_id, .. } = both_promised()
    stale = confirming(farmer)
    answer(ann, anns_id, Answers { ..minds_dogs_needs_hook_up, needs: [] })
    expect promised(farmer) == [[:hook_up], []] and shown_to(farmer).clashes.is_empty()
    expect farmer.send(promising(anns_id, :hook_up)) fails e
      and e.message == "Ann hasn't ticked an electric hook-up as a need."

    answer(ann, anns_id, minds_dogs_needs_hook_up)
    expect ann.send(promising(anns_id, :hook_up)) fails e and e.kind is :forbidden
    expect promised(farmer) == [[:hook_up], []]
    farmer.send(promising(anns_id, :hook_up))
    expect farmer.send(stale) fails e and e.message.starts_with("Ann changed their answers")
  })
}

test "each of a party's promises is made and ended by itself" {
  play(() => {
    farmer = farmer_with_features()
    id = book(farmer, "Di", Answers { needs: [:hook_up, :level_ground, :van_room] })
    for need in [Feature.level_ground, :hook_up, :hook_up] { farmer.send(promising(id, need)) }
    expect promised(farmer) == [[:hook_up, :level_ground]] and suggested(farmer) == [2]
    expect farmer.send(promising(id, :van_room)) fails e and e.kind is :invalid
    if each(true, false) {
      farmer.send(taking_back(id, :hook_up))
    } else {
      answer(farmer, id, Answers { brings: [:music], needs: [:level_ground, :van_room] })
    }

    expect promised(farmer) == [[:level_ground]]
  })
}

test "only a booked party is promised anything, and only until its weekend is over" {
  play(() => {
    (Pair { farmer, evans_id, anns_id, .. }, bo) = (both_promised(), joined("bo"))
    bos_id = bo.send(Server.stays.ask(march_5, "Bo"))
    answer(bo, bos_id, needs_hook_up)
    farmer.send(Server.bookings.cancel(anns_id, Seen.of(:booked)))
    for id in [anns_id, bos_id] {
      expect farmer.send(promising(id, :hook_up)) fails e and e.message.contains("isn't booked")
      farmer.send(taking_back(id, :hook_up))
    }

    wait_until(march_5_is_over)
    expect signed_in("farmer").send(taking_back(evans_id, :hook_up)) fails e
      and e.message.contains("is over")
  })
}

test "a promise is refused if promises of other things have used up the pitches that have it" {
  play(() => {
    Pair { farmer, anns_id, .. } = both_promised()
    farmer.send(promising(book(farmer, "Cy", Answers { needs: [:van_room] }), :van_room))
    dis_id = book(farmer, "Di", Answers { needs: [:level_ground] })
    expect farmer.send(promising(dis_id, :level_ground)) fails e
      and e.message == "No arrangement could give Di level ground and keep every pin and promise."
    expect promised(farmer) == [[:hook_up], [:hook_up], [:van_room], []]

    farmer.send(Server.bookings.cancel(anns_id, Seen.of(:booked)))
    farmer.send(promising(dis_id, :level_ground))
    expect suggested(farmer) == [1, 5, 2]
  })
}
