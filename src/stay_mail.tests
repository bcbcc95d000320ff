import calls { Seen }
import server/scenarios { TestClient, checkpoint, kill, start, wait }
import ../share/answers { Answers }
import ../share/features { Feature }
import ../share/pitches { Pitch }
import ./bookings
import ./helpers {
  FullField, Mail, Pair, answer, book_camper, confirming, evans_promised, farmer_with_features,
  full_field, inbox, invited, joined, mail_to, march_12, march_5, needs_hook_up, promising, race,
  saved_doubles, set_sign, signed_in, taking_back, ticking, with_mail_deferred, with_new_password,
}
import ./main { play }
import ./plans
import ./state { Sign }
import ./weekends

with scenarios

test "a camper is mailed when they're accepted, booked in or canceled" {
  play(() => {
    (farmer, id) = (signed_in("farmer"), joined("ann").send(Server.stays.ask(march_5, "Ann")))
    since = checkpoint()
    farmer.send(Server.bookings.accept(id))
    _ = farmer.send(Server.bookings.add(march_12, "Ann", "ann@example.com"))
    expect mail_to("ann", since).map(line => line.starts_with("You're booked!")) == [true, true]
    farmer.send(Server.bookings.cancel(id, Seen.of(:booked)))
    expect mail_to("ann", since)[2..] == ["Sorry, we can't have you that weekend."]
  })
}

test "canceling a canceled booking is refused, and says sorry only once" {
  play(() => {
    (farmer, _) = (signed_in("farmer"), joined("bo"))
    id = farmer.send(Server.bookings.add(march_5, "Bo", "bo@example.com")).id
    wait(1m)
    since = checkpoint()
    farmer.send(Server.bookings.cancel(id, Seen.of(:booked)))
    again = farmer.post_call(Server.bookings.cancel(id, Seen.of(:canceled)))
    expect mail_to("bo", since) == ["Sorry, we can't have you that weekend."]
    expect again.status() == 400 and again.contains("That booking has already been canceled.")
  })
}

test "a camper is mailed their pitch, and again only if it changes" {
  play(() => {
    FullField { farmer, ids, .. } = full_field()
    wait(1m)
    since = checkpoint()
    for pin in [1, 1, 3] {
      farmer.send(Server.plans.set_pin(ids[0], pin))
      farmer.send(confirming(farmer))
      wait(1m)
    }

    expect mail_to("ann", since) == ["You're on pitch 1, Derwen.", "You're on pitch 3, Bryn."]
  })
}

test "a plan and its mail survive a crash or a failing disk while it's being confirmed" {
  set_time_limit(5m)
  play(() => {
    farmer = full_field().farmer
    (call, since) = (confirming(farmer), checkpoint())
    same_press = farmer.with_header("idempotency-key", "one-press")
    _ = simulate(() => same_press.post_call(call))
    same_press.send(call)
    kill()
    start([])
    wait(20m)
    expect mail_to("ann", since).has("You're on pitch 1, Derwen.")
  })
}

test "a mail with the old pitch that's held up doesn't arrive after the one with the new" {
  play(() => {
    (farmer, _) = (signed_in("farmer"), joined("ann"))
    id = farmer.send(Server.bookings.add(march_5, "Ann", "ann@example.com")).id
    wait(1m)
    since = checkpoint()
    simulate(replay: "slow(smtp_request, 1)", () => {
      farmer.send(confirming(farmer))
      farmer.send(Server.plans.set_pin(id, 3))
      farmer.send(confirming(farmer))
      wait(2s)
    })

    expect mail_to("ann", since) == ["You're on pitch 1, Derwen.", "You're on pitch 3, Bryn."]
  })
}

type Decision = accept | put_on(Pitch) | cancel

fn decide(farmer: TestClient, id: Str, decision: Decision) {
  match decision {
    :accept => farmer.send(Server.bookings.accept(id))
    :cancel => farmer.send(Server.bookings.cancel(id, Seen.of(:booked)))
    :put_on(pitch) => {
      farmer.send(Server.plans.set_pin(id, pitch))
      farmer.send(confirming(farmer))
    }
  }
}

test "whatever is held up or fails, a camper's newest mail agrees with their page" {
  set_time_limit(10m)
  (first, last): (Decision, Decision) = (each(:accept, :put_on(1)), each(:put_on(3), :cancel))
  play(() => {
    (farmer, ann) = (signed_in("farmer"), joined("ann"))
    (id, since) = (ann.send(Server.stays.ask(march_5, "Ann")), checkpoint())
    if first is not :accept { decide(farmer, id, :accept) }
    wait(1m)
    simulate(() => {
      // A fault may cut a decision off, whether or not it has been saved.
      for decision in [first, last] {
        decide(farmer, id, decision) catch _ { break }
      }

      wait(2s)
    })

    wait(20m)
    (stay, newest) = (ann.send(Server.stays.one(id)), mail_to("ann", since).last() else "")
    expect match (stay.status, stay.pitch) {
      (_, some(pitch)) => newest == "You're on pitch {pitch.number}, {pitch.sign.name}."
      (:booked, _) => newest.starts_with("You're booked!")
      (:canceled, _) => newest == "Sorry, we can't have you that weekend."
      (:asked, _) => newest == ""
    }
  })
}

type Press = add | accept | cancel | pin | confirm

test "however a stay stands, the farm's call mails its camper once if it's news, and else never" {
  history: List<Decision> =
    each([], [:accept], [:accept, :put_on(1)], [:accept, :put_on(1), :cancel])
  press = Press.all[each(0..Press.all.size)]
  play(() => {
    (farmer, ann) = (signed_in("farmer"), joined("ann"))
    id = ann.send(Server.stays.ask(march_5, "Ann"))
    for decision in history { decide(farmer, id, decision) }
    wait(1m)
    (was, since) = (ann.send(Server.stays.mine()), checkpoint())
    _ = match press {
      :add => farmer.post_call(Server.bookings.add(march_5, "Ann", "ann@example.com"))
      :accept => farmer.post_call(Server.bookings.accept(id))
      :cancel => farmer.post_call(Server.bookings.cancel(id, Seen.of(was[0].status)))
      :pin => farmer.post_call(Server.plans.set_pin(id, 3))
      :confirm => farmer.post_call(confirming(farmer))
    }

    is_news = ann.send(Server.stays.mine()) != was
    expect mail_to("ann", since).size == if is_news { 1 } else { 0 }
  })
}

// ## Two bookings for one weekend

fn news_and_link(mail: Mail) -> (Text, Text?) { (mail.first_line(), mail.stay_id()) }

test "a deferred refusal gives the news of a booking made since, if it's for the same weekend" {
  friday = each(march_5, march_12)
  play(() => {
    (farmer, request) = (signed_in("farmer"), joined("ann").send(Server.stays.ask(march_5, "Ann")))
    since = checkpoint()
    with_mail_deferred(() => farmer.send(Server.bookings.cancel(request, Seen.of(:asked))))
    id = farmer.send(Server.bookings.add(friday, "Ann", "ann@example.com")).id
    if friday == march_5 { farmer.send(confirming(farmer)) }
    wait(1h)
    mails = inbox("ann", since).map(news_and_link)
    if friday == march_5 {
      expect mails.last() == ("You're on pitch 1, Derwen.", id)
      expect mails.all(((line, _)) => line != sorry)
    } else {
      expect mails.last() == (sorry, request)
    }
  })
}

test "canceling one of a camper's doubles gives the other's news, and canceling that says sorry" {
  play(files: saved_doubles, () => {
    farmer = with_new_password("farmer")
    farmer.send(confirming(farmer))
    [_, bo, bo_again] = farmer.send(Server.weekends.one(march_5)).parties else panic("not three")
    wait(1m)
    since = checkpoint()
    decide(farmer, bo_again.id, :cancel)
    expect inbox("bo", since).map(news_and_link) == [("You're on pitch 2, Nant.", bo.id)]
    decide(farmer, bo.id, :cancel)
    expect inbox("bo", since)[1..].map(news_and_link) == [(sorry, bo.id)]
  })
}

type Sequel = asks_again | is_accepted | is_booked | is_placed | is_canceled_again | bo_is_booked

test "whatever follows a cancellation, its deferred mail says how the camper's weekend stands" {
  set_time_limit(5m)
  history: List<Decision> = each([], [:accept, :put_on(2)])
  sequel = Sequel.all[each(0..Sequel.all.size)]
  play(() => {
    (farmer, ann) = (signed_in("farmer"), joined("ann"))
    first = ann.send(Server.stays.ask(march_5, "Ann"))
    for decision in history { decide(farmer, first, decision) }
    canceling = Server.bookings.cancel(first, Seen.of(ann.send(Server.stays.one(first)).status))
    with_mail_deferred(() => farmer.send(canceling))
    second = match sequel {
      :asks_again | :is_accepted => ann.send(Server.stays.ask(march_5, "Ann"))
      :bo_is_booked => farmer.send(Server.bookings.add(march_5, "Bo", "bo@example.com")).id
      else => farmer.send(Server.bookings.add(march_5, "Ann", "ann@example.com")).id
    }

    if sequel is :is_accepted { decide(farmer, second, :accept) }
    if sequel is :is_placed { decide(farmer, second, :put_on(3)) }
    if sequel is :is_canceled_again { decide(farmer, second, :cancel) }
    wait(1m)
    since = checkpoint()
    wait(1h)
    [(line, link)] = inbox("ann", since).map(news_and_link) else panic("not just the deferred mail")
    expect match sequel {
      :is_accepted | :is_booked => line.starts_with("You're booked!") and link == second
      :is_placed => line == "You're on pitch 3, Bryn." and link == second
      :asks_again | :is_canceled_again | :bo_is_booked => line == sorry and link == first
    }
  })
}

// ## Promises

const none_promised = "No needs are promised for this stay at present."
const hook_up_promised = "For this stay, we promise you an electric hook-up."

fn about_promises(mail: Mail) -> Text {
  mail.lines().filter(it => it.contains("promise")).join(" ")
}

// What each mail that `act` causes tells Ann about promises.
fn mailed_for(act: fn()) -> List<Text> {
  wait(1m)
  since = checkpoint()
  act()
  inbox("ann", since).map(about_promises)
}

test "each promise and taking back is mailed once, and every mail says what's promised now" {
  play(() => {
    (farmer, ann) = (farmer_with_features(), joined("ann"))
    id = ann.send(Server.stays.ask(march_5, "Ann"))
    answer(ann, id, Answers { needs: [:hook_up, :level_ground, :van_room] })
    expect mailed_for(() => decide(farmer, id, :accept)) == [none_promised]
    expect mailed_for(() => farmer.send(promising(id, :hook_up))) == [hook_up_promised]
    expect mailed_for(() => farmer.send(promising(id, :hook_up))).is_empty()
    expect mailed_for(() => farmer.send(taking_back(id, :van_room))).is_empty()
    expect mailed_for(() => { _ = farmer.post_call(promising(id, :van_room)) }).is_empty()
    expect mailed_for(() => decide(farmer, id, :put_on(2))) == [hook_up_promised]
    expect mailed_for(() => farmer.send(promising(id, :level_ground)))
      == ["For this stay, we promise you an electric hook-up and level ground."]
    expect mailed_for(() => answer(ann, id, Answers { needs: [:level_ground] })).is_empty()
    expect mailed_for(() => farmer.send(taking_back(id, :level_ground))) == [none_promised]
    expect mailed_for(() => decide(farmer, id, :cancel)) == [""]
  })
}

test "of two campers who are promised the last hook-up at once, only the one who gets it is mailed" {
  play(() => {
    (Pair { farmer, anns_id, .. }, (helper, _)) = (evans_promised(), invited("huw", :helper))
    (_, bos_id) = book_camper(farmer, "Bo", needs_hook_up)
    wait(1m)
    since = checkpoint()
    statuses = race(
      farmer.new_call(promising(anns_id, :hook_up)),
      helper.new_call(promising(bos_id, :hook_up)),
    )
    expect statuses.sorted() == [200, 400]
    (winner, loser) = if statuses[0] == 200 { ("ann", "bo") } else { ("bo", "ann") }
    expect inbox(winner, since).map(about_promises) == [hook_up_promised]
    expect inbox(loser, since).is_empty()
  })
}

test "a mail gives the pitch, its directions and every promise, in the questionnaire's order" {
  play(() => {
    farmer = signed_in("farmer")
    set_sign(farmer, 1, Sign { name: "Derwen", directions: "Past the gate." })
    for feature in Feature.all { farmer.send(ticking(1, feature)) }
    (_, id) = book_camper(farmer, "Ann", Answers { needs: Feature.all.list() })
    since = checkpoint()
    for need in [Feature.van_room, :level_ground, :hook_up] { farmer.send(promising(id, need)) }
    farmer.send(confirming(farmer))

    newest = inbox("ann", since).last() else panic("no mail came")
    expect newest.subject == "Your stay at Five Pitches, 5–7 March 2027"
    expect newest.lines() == [
      "You're on pitch 1, Derwen.",
      "Past the gate.",
      "For this stay, we promise you an electric hook-up and level ground and room for a van.",
    ]
    expect newest.body.trim().ends_with("\nhttps://app.example/stays/{id}")
  })
}
