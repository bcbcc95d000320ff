// The warning that a camper gets while their confirmed pitch lacks something promised.
import test_tabs { css }
import server/scenarios { TestClient, checkpoint, wait }
import ../share/answers { Answers }
import ../share/features { Feature }
import ./helpers {
  answer, book_camper, confirm_on, confirming, inbox, march_5_is_over, needs_hook_up, promising,
  signed_in, taking_back, ticking, unticking, wait_until, with_mail_deferred,
}
import ./main { play }

with scenarios, test_tabs

const warning = "Your pitch may change, so that we can keep our promise."

data Campers { farmer: TestClient, bo: TestClient, bos_id: Text, cy: TestClient, cys_id: Text }

// Only 5 has a hook-up. Bo is confirmed on 2 and Cy on 3, with no pins, and both need one.
fn bo_and_cy() -> Campers {
  farmer = signed_in("farmer")
  farmer.send(ticking(5, :hook_up))
  (bo, bos_id) = book_camper(farmer, "Bo", needs_hook_up)
  (cy, cys_id) = book_camper(farmer, "Cy", needs_hook_up)
  confirm_on(farmer, [bos_id, cys_id], [2, 3])
  wait(1m)
  Campers { farmer, bo, bos_id, cy, cys_id }
}

fn screen_at(camper: TestClient, address: Str) -> Text {
  tab = camper.open_tab(address)
  screen = tab.screen()
  tab.close()
  screen
}

test "a camper whose pitch lacks what's promised is warned, until the farm confirms again" {
  play(() => {
    Campers { farmer, bo, bos_id, cy, cys_id } = bo_and_cy()
    (since, promise) = (checkpoint(), "For this stay, we promise you an electric hook-up.")
    farmer.send(promising(bos_id, :hook_up))
    expect inbox("bo", since).map(mail => mail.lines())
      == [["You're on pitch 2, Nant.", promise, warning]]
    tab = bo.open_tab("/stays/{bos_id}")
    expect tab.texts(css(".signpost, .needs .badge")) == ["Pitch 2 · Nant", "Promised"]
    expect tab.screen().contains(warning) and not tab.screen().contains("confirmed")
    expect not screen_at(bo, "/").contains("confirmed")
    cys_page = screen_at(cy, "/stays/{cys_id}")
    expect cys_page.contains("Your pitch is confirmed.") and not cys_page.contains("may change")

    farmer.send(confirming(farmer))
    expect inbox("bo", since)[1..].map(mail => mail.lines())
      == [["You're on pitch 5, Perllan.", promise]]
    expect tab.texts(css(".signpost, .needs .badge")) == ["Pitch 5 · Perllan", "Promised"]
    expect tab.screen().contains("Your pitch is confirmed.") and not tab.screen().contains(warning)
  })
}

type Ending = ticked_again | taken_back | need_unticked | weekend_over

test "unticking a promised thing on a camper's pitch warns them on their page, and mails nobody" {
  ending = Ending.all[each(0..Ending.all.size)]
  play(() => {
    Campers { farmer, bo, bos_id, .. } = bo_and_cy()
    farmer.send(promising(bos_id, :hook_up))
    farmer.send(confirming(farmer))
    wait(1m)
    since = checkpoint()
    for call in [ticking(1, :hook_up), unticking(5, :hook_up)] { farmer.send(call) }
    wait(1m)
    expect since.outgoing_calls("MAIL").is_empty()
    expect screen_at(bo, "/stays/{bos_id}").contains(warning)

    match ending {
      :ticked_again => farmer.send(ticking(5, :hook_up))
      :taken_back => farmer.send(taking_back(bos_id, :hook_up))
      :need_unticked => answer(bo, bos_id, Answers {})
      :weekend_over => wait_until(march_5_is_over)
    }

    page = screen_at(bo, "/stays/{bos_id}")
    expect page.contains("5–7 March 2027") and not page.contains("may change")
    expect page.contains("Your pitch is confirmed.") == (ending is not :weekend_over)
    expect inbox("bo", since).size == if ending is :taken_back { 1 } else { 0 }
  })
}

test "the page and the mail warn just when the pitch lacks a promise, as it stands when they're sent" {
  set_time_limit(5m)
  promised: List<Feature> = each([:hook_up], [:hook_up, :van_room])
  on_pitch: List<Feature> = each([], [:hook_up], [:van_room], [:hook_up, :van_room])
  is_over = each(false, true)
  play(() => {
    farmer = signed_in("farmer")
    (bo, id) = book_camper(farmer, "Bo", Answers { needs: Feature.all.list() })
    farmer.send(confirming(farmer))
    for need in promised { farmer.send(ticking(5, need)) }
    for need in promised[1..] { farmer.send(promising(id, need)) }

    // The mail is first tried in the weekend's last minutes, or on the Monday before.
    if is_over { wait_until(march_5_is_over - 4m) }
    with_mail_deferred(() => farmer.send(promising(id, promised[0])))
    since = checkpoint()
    for feature in on_pitch { farmer.send(ticking(1, feature)) }
    wait(10m)

    is_warned = not is_over and promised.any(need => not on_pitch.has(need))
    [mail] = inbox("bo", since) else panic("not just the deferred mail")
    expect mail.first_line() == "You're on pitch 1, Derwen."
    expect mail.lines().has(warning) == is_warned
    expect screen_at(bo, "/stays/{id}").contains(warning) == is_warned
    for address in ["/", "/stays/{id}"] {
      expect screen_at(bo, address).contains("confirmed") == not (is_over or is_warned)
    }
  })
}
