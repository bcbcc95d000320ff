// The button that keeps everyone where they are, and the figure beside it.
import calls { Seen }
import test_tabs { BrowserTab, css }
import server/scenarios { becomes_true, checkpoint, wait }
import ../share/answers { Answers }
import ./bookings
import ./helpers {
  Trio, answer, book, confirm_on, confirmed_trio, invited, march_12, march_5_is_over, minds_dogs,
  needs_hook_up, on_the_map, open_plan, pins, pitch_of, ticking, told, trios_mail, wait_until,
  with_dog,
}
import ./main { play }
import ./plans

with scenarios, test_tabs

const keep = "Keep everyone where they are"
const confirmed = "Confirmed. Campers can see their pitches."

fn beside_button(tab: BrowserTab) -> List<Text> { tab.texts(css(".keep small")) }
fn heading(tab: BrowserTab) -> List<Text> { tab.texts(css(".summary h2")) }

test "a helper's press pins everyone and the button goes, even with a press from an older screen" {
  play(() => {
    (farmer, (helper, _)) = (confirmed_trio().farmer, invited("huw", :helper))
    (tab, older, since) = (open_plan(helper), open_plan(farmer), checkpoint())
    expect beside_button(tab) == ["No clashes with everyone on their confirmed pitch"]
    older.set_network(:late_request(5s))
    older.click(keep)
    tab.set_network(each(:ok, :lost_request(1), :lost_reply(1)))
    tab.click(keep)
    wait(45s)
    for screen in [tab, older] {
      expect on_the_map(screen) == ["Ann", "Bo", "Cy", "Empty", "Empty"]
      expect screen.texts(css(".pin")) == ["Pinned", "Pinned", "Pinned"]
      expect screen.is_visible(confirmed) and screen.count(css(".keep")) == 0
      expect screen.texts(css("[role=alert]")).all(text => text.is_empty())
    }

    expect trios_mail(since).is_empty()
  })
}

test "new answers move nobody after a press, and the farm is still asked to look again" {
  play(() => {
    Trio { farmer, bo, ids, .. } = confirmed_trio()
    answer(bo, ids[1], minds_dogs)
    (tab, since) = (open_plan(farmer), checkpoint())
    expect on_the_map(tab) == ["Ann", "Empty", "Cy", "Empty", "Bo"]
    expect heading(tab) == ["No clashes"]
    expect beside_button(tab) == ["1 clash with everyone on their confirmed pitch"]

    tab.click(keep)
    expect on_the_map(tab) == ["Ann", "Bo", "Cy", "Empty", "Empty"] and heading(tab) == ["1 clash"]
    expect tab.texts(css(".clashes li")) == ["Bo would mind a dog from Ann"]
    expect tab.is_visible("With nobody pinned, there would be no clashes.")
    expect tab.texts(css(".changes li")) == ["Bo changed their answers"]
    expect farmer.open_tab("/weekends").texts(css(".badge")) == ["Needs another look"]

    tab.click("Confirm this plan")
    expect tab.is_visible(confirmed) and trios_mail(since).is_empty()
  })
}

test "the figure counts the latecomers that would be fitted in" {
  is_di_pinned = each(false, true)
  play(() => {
    farmer = confirmed_trio().farmer
    (dis_id, _) = (book(farmer, "Di", with_dog), book(farmer, "Ed", with_dog))
    tab = open_plan(farmer)
    expect heading(tab) == ["No clashes"]
    if is_di_pinned {
      farmer.send(Server.plans.set_pin(dis_id, 5))
      tab.reload()
    }

    expect beside_button(tab) == ["1 clash with everyone on their confirmed pitch"]
    tab.click(keep)
    expect heading(tab) == ["1 clash"] and not tab.is_visible(keep)
    expect on_the_map(tab)[..3] == ["Ann", "Bo", "Cy"]
    if is_di_pinned { expect on_the_map(tab)[3..] == ["Ed", "Di"] }
  })
}

test "the figure keeps a latecomer's own pin" {
  play(() => {
    farmer = confirmed_trio().farmer
    dis_id = book(farmer, "Di", with_dog)
    expect beside_button(open_plan(farmer)) == ["No clashes with everyone on their confirmed pitch"]
    farmer.send(Server.plans.set_pin(dis_id, 4))
    expect beside_button(open_plan(farmer)) == ["1 clash with everyone on their confirmed pitch"]
  })
}

test "the button is there while everyone is pinned, if some are pinned elsewhere" {
  play(() => {
    Trio { farmer, ids, .. } = confirmed_trio()
    for i, pitch in [2, 1, 3] { farmer.send(Server.plans.set_pin(ids[i], pitch)) }
    tab = open_plan(farmer)
    expect heading(tab) == ["1 clash"] and not tab.is_visible(confirmed)
    expect beside_button(tab) == ["No clashes with everyone on their confirmed pitch"]
    tab.click(keep)
    expect pins(farmer) == [1, 2, 3] and tab.is_visible(confirmed)
  })
}

test "unpinning one party leaves the other pins, and brings the button back" {
  play(() => {
    Trio { farmer, ids, .. } = confirmed_trio()
    farmer.send(Server.bookings.cancel(ids[1], Seen.of(:booked)))
    _ = book(farmer, "Di", Answers {})
    tab = open_plan(farmer)
    for control in [keep, "Pin Di"] { tab.click(control) }
    tab.click(css("[role=menu] span", text: "Pin to Nant"))
    expect pins(farmer) == [1, 3, 2] and not tab.is_visible(keep)
    for control in ["Pin Ann", "Unpin"] { tab.click(control) }
    expect pins(farmer) == [0, 3, 2] and tab.is_visible(keep)
  })
}

test "there's no button without a confirmed plan, or once the weekend is over" {
  play(() => {
    farmer = confirmed_trio().farmer
    _ = farmer.send(Server.bookings.add(march_12, "Di", none))
    unconfirmed = farmer.open_tab("/weekends/{march_12}")
    expect unconfirmed.is_visible("Confirm this plan") and not unconfirmed.is_visible(keep)
    unconfirmed.close()

    wait_until(march_5_is_over - 1h)
    older = open_plan(farmer)
    older.set_network(:offline)
    wait_until(march_5_is_over)
    older.click(keep)
    older.set_network(:ok)
    expect becomes_true(
      30s,
      () => older.screen().contains("That weekend is over, so it can't be changed."),
    )
    expect not open_plan(farmer).is_visible(keep)
  })
}

test "a press that a new plan overtakes on the way goes by the new plan" {
  play(() => {
    Trio { farmer, ann, ids, .. } = confirmed_trio()
    tab = open_plan(farmer)
    tab.set_network(:late_request(5s))
    tab.click(keep)
    confirm_on(farmer, ids, [5, 2, 3])
    wait(45s)
    expect pins(farmer) == [5, 2, 3] and told(farmer) == [5, 2, 3] and pitch_of(ann) == 5
  })
}

test "the button is disabled, and says why, while a press would be refused" {
  play(() => {
    farmer = confirmed_trio().farmer
    farmer.send(ticking(2, :hook_up))
    dis_id = book(farmer, "Di", needs_hook_up)
    farmer.send(Server.plans.set_pin(dis_id, 2))
    tab = open_plan(farmer)
    expect tab.is_disabled(keep)
    expect beside_button(tab) == ["Di is pinned to the pitch confirmed for Bo"]

    for control in ["Pin Di", "Unpin"] { tab.click(control) }
    expect not tab.is_disabled(keep)
    tab.click("Promise Di an electric hook-up")
    expect tab.is_disabled(keep) and beside_button(tab) == ["That would break a promise"]
  })
}
