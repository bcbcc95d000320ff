// Pinning one party to a pitch.
import calls { Seen }
import test_tabs { BrowserTab, css }
import server/scenarios
import ./bookings
import ./helpers {
  FullField, at_once, full_field, march_5_is_over, on_the_map, open_plan, signed_in, wait_until,
}
import ./main { play }
import ./plans

with scenarios

fn pick(tab: BrowserTab, name: Str, choice: Str) {
  tab.click("Pin {name}")
  tab.click(css("[role=menu] span", text: choice))
}

test "the others are arranged around each pin, and the farmer is told its cost" with test_tabs {
  play(() => {
    tab = open_plan(full_field().farmer)
    pick(tab, "Ann", "Pin to Bryn")
    expect on_the_map(tab) == ["Bo", "Cy", "Ann", "Ed", "Di"] and tab.is_visible("1 clash")
    expect tab.is_focused("Pin Ann")
    expect tab.is_visible("None of the 24 arrangements that keep your pins does better.")
    expect tab.is_visible("With nobody pinned, there would be no clashes.")

    pick(tab, "Bo", "Pin to Nant")
    expect on_the_map(tab) == ["Cy", "Bo", "Ann", "Ed", "Di"] and tab.is_visible("3 clashes")
    expect tab.texts(css(".pin")) == ["Pin", "Pinned", "Pinned", "Pin", "Pin"]
    expect tab.attribute(css(".marker"), "aria-label") == "3 clashes between Nant and Bryn"
    expect tab.texts(css(".clashes li")) == [
      "Bo would mind a dog from Ann",
      "Bo would mind a campfire from Ann",
      "Ann would mind an early start from Bo",
    ]

    for button in ["Pin Ann", "Unpin", "Pin Bo", "Unpin"] { tab.click(button) }
    expect on_the_map(tab) == ["Ann", "Ed", "Di", "Cy", "Bo"]
  })
}

test "the menu says how many clashes each pin would lead to" with test_tabs {
  play(() => {
    tab = open_plan(full_field().farmer)
    pick(tab, "Bo", "Keep on Perllan")
    tab.click("Pin Ann")
    expect tab.texts(css(".outcome")) == ["No clashes", "1 clash", "1 clash", "3 clashes", "Taken"]
  })
}

test "of five parties that are pinned to one pitch at once, only one gets it" {
  play(() => {
    FullField { farmer, ids, .. } = full_field()
    replies = at_once(ids.map(id => farmer.new_call(Server.plans.set_pin(id, 3))))
    expect replies.count(reply => reply.status() == 200) == 1
    expect replies.count(reply => reply.contains("Unpin them first.")) == 4
  })
}

test "a canceled party loses its pin, and can't be given another" {
  play(() => {
    FullField { farmer, ids, .. } = full_field()
    farmer.send(Server.plans.set_pin(ids[1], 3))
    farmer.send(Server.bookings.cancel(ids[1], Seen.of(:booked)))
    expect farmer.post_call(Server.plans.set_pin(ids[1], 3)).contains("Bo isn't booked")
    farmer.send(Server.plans.set_pin(ids[2], 3))
  })
}

test "a camper can't pin, and nor can the farmer once the weekend is over" {
  play(() => {
    FullField { ann, ids, .. } = full_field()
    expect ann.send(Server.plans.set_pin(ids[0], 3)) fails e and e.kind is :forbidden
    wait_until(march_5_is_over)
    expect signed_in("farmer").post_call(Server.plans.set_pin(ids[0], 3)).contains("is over")
  })
}
