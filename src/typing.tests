// What someone has entered survives a slip, whichever form it's in, and how much they may enter.
import test_tabs { BrowserTab, css }
import server/scenarios
import ../share/answers { Answers }
import ./bookings
import ./helpers { answer, joined, march_5, open_plan, sign_in_by_form, signed_in }
import ./main { play }
import ./questionnaire
import ./stays
import ./weekends

with scenarios, test_tabs

type Slip = link | back | reload | escape | click_outside

fn make_slip(tab: BrowserTab, slip: Slip) {
  match slip {
    :link => for link in ["Five Pitches", "5–7 March 2027"] { tab.click(link) }
    :back => {
      tab.back()
      tab.forward()
    }
    :reload => tab.reload()
    :escape => tab.press("escape")
    :click_outside => {
      tab.point_at(css("dialog"), -20.0, 20.0)
      tab.pointer_down()
      tab.pointer_up()
    }
  }
}

fn open_dialog(tab: BrowserTab, button: Str) {
  if not tab.is_visible(css("dialog")) { tab.click(button) }
}

test "a questionnaire's ticks can still be saved after any way of leaving it" {
  set_time_limit(5m)
  is_by_farm = each(false, true)
  slip: Slip = if is_by_farm {
    each(:back, :reload, :escape, :click_outside)
  } else {
    each(:link, :back, :reload)
  }

  play(() => {
    client = if is_by_farm { signed_in("farmer") } else { joined("ann") }
    id = if is_by_farm {
      client.send(Server.bookings.add(march_5, "Ann", none)).id
    } else {
      client.send(Server.stays.ask(march_5, "Ann"))
    }

    tab = client.open_tab("/")
    tab.click("5–7 March 2027")
    if is_by_farm { open_dialog(tab, "Answer for Ann") }
    tab.click("Bring a dog")
    make_slip(tab, slip)
    if is_by_farm { open_dialog(tab, "Answer for Ann") }
    tab.click("Save answers")
    expect client.send(Server.questionnaire.saved(id))?.brings == [:dog]
  })
}

test "ticks that were kept are marked as unsaved, don't replace newer ones, and go at a sign-out" {
  play(() => {
    ann = joined("ann")
    id = ann.send(Server.stays.ask(march_5, "Ann"))
    tab = ann.open_tab("/stays/{id}")
    for control in ["Bring a dog", "All your stays"] { tab.click(control) }
    answer(ann, id, Answers { brings: [:music] })
    for control in ["5–7 March 2027", "Save answers"] { tab.click(control) }
    expect tab.is_checked("Bring a dog") and tab.screen().contains("it hasn't been saved")
    expect ann.send(Server.questionnaire.saved(id))?.brings == [:music]

    tab.click("Sign out")
    sign_in_by_form(tab, "ann", "a-password")
    tab.click("5–7 March 2027")
    expect not tab.is_checked("Bring a dog")
  })
}

test "a click beside a dialog loses nothing that was typed in it" {
  (address, button, label) = each(
    ("/weekends", "Add a booking", "Party's name"),
    ("/weekends/2027-03-05", "Answer for Ann", "Anything else the farm should know?"),
    ("/field", "Edit Bryn", "How to find it"),
  )
  play(() => {
    farmer = signed_in("farmer")
    _ = farmer.send(Server.bookings.add(march_5, "Ann", none))
    tab = farmer.open_tab(address)
    open_dialog(tab, button)
    tab.type(label, "Half typed")
    make_slip(tab, :click_outside)
    open_dialog(tab, button)
    expect tab.value(label) == "Half typed"
  })
}

// ## The longest texts

// Each "ŵ" takes two bytes, so a limit that counted bytes would refuse these.
fn save_longest(tab: BrowserTab, label: Str, limit: Size, button: Str, refusal: Str) {
  tab.type(label, "ŵ".repeat(limit + 1))
  tab.click(button)
  expect tab.is_visible(refusal)
  tab.type(label, "ŵ".repeat(limit))
  tab.click(button)
}

test "a name, a note and directions are saved up to their limits, and refused with one more" {
  play(() => {
    farmer = signed_in("farmer")
    tab = open_plan(farmer)
    tab.click("Add a booking")
    save_longest(tab, "Party's name", 40, "Book them in", "Enter a name of up to 40 characters.")
    tab.click("Answer for {"ŵ".repeat(40)}")
    note_label = "Anything else the farm should know?"
    save_longest(tab, note_label, 300, "Save answers", "Keep the note to 300 characters.")
    tab.visit("/field")
    tab.click("Edit Bryn")
    save_longest(tab, "How to find it", 200, "Save", "Keep the directions to 200 characters.")

    weekend = farmer.send(Server.weekends.one(march_5))
    expect weekend.parties.map(party => party.name) == ["ŵ".repeat(40)]
    expect weekend.parties[0].answers?.note == "ŵ".repeat(300)
    expect weekend.ground.signs[2].directions == "ŵ".repeat(200)
  })
}
