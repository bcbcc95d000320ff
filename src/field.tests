import test_tabs { css }
import server/scenarios { checkpoint }
import ../share/answers { Answers }
import ./bookings
import ./helpers {
  book_camper, confirm_on, farmer_with_features, farmer_with_row, invited, joined, mail_to, march_5,
  march_5_is_over, open_plan, set_sign, signed_in, ticking, unticking, wait_until,
}
import ./main { play }

with scenarios

test "the farmer ticks what each pitch has, and both of the farm's maps show it" with test_tabs {
  play(() => {
    farmer = farmer_with_features()
    _ = farmer.send(Server.bookings.add(march_5, "Ann", none))
    tab = farmer.open_tab("/field")
    tab.click("Bryn has room for a van")
    tab.click("Derwen has an electric hook-up")
    tab.reload()
    expect tab.is_checked("Bryn has room for a van")
    expect not tab.is_checked("Derwen has an electric hook-up")

    tab.visit(each("/field", "/weekends/2027-03-05"))
    shown = [
      "Electric hook-up on Nant",
      "Level ground on Nant",
      "Room for a van on Bryn",
      "Level ground on Perllan",
      "Room for a van on Perllan",
    ]

    expect tab.count(css(".features span")) == shown.size
    for label in shown { expect tab.is_visible(css(".map [aria-label='{label}']")) }
    expect tab.texts(css(".map-key span")) == ["Electric hook-up", "Level ground", "Room for a van"]
  })
}

test "the farmer records which pitches adjoin" with test_tabs {
  play(() => {
    tab = farmer_with_row().open_tab("/field")
    tab.click("Nant adjoins Perllan")
    tab.click("Derwen adjoins Nant")
    tab.reload()
    expect tab.is_checked("Nant adjoins Perllan") and not tab.is_checked("Derwen adjoins Nant")
    expect tab.count(css("line.border")) == 4
    expect tab.texts(css(".neighbors")) == [
      "Stands alone",
      "Beside Bryn and Perllan",
      "Beside Nant and Dôl",
      "Beside Bryn and Perllan",
      "Beside Nant and Dôl",
    ]
  })
}

test "the farmer renames a pitch, but not to a blank" with test_tabs {
  play(() => {
    tab = signed_in("farmer").open_tab("/field")
    tab.click("Edit Bryn")
    tab.type("Name", " ")
    tab.click("Save")
    expect tab.is_visible("Enter a name of up to 20 characters.")
    tab.type("Name", "Top Corner")
    tab.type("How to find it", "Past the gate.")
    tab.click("Save")
    expect tab.texts(css(".list strong")) == ["Derwen", "Nant", "Top Corner", "Dôl", "Perllan"]
    expect tab.is_visible("Past the gate.")
  })
}

test "neither a helper nor a camper can change the field" with test_tabs {
  play(() => {
    (helper, _) = invited("huw", :helper)
    tab = helper.open_tab("/field")
    expect not tab.is_visible("Edit Bryn") and not tab.is_visible("Derwen adjoins Nant")
    expect not tab.is_visible("Dôl has an electric hook-up")

    renaming = Server.field.set_sign(3, Edit.of(Sign { name: "Bryn" }, Sign { name: "Mine" }))
    for client in [helper, joined("ann")] {
      expect client.send(renaming) fails e and e.kind is :forbidden
      expect client.send(ticking(4, :hook_up)) fails e and e.kind is :forbidden
      expect client.send(unticking(4, :hook_up)) fails e and e.kind is :forbidden
      expect client.send(Server.field.set_adjoining(all_borders[0], true)) fails e
        and e.kind is :forbidden
    }
  })
}

test "renaming a pitch renames it in a past weekend too, and mails nobody" with test_tabs {
  play(() => {
    farmer = signed_in("farmer")
    (ann, id) = book_camper(farmer, "Ann", Answers {})
    confirm_on(farmer, [id], [1])
    wait_until(march_5_is_over)
    since = checkpoint()
    set_sign(farmer, 1, Sign { name: "Oak" })
    expect mail_to("ann", since).is_empty()
    expect open_plan(farmer).texts(css(".confirmed")) == ["Confirmed: Oak"]
    expect farmer.open_tab("/guest-book").texts(css("tbody tr > *"))
      == ["Ann", "5–7 March 2027", "ann@example.com", "Booked", "Oak"]
    expect ann.open_tab("/").is_visible("Ann · Pitch 1, Oak")
  })
}
