import test_tabs { css }
import server/scenarios { TestClient }
import ./account { joined, signed_in }
import ./main { play }
import ./people { invited }

with scenarios

// Signs the farmer in, and lays the pitches out in a row from 1 to 5.
pub fn farmer_with_row() -> TestClient {
  farmer = signed_in("farmer")
  for border in all_borders.filter(it => it.high == it.low + 1) {
    farmer.send(Server.field.set_adjoining(border, true))
  }

  farmer
}

test "the farmer records which pitches adjoin" with test_tabs {
  play(() => {
    tab = farmer_with_row().open_tab("/field")
    tab.click("Nant adjoins Perllan")
    tab.click("Derwen adjoins Nant")
    tab.reload()
    expect tab.is_checked("Nant adjoins Perllan") and not tab.is_checked("Derwen adjoins Nant")
    expect tab.count(css("line.border")) == 4
    expect tab.texts(css(".neighbors")) == [
      "Stands alone",
      "Beside Bryn and Perllan",
      "Beside Nant and Dôl",
      "Beside Bryn and Perllan",
      "Beside Nant and Dôl",
    ]
  })
}

test "the farmer renames a pitch, but not to a blank" with test_tabs {
  play(() => {
    tab = signed_in("farmer").open_tab("/field")
    tab.click("Edit Bryn")
    tab.type("Name", " ")
    tab.click("Save")
    expect tab.is_visible("Enter a name of up to 20 characters.")
    tab.type("Name", "Top Corner")
    tab.type("How to find it", "Past the gate.")
    tab.click("Save")
    expect tab.texts(css(".list strong")) == ["Derwen", "Nant", "Top Corner", "Dôl", "Perllan"]
    expect tab.is_visible("Past the gate.")
  })
}

test "neither a helper nor a camper can change the field" with test_tabs {
  play(() => {
    (helper, _) = invited("huw", :helper)
    tab = helper.open_tab("/field")
    expect not tab.is_visible("Edit Bryn") and not tab.is_visible("Derwen adjoins Nant")

    renaming = Server.field.set_sign(3, Edit.of(Sign { name: "Bryn" }, Sign { name: "Mine" }))
    for client in [helper, joined("ann")] {
      expect client.send(renaming) fails e and e.kind is :forbidden
      expect client.send(Server.field.set_adjoining(all_borders[0], true)) fails e
        and e.kind is :forbidden
    }
  })
}
