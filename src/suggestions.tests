import test_tabs { css }
import server/scenarios { becomes_true }
import ./helpers {
  FullField, anns_answers, answer, book, farmer_with_features, farmer_with_row, full_field, joined,
  march_5, on_the_map, open_plan, signed_in,
}
import ./main { play }
import ./stays

with scenarios

test "the map shows the one peaceful row" with test_tabs {
  play(() => {
    tab = open_plan(full_field().farmer)
    expect on_the_map(tab) == ["Ann", "Ed", "Di", "Cy", "Bo"]
    expect tab.is_visible("No clashes") and tab.count(css(".marker")) == 0
    expect tab.is_visible("None of the 120 possible arrangements does better.")
  })
}

test "a clash that can't be avoided is named and marked, as soon as it arises" with test_tabs {
  play(() => {
    FullField { farmer, ann, ids } = full_field()
    tab = open_plan(farmer)
    answer(ann, ids[0], Answers { ..anns_answers, minds: [:children] })
    expect becomes_true(15s, () => tab.is_visible("1 clash"))
    expect on_the_map(tab) == ["Ann", "Ed", "Di", "Cy", "Bo"]
    expect tab.texts(css(".clashes li")) == ["Ann would mind young children from Ed"]
    expect tab.attribute(css(".marker"), "aria-label") == "1 clash between Derwen and Nant"
    ends = ["x1", "y1", "x2", "y2"].map(name => tab.attribute(css(".troubled"), name) else "")
    expect ends == ["28%", "81%", "15%", "42%"]  // from the lower left to the far left
    expect not tab.screen().contains("With nobody pinned")
  })
}

test "as many needs are met as can be, and the rest are listed by party" with test_tabs {
  play(() => {
    farmer = farmer_with_features()
    _ = book(farmer, "Bo", Answers { needs: [:van_room] })
    _ = book(farmer, "Cy", Answers { needs: [:van_room, :hook_up, :level_ground, :hook_up] })
    tab = open_plan(farmer)
    expect on_the_map(tab) == ["Empty", "Cy", "Empty", "Empty", "Bo"]
    expect tab.texts(css(".unmet li")) == ["Cy would lack room for a van"]
    expect tab.texts(css(".need"))
      == ["Room for a van", "Electric hook-up", "Level ground", "Room for a van"]
  })
}

test "a party that has only asked gets no pitch" with test_tabs {
  play(() => {
    farmer = farmer_with_row()
    _ = joined("ann").send(Server.stays.ask(march_5, "Ann"))
    _ = (book(farmer, "Bo", Answers {}), book(farmer, "Cy", Answers {}))
    tab = open_plan(farmer)
    expect on_the_map(tab) == ["Bo", "Empty", "Cy", "Empty", "Empty"]
    expect tab.is_visible("None of the 20 possible arrangements does better.")
    expect not tab.is_visible("Set up the field")
  })
}

test "the farmer is told if no pitches adjoin yet" with test_tabs {
  play(() => {
    expect open_plan(signed_in("farmer")).is_visible("Set up the field")
  })
}
