// The example in README.md, press by press.
import test_tabs { css, open_tab }
import server/scenarios
import ./helpers { on_the_map, sign_in_by_form }
import ./main { play }

test "a new farmer gets from an empty field to a confirmed plan" with scenarios, test_tabs {
  parties: List<(Text, List<Text>)> = [
    ("Evans", ["Bring a dog", "Need an electric hook-up"]),
    ("Jones", ["Bring an early start", "Mind a dog"]),
    ("Patel", ["Bring a campfire", "Mind an early start"]),
    ("Price", ["Mind a dog", "Mind a campfire"]),
  ]

  play(() => {
    tab = open_tab("/")
    sign_in_by_form(tab, "farmer", "a-password")
    tab.click("Field")
    for border in ["1–2", "2–3", "3–4", "4–5"] { tab.click(css(".border-box", text: border)) }
    for control in ["Derwen has an electric hook-up", "Weekends", "5–7 March 2027"] {
      tab.click(control)
    }

    for (name, _) in parties {
      tab.click("Add a booking")
      tab.type("Party's name", name)
      tab.click("Book them in")
    }

    for (name, boxes) in parties {
      tab.click("Answer for {name}")
      for box in boxes { tab.click(box) }
      tab.click("Save answers")
    }

    expect tab.is_visible("No clashes")
    expect on_the_map(tab) == ["Evans", "Patel", "Empty", "Jones", "Price"]
    tab.click("Confirm this plan")
    expect tab.is_visible("Confirmed. Campers can see their pitches.")
    expect tab.texts(css(".confirmed"))
      == ["Derwen", "Dôl", "Nant", "Perllan"].map(name => "Confirmed: {name}")
  })
}
