import test_tabs { css }
import server/scenarios
import ./helpers/accounts { added, signed_in }
import ./helpers/mine { mine_after_february, mine_with_crews }
import ./main { play }
import ./people

with scenarios

test "work areas are listed in order, and each name is used once" with test_tabs {
  play(() => {
    tab = signed_in("admin").open_tab("/areas")
    for name in ["1040 Level North", "880 Level", "1040 level north "] {
      tab.type("New work area", name)
      tab.click("Add")
    }

    expect tab.is_visible("There's already a work area with that name.")
    expect tab.texts(css("td:first-child")) == ["880 Level", "1040 Level North"]

    tab.click("Rename 880 Level")
    tab.type("Name", "1040 LEVEL NORTH")
    tab.click("Save")
    expect tab.has_text(css("dialog"), "There's already a work area with that name.")
    tab.type("Name", "1100 Level")
    tab.click("Save")
    expect tab.texts(css("td:first-child")) == ["1040 Level North", "1100 Level"]
  })
}

test "an area is only retired once nobody works there, and then takes nobody" with test_tabs {
  play(() => {
    admin = signed_in("admin")
    north = admin.send(Server.areas.add("North"))
    (_, mo_id) = added("mo", area_id: north)
    tab = admin.open_tab("/areas")
    expect tab.texts(css("td:nth-child(2)")) == ["1"]
    tab.click("Retire North")
    expect tab.has_text(css("body"), "Miners still work in North.")

    admin.send(Server.people.set_disabled(mo_id, true))
    tab.click("Retire North")
    expect tab.is_visible("Retired")
    admin.send(Server.people.set_disabled(mo_id, false))
    expect admin.send(Server.people.move([mo_id], north)) fails e
      and e.message == "North has been retired."
  })
}

test "an area's new name shows in past results and on its fix, and adds nothing to the history"
    with test_tabs {
  play(() => {
    mine = mine_after_february()
    id = mine.raise_duct()
    _ = mine.grace.send(Server.areas.rename(mine.north, Edit.of("North", "North Face")))
    tab = mine.grace.open_tab("/surveys/{mine.february}")
    expect tab.texts(css(".place h2")) == ["North Face"]
    tab.visit("/fixes/{id}")
    expect tab.texts(css("h1")) == ["Fix in North Face"] and tab.count(css(".history li")) == 1
  })
}

test "Edit a person and Add a crew don't offer a retired area until it's reopened" with test_tabs {
  play(() => {
    mine = mine_with_crews()
    _ = mine.grace.send(Server.areas.add("East"))
    tab = mine.grace.open_tab("/areas")
    others: List<Text> = ["North", "Pump Chamber", "South"]
    for (press, offered) in [
      ("Retire East", copy others),
      ("Reopen East", [Text("East")] + others),
    ] {
      tab.click("Work areas")
      tab.click(press)
      tab.click("People")
      for button in ["Edit North-0", "Add a crew"] {
        tab.click(button)
        expect tab.texts(css("dialog option"))[1..] == offered
        tab.click("Cancel")
      }
    }
  })
}
