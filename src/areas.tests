import test_tabs { css }
import server/scenarios
import ./helpers/accounts { added, signed_in }
import ./main { play }
import ./people

with scenarios

test "work areas are listed in order, and each name is used once" with test_tabs {
  play(() => {
    tab = signed_in("admin").open_tab("/areas")
    for name in ["1040 Level North", "880 Level", "1040 level north "] {
      tab.type("New work area", name)
      tab.click("Add")
    }

    expect tab.is_visible("There's already a work area with that name.")
    expect tab.texts(css("td:first-child")) == ["880 Level", "1040 Level North"]

    tab.click("Rename 880 Level")
    tab.type("Name", "1040 LEVEL NORTH")
    tab.click("Save")
    expect tab.has_text(css("dialog"), "There's already a work area with that name.")
    tab.type("Name", "1100 Level")
    tab.click("Save")
    expect tab.texts(css("td:first-child")) == ["1040 Level North", "1100 Level"]
  })
}

test "an area is only retired once nobody works there, and then takes nobody" with test_tabs {
  play(() => {
    admin = signed_in("admin")
    north = admin.send(Server.areas.add("North"))
    (_, mo_id) = added("mo", area_id: north)
    tab = admin.open_tab("/areas")
    expect tab.texts(css("td:nth-child(2)")) == ["1"]
    tab.click("Retire North")
    expect tab.has_text(css("body"), "Miners still work in North.")

    admin.send(Server.people.set_disabled(mo_id, true))
    tab.click("Retire North")
    expect tab.is_visible("Retired")
    admin.send(Server.people.set_disabled(mo_id, false))
    expect admin.send(Server.people.move([mo_id], north)) fails e
      and e.message == "North has been retired."
  })
}
