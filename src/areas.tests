import test_tabs { css }
import server/scenarios
import ./account { signed_in }
import ./main { play }

test "work areas are listed in order, and each name is used once" with scenarios, test_tabs {
  play(() => {
    tab = signed_in("admin").open_tab("/areas")
    for name in ["1040 Level North", "880 Level Haulage", "1040 level north "] {
      tab.type("New work area", name)
      tab.click("Add")
    }

    expect tab.is_visible("There's already a work area with that name.")
    expect tab.texts(css(".list li")) == ["880 Level Haulage", "1040 Level North"]
  })
}
