// The server gives out a slip's code only once, so the page mustn't lose it.
import test_tabs { css }
import server/scenarios
import ./account { signed_in }
import ./areas
import ./main { play }

with scenarios, test_tabs

test "Escape doesn't throw away a crew's slips" {
  play(() => {
    admin = signed_in("admin")
    north = admin.send(Server.areas.add("North"))
    tab = admin.open_tab("/people")
    tab.click("Add a crew")
    tab.type("Works in", north)
    tab.type(css("textarea"), "1, Mutale\n2, Kabwe")
    tab.click("Add and make slips")
    tab.press("escape")
    expect tab.texts(css(".slip strong")) == ["Mutale", "Kabwe"]
  })
}
