// What an engineer has typed and not yet saved.
import test_tabs { css }
import server/scenarios
import ./account { signed_in }
import ./main { play }
import ./mine { new_mine }
import ./results { closed_survey }

with scenarios, test_tabs

test "a note that's being written survives a look at the other results" {
  play(() => {
    id = closed_survey(new_mine())
    tab = signed_in("eve").open_tab("/surveys/{id}")
    tab.click("Record a visit to North")
    tab.type(css("textarea"), "The cooler was off.")
    tab.click("By question")
    tab.click("Places to visit")
    tab.click("Record a visit to North")
    expect tab.value(css("textarea")) == "The cooler was off."
  })
}
