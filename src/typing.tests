// What an engineer has typed and not yet saved.
import test_tabs { BrowserTab, css }
import server/scenarios { wait }
import ./helpers/accounts { sign_in_by_form }
import ./helpers/mine { new_mine }
import ./helpers/steps { results_for, sheet_for }
import ./main { play }

with scenarios, test_tabs

test "a note that's being written survives a look at the other results" {
  play(() => {
    mine = new_mine()
    id = mine.closed()
    tab = mine.joseph.open_tab("/surveys/{id}")
    tab.click("Record a visit to North")
    tab.type(css("textarea"), "The cooler was off.")
    tab.click("By question")
    tab.click("Places to visit")
    tab.click("Record a visit to North")
    expect tab.value(css("textarea")) == "The cooler was off."
  })
}

// `link_and_back` goes to the list of surveys, and then opens this one again.
type Detour = other_tab | link_and_back | browser_back | reload

fn make_detour(tab: BrowserTab, detour: Detour, other_tab: Str) {
  tab.click(other_tab)
  match detour {
    :other_tab => {}
    :link_and_back | :browser_back => {
      tab.click("Surveys")
      if detour is :browser_back { tab.back() } else { tab.click("Open March") }
    }
    :reload => tab.reload()
  }
}

test "after any detour, a note is still there to save, for its own place and only once" {
  play(() => {
    mine = new_mine()
    id = mine.closed()
    tab = mine.joseph.open_tab("/surveys/{id}")
    tab.click("Record a visit to North")
    tab.type(css("textarea"), "The cooler was off.")
    make_detour(tab, Detour.all[each(0..4)], "By question")

    tab.click("Places to visit")
    tab.click("Record a visit to South")
    expect tab.value(css("textarea")) == ""
    tab.click("Cancel")
    tab.click("Record a visit to North")
    tab.click("Save note")
    expect results_for(mine.joseph, id).places
        .map(it => it.visit.notes.map(note => copy note.text).join("|"))
      == ["", "The cooler was off."]
    tab.click("Record a visit to North")
    expect tab.value(css("textarea")) == ""
  })
}

test "after any detour, an area's figures are still there to save" {
  play(() => {
    mine = new_mine()
    id = mine.predicting()
    tab = mine.joseph.open_tab("/surveys/{id}")
    tab.type("North: Is it too hot?", "10")
    tab.type("Slider for North: Is it dusty?", "35")
    make_detour(tab, Detour.all[each(0..4)], "South")

    tab.click("North")
    tab.type("North: Is the fan off?", "0")
    tab.click("Save North")
    expect sheet_for(mine.joseph, id, mine.north).guesses.map(it => it.percent else -1)
      == [10, 35, 0]
    expect tab.value("South: Is it too hot?") == ""
  })
}

test "signing out takes an engineer's unsaved figures off the device" {
  play(() => {
    mine = new_mine()
    id = mine.predicting()
    tab = mine.joseph.open_tab("/surveys/{id}")
    tab.type("North: Is it too hot?", "10")
    wait(10s)
    tab.set_allowed(:dialogs, true)
    tab.click("Sign out")
    sign_in_by_form(tab, "Joseph", "a-password")
    tab.click("Open March")
    expect tab.value("North: Is it too hot?") == ""
  })
}
