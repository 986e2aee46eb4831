// No stray key or click loses what has been entered in a dialog.
import test_tabs { BrowserTab, css }
import server/scenarios
import ./main { play }
import ./trial { new_trial }

with scenarios, test_tabs

fn click_beside(tab: BrowserTab) {
  tab.point_at(css("dialog"), -40.0, 40.0)
  tab.pointer_down()
  tab.pointer_up()
}

// A browser closes a dialog by itself at a second Escape, whatever the page said to the first.
fn stray(tab: BrowserTab) {
  tab.press("escape")
  tab.press("escape")
  click_beside(tab)
}

test "a note in Mark done outlasts Escape and a click beside it, and is then saved" {
  play(() => {
    trial = new_trial()
    id = trial.raise_duct()
    tab = trial.joseph.open_tab("/fixes")
    tab.click("Mark done: Extend the duct")
    tab.type("What was done?", "Added 20 m of duct")
    stray(tab)
    expect tab.value("What was done?") == "Added 20 m of duct"
    tab.click("It's done")
    expect trial.history(id).last() == "Joseph did it: Added 20 m of duct"
  })
}
