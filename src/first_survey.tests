// Follows "Running a first survey" in README.md, step by step, in one browser.
import test_tabs { BrowserTab, css, open_tab }
import server/scenarios
import ./helpers/accounts { sign_in_by_form }
import ./main { play }

const water = "Does cool drinking water run out before your shift ends?"
const air = "Does the air feel still where you work?"

// Presses the button that makes some slips, and returns their codes.
fn copy_codes(tab: BrowserTab, button: Str) -> List<Text> {
  tab.click(button)
  codes = tab.texts(css(".slip code"))
  tab.click("Done")
  codes
}

fn open_survey_as(tab: BrowserTab, username: Str, code: Str? = none) {
  tab.click("Sign out")
  if code is some(on_slip) {
    tab.click("I have a sign-in slip")
    tab.type("Code on your slip", on_slip)
    tab.type("New password", "a-password")
    tab.click("Set password")
    tab.click("Sign in with it")
  }

  sign_in_by_form(tab, username, "a-password")
  tab.click("Open First survey")
}

test "the README's first survey gives the figures that it says" with scenarios, test_tabs {
  set_time_limit(2m)
  play(() => {
    tab = open_tab("/")
    sign_in_by_form(tab, "admin", "a-password")
    tab.click("Work areas")
    for area in ["North", "South"] {
      tab.type("New work area", area)
      tab.click("Add")
    }

    tab.click("People")
    tab.click("Add a person")
    tab.type("Mine number or username", "joseph")
    tab.type("Full name", "Joseph")
    tab.type("Role", "Ventilation engineer")
    josephs_code = copy_codes(tab, "Add and make a slip")[0]
    var codes = List<Text>()
    for (area, crew) in [
      ("North", "41001, Mutale\n41002, Kabwe\n41003, Lombe"),
      ("South", "41004, Chanda"),
    ] {
      tab.click("Add a crew")
      tab.type("Works in", area)
      tab.type("Miners", crew)
      codes += copy_codes(tab, "Add and make slips")
    }

    tab.click("Surveys")
    tab.click("New survey")
    tab.type("Title", "First survey")
    tab.type("Fewest replies from an area", "3")
    tab.click("Write the questions")
    for question in [water, air] { tab.click("Add {question}") }
    tab.click("Ask the engineers")
    tab.click("Ask them")

    open_survey_as(tab, "joseph", code: josephs_code)
    for area in ["North", "South"] {
      tab.type("{area}: {water}", "50")
      tab.type("{area}: {air}", "20")
      tab.click("Save {area}")
    }

    open_survey_as(tab, "admin")
    tab.click("Ask the crews")
    tab.click("Lock predictions and ask")

    for i, (to_water, to_air) in [("Yes", "Yes"), ("No", "Yes"), ("No", "No"), ("Yes", "Yes")] {
      open_survey_as(tab, "{41_001 + i}", code: codes[i])
      tab.click("{to_water}: {water}")
      tab.click("{to_air}: {air}")
      tab.click("Send my answers")
    }

    open_survey_as(tab, "admin")
    tab.click("Close and show results")
    tab.click("Close it")
    expect tab.texts(css(".place h2")) == ["North"] and tab.texts(css(".finding p")) == [air]
    expect tab.texts(css(".stats dd"))
      == ["1", "+46.7", "points, in North", "3", "1 of 2", "1 had fewer than 3 replies"]

    tab.click("By question")
    expect tab.texts(css("article h2")) == [air, water]
    expect tab.texts(css(".figures small"))
      == ["Predicted 20% · Crew 66.7% (2 of 3)", "Predicted 50% · Crew 33.3% (1 of 3)"]
    expect tab.texts(css(".surprise")) == ["+46.7", "−16.7"]

    open_survey_as(tab, "joseph")
    tab.click("I'll go to North")
    expect tab.is_visible("Joseph is going")
  })
}
