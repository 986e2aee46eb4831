// The server gives out a slip's code only once, so the page mustn't lose it. Nor may making one
// lose what has been entered in Edit a person.
import test_tabs { BrowserTab, css }
import server/scenarios { anonymous, wait }
import ./account { signed_in }
import ./areas
import ./main { play }
import ./mine { Mine, new_mine }
import ./people { added, person }
import ./waits

with scenarios, test_tabs

test "Escape doesn't throw away a crew's slips" {
  play(() => {
    admin = signed_in("admin")
    north = admin.send(Server.areas.add("North"))
    tab = admin.open_tab("/people")
    tab.click("Add a crew")
    tab.type("Works in", north)
    tab.type(css("textarea"), "1, Mutale\n2, Kabwe")
    tab.click("Add and make slips")
    tab.press("escape")
    expect tab.texts(css(".slip strong")) == ["Mutale", "Kabwe"]
  })
}

type Source = new_person | new_crew | new_slip
type Interruption = escape | back | reload

test "every slip that's made stays on the screen until Done is pressed" {
  play(() => {
    (source, interruption) = (Source.all[each(0..3)], Interruption.all[each(0..3)])
    is_on_its_way = each(false, true)
    admin = signed_in("admin")
    (north, _) = (admin.send(Server.areas.add("North")), added("mo"))
    tab = admin.open_tab("/")
    tab.click("People")
    last_button = match source {
      :new_person => {
        tab.click("Add a person")
        tab.type("Full name", "Mutale")
        tab.type("Mine number or username", "1")
        "Add and make a slip"
      }
      :new_crew => {
        tab.click("Add a crew")
        tab.type("Works in", north)
        tab.type(css("textarea"), "1, Mutale\n2, Kabwe")
        "Add and make slips"
      }
      :new_slip => {
        tab.click("Edit mo")
        tab.click("New slip")
        "Make a slip"
      }
    }

    if is_on_its_way { tab.set_network(:late_request(5s)) }
    tab.click(last_button)
    match interruption {
      :escape => tab.press("escape")
      :back => tab.back()
      :reload => tab.reload()
    }

    tab.set_network(:ok)
    wait(20s)
    if interruption is :reload {
      // A page can only have the browser ask, and a test's tab then leaves anyway.
      expect tab.browser_messages().has("Leave site?")
      return
    }

    codes = tab.texts(css(".slip code"))
    expect codes.size == (if source is :new_crew { 2 } else { 1 })
    for code in codes {
      anonymous().send(Server.account.use_slip(code, "a-password"))
    }

    tab.click("Done")
    expect tab.count(css("dialog")) == 0
  })
}

// ## With changes in the form

// Olive corrects a south miner's name, chooses the north, and presses New slip.
fn correct_and_move(mine: Mine) -> BrowserTab {
  details = people.Details { name: "Mutale Bnda", role: :miner, area_id: mine.south }
  code = signed_in("admin").send(Server.people.add("41001", details))
  anonymous().send(Server.account.use_slip(code, "a-password"))
  tab = mine.olive.open_tab("/people")
  tab.click("Edit Mutale Bnda")
  tab.type("Full name", "Mutale Banda")
  tab.type("Works in", mine.north)
  tab.click("New slip")
  tab
}

fn expect_nothing_saved(mine: Mine, tab: BrowserTab) {
  saved = person(mine.olive, "41001")
  expect (saved.details.name, saved.area) == ("Mutale Bnda", "South")
  expect signed_in("41001").send(Server.account.me()) succeeds
  expect tab.count(css(".slip")) == 0 and tab.value("Full name") == "Mutale Banda"
}

test "Make a slip first saves the form's changes, and its question says so" {
  play(() => {
    mine = new_mine()
    tab = correct_and_move(mine)
    expect tab.has_text(css("dialog.confirm"), "Your changes in this form will be saved first.")
    tab.click("Make a slip")
    expect tab.texts(css(".slip strong")) == ["Mutale Banda"]
    expect mine.olive.send(Server.waits.list()).map(it => "{it.name}: {it.changes.join(", ")}")
      == ["Mutale Banda: Moved from South to North by olive, New slip made by olive"]
    tab.click("Done")
    expect tab.count(css("dialog")) == 0
  })
}

test "declining a new slip saves nothing, and the form keeps its changes" {
  play(() => {
    mine = new_mine()
    tab = correct_and_move(mine)
    if each(false, true) {
      tab.press("escape")
    } else {
      tab.click(css("dialog.confirm button", text: "Cancel"))
    }

    expect_nothing_saved(mine, tab)
    expect tab.value("Works in") == mine.north
  })
}

test "if the area was retired meanwhile, the form says so, and no slip is made" {
  play(() => {
    mine = new_mine()
    tab = correct_and_move(mine)

    // The page may or may not have heard of that by the time that it saves.
    has_heard = each(false, true)
    if not has_heard {
      tab.set_network(:late_request(1s))
      tab.click("Make a slip")
    }

    mine.olive.send(Server.areas.set_retired(mine.north, true))
    wait(10s)
    if has_heard { tab.click("Make a slip") }
    expect tab.has_text(css("dialog"), "North has been retired.")
    expect_nothing_saved(mine, tab)
  })
}
