// The server gives out a slip's code only once, so the page mustn't lose it. Nor may making one
// lose what has been entered in Edit a person.
import calls { Edit }
import test_tabs { BrowserTab, css, in_row }
import server/scenarios { wait }
import ./account
import ./areas
import ./helpers/accounts { added, added_by, person, signed_in, use_slip }
import ./helpers/mine { Mine, new_mine }
import ./main { play }
import ./people { Details }
import ./roles { Role }
import ./waits

with scenarios, test_tabs

test "Escape doesn't throw away a crew's slips" {
  play(() => {
    admin = signed_in("admin")
    north = admin.send(Server.areas.add("North"))
    tab = admin.open_tab("/people")
    tab.click("Add a crew")
    tab.type("Works in", north)
    tab.type(css("textarea"), "1, Mutale\n2, Kabwe")
    tab.click("Add and make slips")
    tab.press("escape")
    expect tab.texts(css(".slip strong")) == ["Mutale", "Kabwe"]
  })
}

type Source = new_person | new_crew | new_slip
type Interruption = escape | back | reload

test "every slip that's made stays on the screen until Done is pressed" {
  play(() => {
    (source, interruption) = (Source.all[each(0..3)], Interruption.all[each(0..3)])
    is_on_its_way = each(false, true)
    admin = signed_in("admin")
    (north, _) = (admin.send(Server.areas.add("North")), added("mo"))
    tab = admin.open_tab("/")
    tab.click("People")
    last_button = match source {
      :new_person => {
        tab.click("Add a person")
        tab.type("Full name", "Mutale")
        tab.type("Mine number or username", "1")
        "Add and make a slip"
      }
      :new_crew => {
        tab.click("Add a crew")
        tab.type("Works in", north)
        tab.type(css("textarea"), "1, Mutale\n2, Kabwe")
        "Add and make slips"
      }
      :new_slip => {
        tab.click("Edit mo")
        tab.click("New slip")
        "Make a slip"
      }
    }

    if is_on_its_way { tab.set_network(:late_request(5s)) }
    tab.click(last_button)
    match interruption {
      :escape => tab.press("escape")
      :back => tab.back()
      :reload => tab.reload()
    }

    tab.set_network(:ok)
    wait(20s)
    if interruption is :reload {
      // A page can only have the browser ask, and a test's tab then leaves anyway.
      expect tab.browser_messages().has("Leave site?")
      return
    }

    codes = tab.texts(css(".slip code"))
    expect codes.size == (if source is :new_crew { 2 } else { 1 })
    for code in codes { use_slip(code) }

    tab.click("Done")
    expect tab.count(css("dialog")) == 0
  })
}

// ## With changes in the form

// Grace corrects a south miner's name, chooses the north, and presses New slip.
fn correct_and_move(mine: Mine) -> BrowserTab {
  details = Details { name: "Mutale Bnda", role: :miner, area_id: mine.south }
  _ = added_by(signed_in("admin"), "41001", details)
  tab = mine.grace.open_tab("/people")
  tab.click("Edit Mutale Bnda")
  tab.type("Full name", "Mutale Banda")
  tab.type("Works in", mine.north)
  tab.click("New slip")
  tab
}

fn expect_nothing_saved(mine: Mine, tab: BrowserTab) {
  saved = person(mine.grace, "41001")
  expect (saved.details.name, saved.area) == ("Mutale Bnda", "South")
  expect signed_in("41001").send(Server.account.me()) succeeds
  expect tab.count(css(".slip")) == 0 and tab.value("Full name") == "Mutale Banda"
}

test "Make a slip first saves the form's changes, and its question says so" {
  play(() => {
    mine = new_mine()
    tab = correct_and_move(mine)
    expect tab.has_text(css("dialog.confirm"), "Your changes in this form will be saved first.")
    tab.click("Make a slip")
    expect tab.texts(css(".slip strong")) == ["Mutale Banda"]
    expect mine.grace.send(Server.waits.list()).map(it => "{it.name}: {it.changes.join(", ")}")
      == ["Mutale Banda: Moved from South to North by Grace, New slip made by Grace"]
    tab.click("Done")
    expect tab.count(css("dialog")) == 0
  })
}

test "declining a new slip saves nothing, and the form keeps its changes" {
  play(() => {
    mine = new_mine()
    tab = correct_and_move(mine)
    if each(false, true) {
      tab.press("escape")
    } else {
      tab.click(css("dialog.confirm button", text: "Cancel"))
    }

    expect_nothing_saved(mine, tab)
    expect tab.value("Works in") == mine.north
  })
}

test "if the area was retired meanwhile, the form says so, and no slip is made" {
  play(() => {
    mine = new_mine()
    tab = correct_and_move(mine)

    // The page may or may not have heard of that by the time that it saves.
    has_heard = each(false, true)
    if not has_heard {
      tab.set_network(:late_request(1s))
      tab.click("Make a slip")
    }

    mine.grace.send(Server.areas.set_retired(mine.north, true))
    wait(10s)
    if has_heard { tab.click("Make a slip") }
    expect tab.has_text(css("dialog"), "North has been retired.")
    expect_nothing_saved(mine, tab)
  })
}

type NameEntry = untouched | corrected | cleared
type AreaEntry = untouched | north | no_area

// What an admin does to the account while its form is open.
type Meanwhile = nothing | renames | moves | retires_north

data Errand { name: NameEntry, role: Role?, area: AreaEntry, meanwhile: Meanwhile, is_used: Bool }

// Adds a south miner, and opens their form with the errand's changes in it.
fn begin(errand: Errand, mine: Mine, username: Str) -> BrowserTab {
  admin = signed_in("admin")
  code = admin.send(Server.people.add(username, Details {
    name: "Bnda",
    role: :miner,
    area_id: mine.south,
  }))

  if errand.is_used { use_slip(code) }

  tab = admin.open_tab("/people")
  tab.click(in_row(username, "Edit Bnda"))
  if errand.name is not :untouched {
    tab.type("Full name", if errand.name is :corrected { "Banda" } else { "" })
  }

  if errand.area is not :untouched {
    tab.type("Works in", if errand.area is :north { mine.north } else { "" })
  }

  if errand.role is some(role) {
    tab.type(css("dialog label:nth-of-type(1) select"), role.name)
  }

  tab
}

// The admin has made the form's only change. Save stops once to say so, but a slip has nothing left
// to save.
fn is_overtaken(errand: Errand) -> Bool {
  errand.name is :untouched
    and errand.role is none | some(:miner)
    and errand.area is :north
    and errand.meanwhile is :moves
}

test "whatever is in the form, Make a slip saves just what Save would, or makes no slip" (
  errand: Errand,
) {
  set_time_limit(3m)
  play(() => {
    (mine, admin, usernames) = (new_mine(), signed_in("admin"), ["by-save", "by-slip"])
    [saving, slipping] = usernames.map(it => begin(errand, mine, it)) else never
    for it in usernames.map(name => person(admin, name)) {
      match errand.meanwhile {
        :nothing => {}
        :renames => _ = admin.send(Server.people.update(it.id, Edit.of(it.details, Details {
          ..it.details,
          name: "Phiri",
        })))
        :moves => admin.send(Server.people.move([it.id], mine.north))
        :retires_north => admin.send(Server.areas.set_retired(mine.north, true))
      }
    }

    wait(10s)
    typed = slipping.value("Full name")
    saving.click("Save")
    slipping.click("New slip")
    if slipping.is_visible("Make a slip") { slipping.click("Make a slip") }

    [saved, slipped] = usernames.map(name => person(admin, name)) else never
    expect slipped.details == saved.details
    if saving.count(css("dialog")) == 0 or is_overtaken(errand) {
      expect slipping.texts(css(".slip strong")) == [Text(saved.details.name)]
    } else {
      reasons = css("dialog .field-error, dialog .form-error")
      expect slipping.texts(reasons) == saving.texts(reasons) and slipping.count(reasons) > 0
      expect slipping.value("Full name") == typed
      expect slipping.count(css(".slip")) == 0 and slipped.status == saved.status
    }
  })
}

test "nothing can be typed, only to be lost, while a new slip is on its way" {
  play(() => {
    mine = new_mine()
    tab = correct_and_move(mine)
    tab.set_network(:late_reply(1s), only: each("people/update", "people/new_slip"))
    tab.click("Make a slip")
    tab.press_in("Full name", "x")
    expect tab.value("Full name") == "Mutale Banda"
    wait(10s)
    expect tab.texts(css(".slip strong")) == ["Mutale Banda"]
  })
}

test "a move that someone else has just made too leaves nothing to save, and the slip is made" {
  play(() => {
    mine = new_mine()
    tab = begin(
      Errand { name: :untouched, role: none, area: :north, meanwhile: :moves, is_used: true },
      mine,
      "mo",
    )
    mine.grace.send(Server.people.move([person(mine.grace, "mo").id], mine.north))
    wait(10s)
    tab.click("New slip")
    expect not tab.has_text(css("dialog.confirm"), "changes")
    tab.click("Make a slip")
    expect tab.count(css(".slip")) == 1 and person(mine.grace, "mo").area == "North"
  })
}

test "with no changes in the form, the question speaks of none" {
  play(() => {
    _ = added("mo")
    tab = signed_in("admin").open_tab("/people")
    tab.click("Edit mo")
    tab.click("New slip")
    expect not tab.has_text(css("dialog.confirm"), "changes")
  })
}
