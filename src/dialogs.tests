// No stray key or click loses what has been entered in a dialog.
import test_tabs { BrowserTab, css, role }
import server/scenarios
import ./helpers/accounts { signed_in }
import ./helpers/mine { Mine, air, heat, mine_after_february }
import ./helpers/steps { write_draft }
import ./main { play }
import ./survey { Setup, Wording }

with scenarios, test_tabs

fn click_beside(tab: BrowserTab) {
  tab.point_at(css("dialog"), -40.0, 40.0)
  tab.pointer_down()
  tab.pointer_up()
}

// A browser closes a dialog by itself at a second Escape, whatever the page said to the first.
fn stray(tab: BrowserTab) {
  tab.press("escape")
  tab.press("escape")
  click_beside(tab)
}

test "a note in Mark done outlasts Escape and a click beside it, and is then saved" {
  play(() => {
    mine = mine_after_february()
    id = mine.raise_duct()
    tab = mine.joseph.open_tab("/fixes")
    tab.click("Mark done: Extend the duct")
    tab.type("What was done?", "Added 20 m of duct")
    stray(tab)
    expect tab.value("What was done?") == "Added 20 m of duct"
    tab.click("It's done")
    expect mine.history(id).last() == "Joseph did it: Added 20 m of duct"
  })
}

// ## Every field of every dialog

// `label` is the field's, and a `pick` is of an area from the list under it.
type Entry = text(label: Text, text: Text) | pick(label: Text, area: Text) | press(button: Text)

fn enter(tab: BrowserTab, entry: Entry) {
  match entry {
    :text(label, text) => tab.type(label, text)
    :pick(label, area) => {
      tab.press_in(label, "down")
      tab.click(role(:option, area))
    }
    :press(button) => tab.click(button)
  }
}

type Place = fixes | own_fixes | results | draft | predicting | answering | areas | people

fn open_at(mine: Mine, place: Place) -> BrowserTab {
  _ = mine.raise_duct()
  address = match place {
    :fixes | :own_fixes => "/fixes"
    :results => "/surveys/{mine.february}"
    :draft => {
      setup = Setup { title: "March", area_ids: [mine.north, mine.south] }
      wording = Wording { topic: :heat, text: heat, only_in: [mine.north] }
      "/surveys/{write_draft(mine.grace, setup, [wording])}"
    }
    :predicting => "/surveys/{mine.predicted("March", [mine.north], [air])}"
    :answering => "/surveys/{mine.answered("March", mine.north, 0, 0)}"
    :areas => "/areas"
    :people => "/people"
  }

  tab = (if place is :own_fixes { mine.joseph } else { signed_in("admin") }).open_tab(address)
  if place is :results { tab.click("By question") }
  tab
}

// `button` opens it.
data Form { place: Place, button: Text, entries: List<Entry> }

fn forms() -> List<Form> {
  (first_select, day) = (css("dialog label:first-of-type > select"), Text("2027-03-20"))
  [
    Form {
      place: :own_fixes,
      button: "Mark done: Extend the duct",
      entries: [:text("What was done?", "Some")],
    },
    Form {
      place: :fixes,
      button: "Drop: Extend the duct",
      entries: [:text("Why is it being dropped?", "Sealed")],
    },
    Form {
      place: :fixes,
      button: "Change owner or day: Extend the duct",
      entries: [:text(first_select, "Natasha"), :text("Due day", day)],
    },
    Form {
      place: :results,
      button: "Raise a fix in South: {air}",
      entries: [
        :text("What will be done?", "A fan"),
        :text(first_select, "Natasha"),
        :text("Due day", day),
        :text("Target, in percent", "30"),
      ],
    },
    Form {
      place: :draft,
      button: "Write a question",
      entries: [
        :text("Question", "Is it wet?"), :text("Topic", "dust"), :pick("Only ask in", "South"),
        :text("Only ask in", "Sou"),
      ],
    },
    Form {
      place: :draft,
      button: "Edit {heat}",
      entries: [:text("Question", ""), :press("Remove: North")],
    },
    Form {
      place: :draft,
      button: "Settings",
      entries: [
        :text("Title", "April"),
        :press("Remove: North"),
        :pick("Work areas", "Pump Chamber"),
        :text("Fewest replies from an area", "4"),
      ],
    },
    Form {
      place: :predicting,
      button: "Ask the crews",
      entries: [:text("Last day to answer", day)],
    },
    Form {
      place: :answering,
      button: "Change the last day",
      entries: [:text("Last day to answer", day)],
    },
    Form { place: :areas, button: "Rename North", entries: [:text("Name", "East")] },
    Form {
      place: :people,
      button: "Add a person",
      entries: [
        :text("Mine number or username", "41001"),
        :text("Full name", "Mutale"),
        :text(first_select, "engineer"),
      ],
    },
    Form {
      place: :people,
      button: "Edit North-0",
      entries: [:text("Full name", "Mutale"), :text("Works in", "South")],
    },
    Form { place: :people, button: "Add a crew", entries: [:text("Miners", "41001, Mutale")] },
  ]
}

// What the page shows, with what's in its fields, but without a list that has dropped down.
fn shown(tab: BrowserTab) -> Text {
  if tab.count(css("dialog")) > 0 { tab.click(css("dialog h2")) }
  tab.screen()
}

test "whatever is entered in a dialog, a stray key or click keeps it, and Cancel discards it" {
  set_time_limit(5m)
  form = forms()[each(0..forms().size)]
  play(() => {
    tab = open_at(mine_after_february(), form.place)
    closed = shown(tab)
    tab.click(form.button)
    untouched = shown(tab)
    for entry in form.entries {
      enter(tab, entry)
      entered = shown(tab)
      expect entered != untouched
      if entry is :text(label, _) { tab.focus(label) }
      stray(tab)
      expect shown(tab) == entered

      tab.click("Cancel")
      expect shown(tab) == closed
      tab.click(form.button)
      expect shown(tab) == untouched
    }

    // With nothing to lose, it still closes, unless it's Add a crew.
    if form.button == "Add a crew" {
      stray(tab)
      expect shown(tab) == untouched
      return
    }

    tab.press("escape")
    expect shown(tab) == closed
    tab.click(form.button)
    click_beside(tab)
    expect shown(tab) == closed
  })
}

test "a stray key or click keeps a date that's only half typed" {
  play(() => {
    tab = open_at(mine_after_february(), :results)
    tab.click("Raise a fix in South: {air}")
    tab.press_in("Due day", "3")
    stray(tab)
    expect tab.count(css("dialog")) == 1
  })
}
