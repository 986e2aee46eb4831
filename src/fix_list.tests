import test_tabs { BrowserTab, css }
import server/scenarios { TestClient, move_clock, wait }
import ./fixes { Proposal }
import ./helpers/accounts { signed_in }
import ./helpers/mine { air, heat, march, mine_after_february }
import ./helpers/steps { plan_for }
import ./main { play }
import ./people

with scenarios

fn texts(
  reader: TestClient,
  filter: Filter? = none,
  page: Int = 1,
  page_size: PageSize = 25,
) -> List<Text> {
  reader.send(Server.fix_list.list(filter, page, page_size)).rows.map(it => copy it.outline.text)
}

test "open fixes come by due day, then done ones by longest wait, then finished ones, latest first" {
  play(() => {
    mine = mine_after_february()
    names: [Str] = [
      "late", "soon", "done 2nd", "done 1st", "dropped 1st", "worked", "dropped 2nd", "tied",
    ]
    survey_id = mine.answered("Long", mine.north, 3, 3, questions: names)
    mine.close(survey_id)
    ids = names.map(name => {
      proposal = Proposal {
        ..mine.duct(),
        text: name,
        due: march(if name == "soon" { 9 } else { 10 }),
      }

      mine.grace.send(mine.raising(survey_id, mine.north, name, proposal))
    })

    for i in [5, 3, 2] {
      wait(1s)
      mine.mark_done(ids[i])
    }

    mine.grace.send(Server.fixes.drop(mine.seen(ids[4]), "Sealed"))
    wait(1s)
    mine.close(mine.answered("March", mine.north, 0, 3, questions: ["worked"]))
    wait(1s)
    mine.grace.send(Server.fixes.drop(mine.seen(ids[6]), "Sealed"))
    expect texts(mine.joseph)
      == ["soon", "late", "tied", "done 1st", "done 2nd", "dropped 2nd", "worked", "dropped 1st"]
    expect texts(mine.joseph, page: Int.max_value(), page_size: 3) == ["worked", "dropped 1st"]
    expect texts(mine.joseph, page: Int.min_value(), page_size: Int.max_value()).size == 8
    expect texts(mine.joseph, page: 2, page_size: 3) == ["done 1st", "done 2nd", "dropped 2nd"]
    expect texts(mine.joseph, filter: Filter { states: [:done, :worked] })
      == ["done 1st", "done 2nd", "worked"]
  })
}

test "fixes are filtered by area, owner and state, and a miner's start on their own area" {
  play(() => {
    mine = mine_after_february()
    mine.mark_done(mine.raise_duct())
    _ = mine.raise_fan()
    (south, miner) = (Filter { area_ids: [mine.south] }, copy mine.crew(mine.north)[0])
    expect texts(mine.grace) == ["Mend the fan", "Extend the duct"]
    expect texts(miner) == ["Extend the duct"] and texts(mine.crew(mine.pump)[0]).is_empty()
    expect texts(miner, filter: Filter {}) == texts(mine.grace)
    expect texts(miner, filter: south) == ["Mend the fan"]
    expect texts(miner, filter: Filter { owner_ids: [mine.joseph_id] }) == ["Extend the duct"]
    expect texts(miner, filter: Filter { ..south, states: [:done] }).is_empty()
  })
}

fn titles(tab: BrowserTab) -> List<Text> { tab.texts(css(".fix h2")) }

test "a miner's Fixes starts on their area, and they can look at the others" with test_tabs {
  play(() => {
    mine = mine_after_february()
    tab = mine.crew(mine.north)[0].open_tab("/")
    tab.click("Fixes")
    expect titles(tab).is_empty()
    _ = (mine.raise_duct(), mine.raise_fan())
    move_clock(7 * 24h)
    tab.reload()
    expect titles(tab) == ["Extend the duct"] and tab.count(css(".fix button, .fix input")) == 0

    tab.click(css("button", showing: "Work area"))
    tab.click("North")
    tab.reload()
    expect titles(tab) == ["Mend the fan", "Extend the duct"]
    expect tab.texts(css(".fix .badge")) == ["Open", "Overdue", "Open"]
  })
}

test "a miner whose area has no fixes is told so, and one press shows the whole mine's"
    with test_tabs {
  play(() => {
    (mine, has_fix) = (mine_after_february(), each(true, false))
    if has_fix { _ = mine.raise_duct() }
    tab = mine.crew(mine.south)[0].open_tab("/")
    tab.resize(390, 800)
    tab.click("Fixes")
    expect tab.is_visible("South has no fixes yet.") and not tab.screen().contains("No results")
    tab.click("Show the whole mine's fixes")
    expect titles(tab).has("Extend the duct") == has_fix
    expect tab.screen().contains("There are no fixes yet.") == not has_fix
    expect not tab.is_visible("South has no fixes yet.")
  })
}

test "a miner isn't told that their area has no fixes when it's their filter that hides them"
    with test_tabs {
  play(() => {
    mine = mine_after_february()
    _ = mine.raise_duct()
    tab = mine.crew(mine.north)[0].open_tab("/fixes")
    tab.click(css("button", showing: "State"))
    tab.click(css("label", showing: "Worked"))
    expect tab.screen().contains("No results") and not tab.screen().contains("no fixes yet")
  })
}

test "a fix shows who did what and when, and each verdict beside the first figures" with test_tabs {
  play(() => {
    mine = mine_after_february()
    id = mine.raise_duct()
    mine.mark_done(id, "Added 10 m")
    mine.close(mine.answered("March", mine.north, 1, 3))
    tab = mine.crew(mine.north)[0].open_tab("/fixes/{id}")
    expect tab.texts(css(".fix .badge")) == ["Open", "Didn't work"]

    mine.mark_done(id, "Added 20 m")
    mine.close(mine.answered("April", mine.north, 3, 10))
    tab.reload()
    expect tab.texts(css(".fix .badge")) == ["Worked"]
    expect tab.texts(css(".terms dd"))
      == ["Joseph", "Mar 15, 2027", "88.9% (8 of 9)", "30% or less"]
    expect tab.texts(css(".history p")) == [
      "Grace raised it for Joseph, due Mar 10, 2027.",
      "Joseph marked it done: Added 10 m",
      "It didn't work. In March the crew reported 33.3% (1 of 3), against 88.9% (8 of 9) at first and a target of 30%. Open again, due Mar 15, 2027.",
      "Joseph marked it done: Added 20 m",
      "It worked. In April the crew reported 30% (3 of 10), against 88.9% (8 of 9) at first and a target of 30%.",
    ]
    expect tab.texts(css(".history small"))[0].starts_with("Mar 1, 2027, 11:0")
  })
}

test "its owner marks a fix done on the screen, and an officer drops it" with test_tabs {
  play(() => {
    mine = mine_after_february()
    id = mine.raise_duct()
    expect mine.natasha.open_tab("/fixes").count(css(".fix button")) == 0
    tab = mine.joseph.open_tab("/fixes")
    expect tab.texts(css(".fix button")) == ["Mark done"]
    tab.click("Mark done: Extend the duct")
    tab.type("What was done?", "Added 10 m")
    tab.click("It's done")
    expect tab.texts(css(".fix .badge")) == ["Done"]
      and tab.count(css(".fix button, .fix input")) == 0

    office = mine.grace.open_tab("/fixes")
    office.click("Drop: Extend the duct")
    office.type("Why is it being dropped?", "The stope is being sealed")
    office.click("Drop it")
    expect office.texts(css(".fix .badge")) == ["Dropped"] and office.count(css(".fix button")) == 0
    expect mine.history(id)[1..]
      == ["Joseph did it: Added 10 m", "Grace dropped it: The stope is being sealed"]
    expect office.is_visible("Grace dropped it: The stope is being sealed")
  })
}

test "a note or a reason of 2,001 characters is refused and stays in the form, and 2,000 are saved"
    with test_tabs {
  play(() => {
    mine = mine_after_february()
    id = mine.raise_duct()
    (longest, too_long) = ("é".repeat(2_000), "e".repeat(2_001))
    for (person, offer, field, button, asking, before, saved) in [
      (
        mine.joseph,
        "Mark done",
        "What was done?",
        "It's done",
        "Say what was done",
        FixState.open,
        "Joseph did it",
      ),
      (
        mine.grace,
        "Drop",
        "Why is it being dropped?",
        "Drop it",
        "Say why it's being dropped",
        FixState.done,
        "Grace dropped it",
      ),
    ] {
      tab = person.open_tab("/fixes")
      tab.click("{offer}: Extend the duct")
      tab.type(field, too_long)
      tab.click(button)
      expect tab.is_visible("{asking}, in up to 2,000 characters.")
      expect tab.value(field) == too_long and mine.fix(id).outline.state == before

      tab.type(field, longest)
      tab.click(button)
      expect mine.history(id).last() == "{saved}: {longest}"
    }
  })
}

test "a note or a reason that was saved before there was a limit is shown whole" {
  (db, long) = (State {}, "e".repeat(3_000))
  expect step(db, :done("joseph", long)) is :done(_, note) and note == long
  expect step(db, :dropped("grace", long)) is :dropped(_, reason) and reason == long
}

test "an officer gives a fix a new owner, and a screen from before that can't drop it"
    with test_tabs {
  play(() => {
    (mine, admin) = (mine_after_february(), signed_in("admin"))
    (id, _) = (mine.raise_duct(), mine.raise_fan())
    move_clock(7 * 24h)
    admin.send(Server.people.set_disabled(mine.joseph_id, true))
    (tab, behind) = (mine.grace.open_tab("/fixes"), admin.open_tab("/fixes"))
    expect tab.texts(css(".fix .badge")) == ["Open", "Overdue", "Open", "Needs an owner"]
    behind.click("Drop: Extend the duct")
    behind.type("Why is it being dropped?", "Nobody has it")

    tab.click("Change owner or day: Extend the duct")
    expect tab.texts(css("dialog option")) == ["Joseph", "Natasha"]
    tab.type(css("dialog select"), "Natasha")
    tab.type("Due day", "2027-03-20")
    tab.click("Save")
    expect tab.texts(css(".fix .badge")) == ["Open", "Overdue", "Open"]
    expect tab.is_visible(
      "Grace changed it from Joseph, due Mar 10, 2027, to Natasha, due Mar 20, 2027."
    )

    // The change may or may not have reached their screen.
    if each(false, true) { wait(10s) }
    behind.click("Drop it")
    expect mine.fix(id).outline.state is :open and behind.count(css(".form-error")) == 1
  })
}

test "an officer ticks done fixes and gets a draft, unless one has changed" with test_tabs {
  play(() => {
    mine = mine_after_february()
    (duct, fan) = (mine.raise_duct(), mine.raise_fan())
    mine.mark_done(duct)
    tab = mine.grace.open_tab("/fixes")
    expect tab.count(css(".fix input")) == 1
    tab.click("Ask again: Extend the duct")
    mine.close(mine.answered("March", mine.north, 3, 3))
    tab.click("Ask again about 1 fix")
    expect tab.is_visible("One of those fixes has changed since you looked. Look again.")

    mine.mark_done(duct)
    mine.natasha.send(Server.fixes.mark_done(mine.seen(fan), "Mended"))
    wait(10s)
    for text in ["Extend the duct", "Mend the fan"] { tab.click("Ask again: {text}") }
    tab.click("Ask again about 2 fixes")
    expect tab.texts(css("h1")) == ["Did the fixes work?"]
    plan = plan_for(mine.grace, tab.address().cut_last('/').1 else "")
    expect plan.setup.area_ids == [mine.north, mine.south]
  })
}

fn fixes_beside(reader: TestClient, survey_id: Str, tab_title: Str) -> List<Text> {
  tab = reader.open_tab("/surveys/{survey_id}")
  tab.click(tab_title)
  tab.texts(css(".finding-fix > a, .finding-fix .badge"))
}

test "an engineer raises a fix on a finding that's no surprise, and is told of a bad target"
    with test_tabs {
  play(() => {
    mine = mine_after_february()
    tab = mine.natasha.open_tab("/surveys/{mine.february}")
    tab.click("By question")
    expect tab.count(css("button.raise")) == 2
    tab.click("Raise a fix in South: {air}")
    expect tab.texts(css("dialog option")) == ["Choose an engineer", "Joseph", "Natasha"]
    tab.type("What will be done?", "Mend the fan")
    tab.type(css("dialog select"), "Natasha")
    tab.type("Due day", "2027-03-05")
    tab.type("Target, in percent", "100")
    tab.click("Raise it")
    expect tab.is_visible("Choose a target below the 100% that the crew reported.")
    tab.type("Target, in percent", "99")
    tab.click("Raise it")
    expect tab.texts(css(".finding-fix > *"))
      == ["Mend the fan", "Open", "Natasha · target 99% · due Mar 5, 2027"]
    expect tab.count(css("button.raise")) == 1

    tab.click("Mend the fan")
    expect tab.texts(css("h1")) == ["Fix in South"]
  })
}

test "a finding shows the fixes that were raised on it or that it judged, and no others"
    with test_tabs {
  play(() => {
    mine = mine_after_february()
    (id, _, miner) = (mine.raise_duct(), mine.raise_fan(), copy mine.crew(mine.north)[0])
    expect fixes_beside(miner, mine.february, "My area") == ["Extend the duct", "Open"]
    expect miner.open_tab("/surveys/{mine.february}").count(css(".raise")) == 0

    earlier = mine.answered("Earlier", mine.north, 3, 3)
    mine.close(earlier)
    expect fixes_beside(mine.grace, earlier, "By question").is_empty()
    expect mine.grace.open_tab("/surveys/{earlier}").texts(css(".raise"))
      == ["Has a fix from another survey"]

    mine.mark_done(id)
    judge = mine.answered("March", mine.north, 3, 10, questions: [heat, air])
    mine.close(judge)
    again = Proposal { ..mine.duct(), text: "Add a fan", target: 10 }
    _ = mine.grace.send(mine.raising(judge, mine.north, air, again))
    for tab_title in ["My area", "Places to visit", "By question", "Full ranking"] {
      expect fixes_beside(miner, judge, tab_title)
        == ["Extend the duct", "Worked", "Add a fan", "Open"]
    }

    beside = miner.open_tab("/surveys/{judge}").texts(css(".finding:has(.finding-fix) .what > p"))
    expect beside == [air]
  })
}

test "an engineer's home screen counts their open and overdue fixes" with test_tabs {
  play(() => {
    mine = mine_after_february()
    (duct, _) = (mine.raise_duct(), mine.raise_fan())
    move_clock(7 * 24h)
    (josephs, natashas) = (mine.joseph.open_tab("/"), mine.natasha.open_tab("/"))
    expect josephs.texts(css(".own-fixes")) == ["You have 1 open fix, of which 0 are overdue."]
    natashas.click("You have 1 open fix, of which 1 is overdue.")
    expect titles(natashas) == ["Mend the fan"]
    expect mine.grace.open_tab("/").count(css(".own-fixes")) == 0

    mine.mark_done(duct)
    josephs.reload()
    expect josephs.texts(css(".own-fixes")) == ["You have no open fixes."]
  })
}

test "the screen turns pages, and a tick lasts from one to the next" with test_tabs {
  set_time_limit(2m)
  play(() => {
    mine = mine_after_february()
    names = List.filled_by(26, i => "Fix {i}")
    survey_id = mine.answered("Long", mine.north, 3, 3, questions: names.map(it => it[..]))
    mine.close(survey_id)
    for name in names {
      proposal = Proposal { ..mine.duct(), text: name }
      mine.mark_done(mine.grace.send(mine.raising(survey_id, mine.north, name, proposal)))
    }

    tab = mine.grace.open_tab("/fixes")
    expect titles(tab) == names[..25]
    tab.click("Ask again: Fix 0")
    tab.click("Next page")
    expect titles(tab) == ["Fix 25"]
    tab.click("Ask again: Fix 25")
    expect tab.is_visible("Ask again about 2 fixes")

    tab.click(css("button", showing: "State"))
    tab.click(css("label", showing: "Worked"))
    expect titles(tab).is_empty()
  })
}
