import test_tabs { BrowserTab, css }
import server/scenarios { Reply, TestClient, anonymous }
import ./account
import ./helpers/accounts { added, id_of, person, signed_in, use_slip, using_slip }
import ./main { play }
import ./roles { Role }

test "an admin adds a safety officer, demotes them, and disables them" with scenarios, test_tabs {
  play(() => {
    office = signed_in("admin").open_tab("/")
    office.click("People")
    office.click("Add a person")
    office.type("Full name", "Ann Banda")
    office.type("Mine number or username", "ann")
    office.type("Role", "officer")
    office.click("Add and make a slip")
    expect office.has_text(css(".slip"), "/welcome within a week")
    use_slip(office.texts(css(".slip code"))[0])
    office.click("Done")

    ann = signed_in("ann")
    expect ann.send(Server.people.list()).size == 2
    office.click("Edit Ann Banda")
    office.type("Role", "miner")
    office.click("Save")
    expect ann.send(Server.people.list()) fails e and e.kind is :forbidden
    office.click("Edit Ann Banda")
    office.click("Disable account")
    expect ann.send(Server.people.list()) fails e and e.kind is :signed_out
  })
}

test "a safety officer can't give a role, or change an account that isn't a miner's"
    with scenarios {
  play(() => {
    ((ann, _), _, _) = (added("ann", :officer), added("bo", :officer), added("eve", :engineer))
    adding =
      Server.people.add("cy", Details { name: "Cy", role: each(Role.engineer, Role.officer) })
    expect ann.send(adding) fails e and e.kind is :forbidden
    for person in ann.send(Server.people.list()) {
      expect ann.send(Server.people.set_disabled(person.id, true)) fails e and e.kind is :forbidden
      expect ann.send(Server.people.new_slip(person.id)) fails e and e.kind is :forbidden
    }

    miner = Details { name: "mo", role: :miner }
    promoting =
      Server.people.update(added("mo").1, Edit.of(miner, Details { ..miner, role: :engineer }))
    expect ann.send(promoting) fails e and e.kind is :forbidden
  })
}

test "a miner isn't given another role while an officer may hold their slip" with scenarios {
  play(() => {
    (admin, (olive, _)) = (signed_in("admin"), added("olive", :officer))
    miner = Details { name: "Ann", role: :miner }
    code = olive.send(Server.people.add("ann", miner))
    promoting =
      Server.people.update(id_of(admin, "ann"), Edit.of(miner, Details { ..miner, role: :admin }))
    expect admin.send(promoting) fails e and e.message.starts_with("They haven't used their slip")

    use_slip(code)
    expect admin.send(promoting).role is :admin
  })
}

type AccountStep = officers_slip | admins_slip | use_slip | disable | enable | give(Role)

// Ann is a miner whom an officer has added, and `code` is on her latest slip.
data Account {
  admin: TestClient,
  officer: TestClient,
  id: Text,
  code: Text,
  is_officers_slip: Bool = true,
}

fn new_account() -> Account {
  (admin, (officer, _)) = (signed_in("admin"), added("olive", :officer))
  code = officer.send(Server.people.add("ann", Details { name: "Ann", role: :miner }))
  Account { id: id_of(admin, "ann"), admin, officer, code }
}

// Returns whether the step worked, since any may be refused.
fn Account.attempt(edit self, step: AccountStep) -> Bool {
  was = person(@admin, "ann").details
  reply = match step {
    :officers_slip | :admins_slip => {
      maker = if step is :officers_slip { @officer } else { @admin }
      @code = maker.send(Server.people.new_slip(@id)) catch _ { return false }
      @is_officers_slip = step is :officers_slip
      return true
    }
    :use_slip => anonymous().post_call(using_slip(@code))
    :disable | :enable => @admin.post_call(Server.people.set_disabled(@id, step is :disable))
    :give(role) =>
      @admin.post_call(Server.people.update(@id, Edit.of(was, Details { ..was, role })))
  }

  reply.status() == 200
}

test "whatever is done to an account, an officer's slip only ever opens a miner's" (
  steps: [AccountStep; 6],
) with scenarios {
  play(() => {
    var ann = new_account()
    for step in steps[..] + [AccountStep.use_slip] {
      role = person(ann.admin, "ann").details.role
      has_worked = ann.attempt(step)
      if step is :use_slip and has_worked and ann.is_officers_slip { expect role is :miner }
    }
  })
}

test "an admin who has forgotten their password gets a new slip from another" with scenarios {
  play(() => {
    (_, ann_id) = added("ann", :admin)
    code = signed_in("admin").send(Server.people.new_slip(ann_id))
    use_slip(code)
    expect signed_in("ann").send(Server.account.me()).role is :admin
  })
}

test "an admin can do everything to any other account, and an officer to just a miner's"
    with scenarios {
  play(() => {
    (manager_role, role, is_used) =
      (each(Role.officer, Role.admin), Role.all[each(0..4)], each(false, true))
    (manager, _) = added("manager", manager_role)
    details = Details { name: "Ann", role }
    code = signed_in("admin").send(Server.people.add("ann", details))
    if is_used { use_slip(code) }

    (ann, may) = (person(manager, "ann"), manager_role is :admin or role is :miner)
    renaming = Edit.of(details, Details { ..details, name: "Ann Banda" })
    var sent: List<Reply> = [
      manager.post_call(Server.people.update(ann.id, renaming)),
      manager.post_call(Server.people.set_disabled(ann.id, true)),
      manager.post_call(Server.people.set_disabled(ann.id, false)),
      manager.post_call(Server.people.new_slip(ann.id)),
    ]
    if not is_used { sent.push(manager.post_call(Server.people.withdraw(ann.id))) }
    expect ann.may_change == may
    for reply in sent {
      expect reply.status() == (if may { 200 } else { 403 })
    }
  })
}

test "an admin can disable another, even the first, but not themselves" with scenarios {
  play(() => {
    ((ann, ann_id), first) = (added("ann", :admin), signed_in("admin"))
    ann.send(Server.people.set_disabled(id_of(ann, "admin"), true))
    expect first.send(Server.people.list()) fails e and e.kind is :signed_out
    expect ann.send(Server.people.set_disabled(ann_id, true)) fails e and e.kind is :forbidden
  })
}

test "a safety officer moves several miners, and nobody else, to another area"
    with scenarios, test_tabs {
  play(() => {
    (olive, _) = added("olive", :officer)
    (north, _) = (olive.send(Server.areas.add("North")), olive.send(Server.areas.add("South")))
    (mo, _) = added("mo", area_id: north)
    _ = (added("max", area_id: north), added("meg"))
    tab = olive.open_tab("/people")
    for name in ["mo", "meg", "olive"] { tab.click("Select {name}") }
    tab.click("Move to…")
    tab.click(css("[role=menuitem]", text: "South"))
    expect mo.send(Server.account.me()).area == "North"

    tab.click("Select olive")
    tab.click("Move to…")
    tab.click(css("[role=menuitem]", text: "South"))
    expect tab.texts(css("td:nth-child(5)")) == ["", "North", "South", "South", ""]
    expect mo.send(Server.account.me()).area == "South"
  })
}

test "an officer pastes in a crew, and gets a slip for each miner who is new"
    with scenarios, test_tabs {
  play(() => {
    (olive, _) = added("olive", :officer)
    (_, south) = (olive.send(Server.areas.add("North")), olive.send(Server.areas.add("South")))
    _ = added("41002")
    tab = olive.open_tab("/people")
    tab.click("Add a crew")
    tab.type("Works in", south)
    tab.type(css("textarea"), "41001, Mutale Banda\n41002 Lombe Phiri")
    tab.click("Add and make slips")
    expect tab.is_visible(
      "Line 2 needs just two things: a mine number with a digit in it, and a name."
    )

    tab.type(css("textarea"), "41001, Mutale Banda\n\n41002,Lombe Phiri\n41003\tKabwe Zulu\n")
    tab.set_network(:lost_reply(1))
    tab.click("Add and make slips")
    expect scenarios.becomes_true(
      30s,
      () => tab.texts(css(".slip strong")) == ["Mutale Banda", "Kabwe Zulu"],
    )
    expect not tab.has_text(css("body"), "may not have been saved")
    expect tab.texts(css("dialog .alert")) == ["Lombe Phiri: Someone already signs in as 41002."]
    for code in tab.texts(css(".slip code")) { use_slip(code) }

    expect signed_in("41003").send(Server.account.me()).area == "South"
  })
}

test "a pasted header or an extra column adds nobody, and its line is named"
    with scenarios, test_tabs {
  play(() => {
    (olive, _) = added("olive", :officer)
    north = olive.send(Server.areas.add("North"))
    tab = olive.open_tab("/people")
    tab.click("Add a crew")
    tab.type("Works in", north)
    for (text, line) in [
      ("Number\tName\n52001\tMutale Banda", 1),
      ("52001\tMutale Banda\tDriller", 1),
      ("52003, Kabwe Zulu\n\n52001, Banda, Mutale\nNumber, Name", 3),
    ] {
      tab.type(css("textarea"), text)
      tab.click("Add and make slips")
      expect olive.send(Server.people.list()).size == 2
      expect tab.has_text(css("dialog"), "Line {line} needs") and tab.value(css("textarea")) == text
    }

    tab.type(css("textarea"), "52002\tPhiri, Lombe\t")
    tab.click("Add and make slips")
    expect person(olive, "52002").details.name == "Phiri, Lombe"
  })
}

test "a miner who is listed twice is added once, and the rest of the crew still get slips"
    with scenarios, test_tabs {
  play(() => {
    admin = signed_in("admin")
    north = admin.send(Server.areas.add("North"))
    tab = admin.open_tab("/people")
    tab.click("Add a crew")
    tab.type("Works in", north)
    tab.type(css("textarea"), "1, Mutale\n1, Mutale again\n2, Kabwe")
    tab.click("Add and make slips")
    expect tab.texts(css(".slip strong")) == ["Mutale", "Kabwe"]
    expect tab.texts(css("dialog .alert")) == ["Mutale again: Someone already signs in as 1."]
  })
}

test "a work area that's chosen for a disabled miner is refused, and not quietly dropped"
    with scenarios, test_tabs {
  play(() => {
    admin = signed_in("admin")
    north = admin.send(Server.areas.add("North"))
    _ = added("mo", area_id: north)
    tab = admin.open_tab("/people")
    tab.click("Edit mo")
    tab.click("Disable account")
    tab.type("Full name", "Mo Banda")
    tab.click("Save")

    tab.click("Edit Mo Banda")
    tab.type("Works in", north)
    tab.click("Save")
    expect tab.is_visible("That account is disabled. Enable it first.")
    tab.click("Enable account")
    tab.click("Save")
    expect person(admin, "mo").area == "North"
  })
}

test "each way of giving a miner an area either does so or is refused, and they agree"
    with scenarios {
  play(() => {
    (admin, (_, id)) = (signed_in("admin"), added("mo"))
    north = admin.send(Server.areas.add("North"))
    (is_disabled, is_retired) = (each(false, true), each(false, true))
    if is_disabled { admin.send(Server.people.set_disabled(id, true)) }
    if is_retired { admin.send(Server.areas.set_retired(north, true)) }

    was = person(admin, "mo").details
    reply = if each(true, false) {
      admin.post_call(Server.people.move([id], north))
    } else {
      admin.post_call(Server.people.update(id, Edit.of(was, Details { ..was, area_id: north })))
    }

    is_proper = not is_disabled and not is_retired
    expect (reply.status() == 200) == is_proper
    expect (person(admin, "mo").area == "North") == is_proper
  })
}

test "a disabled account gets no slip, and one that has been used isn't deleted" with scenarios {
  play(() => {
    (admin, (_, id)) = (signed_in("admin"), added("mo"))
    admin.send(Server.people.set_disabled(id, true))
    expect admin.send(Server.people.new_slip(id)) fails e
      and e.message == "That account is disabled. Enable it first."
    expect admin.send(Server.people.withdraw(id)) fails e and e.code == "in_use"
  })
}

fn offers_delete(tab: BrowserTab, name: Str) -> Bool {
  tab.reload()
  tab.click("Edit {name}")
  tab.is_visible("Delete account")
}

test "Delete account is offered until the slip is used, and doesn't come back with a new slip"
    with scenarios, test_tabs {
  play(() => {
    (olive, _) = added("olive", :officer)
    code = olive.send(Server.people.add("52002", Details { name: "Phiri, Lombe", role: :miner }))
    tab = olive.open_tab("/people")
    expect offers_delete(tab, "Phiri, Lombe")
    use_slip(code)
    expect not offers_delete(tab, "Phiri, Lombe")
    _ = olive.send(Server.people.new_slip(id_of(olive, "52002")))
    expect not offers_delete(tab, "Phiri, Lombe")
  })
}

test "whatever is done to an enabled account, Delete account is offered just if it works" (
  steps: [AccountStep; 4],
) with scenarios, test_tabs {
  set_time_limit(2m)
  play(() => {
    var ann = new_account()
    for step in steps[..] + [AccountStep.enable] { _ = ann.attempt(step) }
    is_offered = offers_delete(ann.admin.open_tab("/people"), "Ann")
    expect is_offered == (ann.admin.post_call(Server.people.withdraw(ann.id)).status() == 200)
  })
}
