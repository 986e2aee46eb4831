import test_tabs { css }
import server/scenarios { TestClient, anonymous }
import ./account { signed_in }
import ./main { play }
import ./roles { Role }

// Returns someone whom the admin has added, and their account's id.
pub fn added(name: Str, role: Role = :miner) -> (TestClient, Text) {
  admin = signed_in("admin")
  code = admin.send(Server.people.add(name, name, role))
  anonymous().send(Server.account.use_slip(code, "a-password"))
  (signed_in(name), id_of(admin, name))
}

fn id_of(staff: TestClient, name: Str) -> Text {
  everyone = staff.send(Server.people.list())
  copy (everyone.first_where(it => it.username == name) else panic("not listed")).id
}

test "an admin adds a safety officer, demotes them, and disables them" with scenarios, test_tabs {
  play(() => {
    office = signed_in("admin").open_tab("/")
    office.click("People")
    office.type("Their name", "ann")
    office.type("Mine number or username", "ann")
    office.type("Their role", "officer")
    office.click("Add")
    expect office.has_text(css(".slip"), "/welcome within a week")
    anonymous().send(Server.account.use_slip(office.texts(css(".slip code"))[0], "a-password"))
    office.click("Done")

    ann = signed_in("ann")
    expect ann.send(Server.people.list()).size == 2
    office.click("Make ann miner")
    expect ann.send(Server.people.list()) fails e and e.kind is :forbidden
    office.click("Disable ann")
    expect ann.send(Server.people.list()) fails e and e.kind is :signed_out
  })
}

test "a safety officer can't give a role, or change an account that isn't a miner's"
    with scenarios {
  play(() => {
    ((ann, _), _, _) = (added("ann", :officer), added("bo", :officer), added("eve", :engineer))
    adding = Server.people.add("cy", "cy", each(Role.engineer, Role.officer))
    expect ann.send(adding) fails e and e.kind is :forbidden
    for person in ann.send(Server.people.list()) {
      expect ann.send(Server.people.set_disabled(person.id, true)) fails e and e.kind is :forbidden
      expect ann.send(Server.people.new_slip(person.id)) fails e and e.kind is :forbidden
    }
  })
}

test "an admin can disable another, even the first, but not themselves" with scenarios {
  play(() => {
    ((ann, ann_id), first) = (added("ann", :admin), signed_in("admin"))
    ann.send(Server.people.set_disabled(id_of(ann, "admin"), true))
    expect first.send(Server.people.list()) fails e and e.kind is :signed_out
    expect ann.send(Server.people.set_disabled(ann_id, true)) fails e and e.kind is :forbidden
  })
}
