// No safety officer can get at a miner's answers alone.
import calls { Edit, Seen }
import tasks
import test_tabs { css }
import server/scenarios { TestClient, anonymous, wait }
import ./helpers/accounts {
  added, added_by, confirm_all, confirmation, id_of, person, signed_in, signed_in_by_slip,
  taken_over, using_slip,
}
import ./helpers/mine { Mine, new_mine }
import ./helpers/steps { body_for, results_for }
import ./main { play }
import ./people { Details }
import ./replies
import ./roles { Role }
import ./surveys

with scenarios

// Olive is a second safety officer. The admin has added miners 41001 to 41006 to the north, the
// south is empty, and the survey `id` is being answered.
data Scene { mine: Mine, olive: TestClient, id: Text }

fn new_scene() -> Scene {
  mine = new_mine()
  for number in 41_001..=41_006 { _ = added("{number}", area_id: mine.north) }
  Scene { olive: added("Olive", :officer).0, id: mine.answering(), mine }
}

fn account_id(number: Str) -> Text { id_of(signed_in("admin"), number) }

// Grace adds a miner to the south, and signs in with their slip.
fn Scene.make_up(self, number: Str) -> TestClient {
  added_by(@mine.grace, number, Details { name: number, role: :miner, area_id: @mine.south })
}

// Returns each waiting miner's number, and what was done to them.
fn waiting() -> List<Text> {
  listed = signed_in("admin").send(Server.waits.list())
  listed.map(miner => "{miner.username}: {miner.changes.join(", ")}")
}

test "an officer can't read a miner's answers by putting them in a made-up crew" {
  play(() => {
    scene = new_scene()
    Scene { mine, olive, id } = scene
    mine.grace.send(Server.people.move([account_id("41001")], mine.south))
    for miner in [signed_in("41001"), scene.make_up("90001"), scene.make_up("90002")] {
      expect miner.send(Server.replies.send(id, mine.south, [true, false])) fails e
        and e.kind is :forbidden
    }

    expect mine.grace.send(confirmation(mine.grace)) fails e
      and e.message.starts_with("You made a change")
    expect mine.joseph.send(confirmation(olive)) fails e and e.kind is :forbidden
    expect waiting() == [
      "41001: Moved from North to South by Grace",
      "90001: Added by Grace",
      "90002: Added by Grace",
    ]

    mine.close(id)
    expect results_for(mine.grace, id).findings.is_empty()
  })
}

test "a new slip doesn't tell an officer whether a miner has replied, or let them answer" {
  play(() => {
    scene = new_scene()
    replying = Server.replies.send(scene.id, scene.mine.north, [true, true, false])
    signed_in("41002").send(replying)

    (replied, silent) =
      (taken_over(scene.mine.grace, "41002"), taken_over(scene.mine.grace, "41003"))
    expect replied.send(Server.surveys.list()) == silent.send(Server.surveys.list())
    expect replied.send(Server.surveys.one(scene.id)) == silent.send(Server.surveys.one(scene.id))
    expect replied.send(replying) fails first
      and silent.send(replying) fails second
      and first == second

    confirm_all(scene.olive)
    expect body_for(replied, scene.id) is :turn(:answered)
    expect replied.send(replying) fails e and e.message == "You've already answered this survey."
    expect body_for(silent, scene.id) is :turn(:asked(_))
  })
}

test "a waiting miner reads the results, in which their earlier reply still counts" {
  play(() => {
    scene = new_scene()
    for number in ["41001", "41002", "41003"] {
      signed_in(number).send(Server.replies.send(scene.id, scene.mine.north, [true, true, true]))
    }

    miner = taken_over(scene.mine.grace, "41001")
    scene.mine.close(scene.id)
    expect results_for(miner, scene.id).reply_count == 3
  })
}

test "if both officers have changed a miner, only the admin can confirm, and moving them doesn't" {
  play(() => {
    Scene { mine, olive, id } = new_scene()
    (admin, miner_id) = (signed_in("admin"), account_id("41004"))
    mine.grace.send(Server.people.move([miner_id], mine.south))
    miner = taken_over(olive, "41004")
    for officer in [copy mine.grace, copy olive] {
      expect officer.send(confirmation(officer)) fails e and e.kind is :forbidden
    }

    admin.send(Server.people.move([miner_id], mine.north))
    expect waiting() == ["41004: Moved from North to South by Grace, New slip made by Olive"]
    expect body_for(miner, id) is :turn(:waiting)
    confirm_all(admin)
    miner.send(Server.replies.send(id, mine.north, [true, true, true]))
  })
}

test "a miner whose name is corrected can answer at once" {
  play(() => {
    Scene { mine, id, .. } = new_scene()
    was = person(mine.grace, "41005")
    _ = mine.grace.send(Server.people.update(was.id, Edit.of(was.details, Details {
      ..was.details,
      name: "Lombe Phiri",
    })))

    expect signed_in("41005").send(Server.replies.send(id, mine.north, [true, true, true])) succeeds
  })
}

test "nobody is confirmed if one of them has had a new slip since the confirmer looked" {
  play(() => {
    Scene { mine, olive, .. } = new_scene()
    mine.grace.send(Server.people.move([account_id("41005"), account_id("41006")], mine.south))
    as_seen = confirmation(olive)
    _ = mine.grace.send(Server.people.new_slip(account_id("41006")))
    expect olive.send(as_seen) fails e and e.code == "changed_elsewhere"
    expect waiting().size == 2
    confirm_all(olive)
    expect waiting().is_empty()
  })
}

// ## Through the page

test "a second officer confirms a pasted crew at once, and their answers then count"
    with test_tabs {
  play(() => {
    Scene { mine, olive, id } = new_scene()
    tab = mine.grace.open_tab("/people")
    expect tab.count(css(".waiting")) == 0
    tab.click("Add a crew")
    tab.type("Works in", mine.south)
    tab.type(css("textarea"), "1, Mutale\n2, Kabwe\n3, Lombe")
    tab.click("Add and make slips")
    codes = tab.texts(css(".slip code"))
    tab.click("Done")
    expect tab.texts(css(".waiting .badge")) == List<Text>.filled(3, "Needs someone else")
    expect tab.count(css(".waiting button")) == 0

    office = olive.open_tab("/people")
    expect office.texts(css(".waiting h3")) == ["South"]
    expect office.texts(css(".waiting small")) == List<Text>.filled(3, "Added by Grace")
    expect office.has_text(css(".waiting li:first-child"), "Mutale (1)")
    office.click("Confirm 3 miners in South")
    office.click("Yes, confirm")
    expect office.count(css(".waiting")) == 0

    for i, code in codes {
      signed_in_by_slip(code, "{i + 1}").send(Server.replies.send(id, mine.south, [i < 2, false]))
    }

    mine.close(id)
    expect mine.grace.open_tab("/surveys/{id}").texts(css(".figures small"))
      == ["Predicted 10% · Crew 66.7% (2 of 3)"]
  })
}

test "a miner who is added with no area waits under that heading, until they're moved"
    with test_tabs {
  play(() => {
    mine = new_mine()
    _ = mine.grace.send(Server.people.add("41001", Details { name: "Mutale", role: :miner }))
    (tab, listed) = (signed_in("admin").open_tab("/people"), css(".waiting h3, .waiting small"))
    expect tab.texts(listed) == ["No work area", "Added by Grace"]
    mine.grace.send(Server.people.move([account_id("41001")], mine.north))
    tab.reload()
    expect tab.texts(listed) == ["North", "Added by Grace · Moved to North by Grace"]
  })
}

type Timing = unheard | drawn | while_asking

test "a crew isn't confirmed from a screen that has changed, until it's looked at again"
    with test_tabs {
  play(() => {
    Scene { mine, olive, .. } = new_scene()
    mine.grace.send(Server.people.move([account_id("41005"), account_id("41006")], mine.south))
    (tab, timing) = (olive.open_tab("/people"), Timing.all[each(0..3)])
    if timing is :while_asking { tab.click("Confirm 2 miners in South") }
    _ = mine.grace.send(Server.people.new_slip(account_id("41006")))
    if timing is not :unheard { wait(10s) }
    if timing is not :while_asking { tab.click("Confirm 2 miners in South") }
    tab.click("Yes, confirm")
    expect waiting().size == 2 and tab.has_text(css("body"), "changed")

    wait(10s)
    expect tab.texts(css(".waiting small")) == [
      "Moved from North to South by Grace",
      "Moved from North to South by Grace · New slip made by Grace",
    ]
    tab.click("Confirm 2 miners in South")
    tab.click("Yes, confirm")
    expect waiting().is_empty()
  })
}

test "an officer confirms just the miners who are ticked, and never one whom they changed"
    with test_tabs {
  play(() => {
    scene = new_scene()
    Scene { mine, olive, id } = scene
    phone = taken_over(scene.mine.grace, "41001").open_tab("/surveys/{id}")
    for number in ["41002", "41003"] { _ = taken_over(scene.mine.grace, number) }
    _ = (olive.send(Server.people.new_slip(account_id("41004"))), scene.make_up("90001"))
    expect phone.has_text(css(".empty"), "A second safety officer or an admin must confirm you")
    expect phone.count(css(".ballot")) == 0

    tab = olive.open_tab("/people")
    expect tab.texts(css(".waiting h3")) == ["North", "South"]
    tab.click("Include 41003")
    tab.click("Confirm 2 miners in North")
    tab.click("Yes, confirm")
    expect waiting().size == 3 and tab.is_disabled("Confirm 0 miners in North")

    tab.click("Include 41003")
    tab.click("Confirm 1 miner in North")
    tab.click("Yes, confirm")
    expect waiting() == ["41004: New slip made by Olive", "90001: Added by Grace"]
    expect scenarios.becomes_true(15s, () => phone.is_visible("How is it in North?"))
  })
}

test "an officer is told how many are waiting before asking the crews, meanwhile, and before closing"
    with test_tabs {
  play(() => {
    scene = new_scene()
    Scene { mine, olive, .. } = scene
    (id, east) = (mine.predicting(), mine.grace.send(Server.areas.add("East")))
    mine.predict_all(id, 10)
    tab = mine.grace.open_tab("/surveys/{id}")
    expect not tab.has_text(css("main"), "waiting")

    // The last two aren't counted, since the survey doesn't ask the east, or anyone who has left.
    mine.grace.send(Server.people.move([account_id("41001")], mine.south))
    _ = (scene.make_up("90001"), scene.make_up("90002"), scene.make_up("90003"))
    mine.grace.send(Server.people.set_disabled(account_id("90003"), true))
    mine.grace.send(Server.people.move([account_id("41002")], east))

    notice = "3 miners are waiting to be confirmed in this survey's areas, and can't answer yet."
    tab.reload()
    expect tab.has_text(css("main .alert"), notice)
    tab.click("Ask the crews")
    expect tab.has_text(css("dialog"), notice)
    tab.click("Lock predictions and ask")
    expect tab.is_visible("The crews are answering") and tab.has_text(css("main .alert"), notice)
    tab.click("Close and show results")
    expect tab.has_text(css("dialog"), notice)
  })
}

// ## Any order of changes

type Staffer = grace | olive | admin
type Place = north | south | nowhere

type Step =
  | move_to(Place)
  | edit_area(Place)
  | rename
  | make_slip
  | use_slip
  | disable
  | enable
  | give(Role)
  | confirm

// Olive is a second safety officer. Ann is a miner, whose account is `id`, and `code` is on her
// latest slip.
data Office { mine: Mine, olive: TestClient, id: Text, code: Text }

fn new_office(adder: Staffer) -> Office {
  olive = added_by(signed_in("admin"), "Olive", Details { name: "Olive", role: :officer })
  var office = Office { mine: new_mine(), olive, id: "", code: "" }
  ann = Details { name: "Ann", role: :miner, area_id: office.mine.north }
  office.code = office.client(adder).send(Server.people.add("ann", ann))
  office.id = id_of(office.olive, "ann")
  office
}

fn Office.client(self, staffer: Staffer) -> TestClient {
  match staffer {
    :grace => @mine.grace
    :olive => @olive
    :admin => signed_in("admin")
  }
}

fn Office.area_id(self, place: Place) -> Text? {
  match place {
    :north => @mine.north
    :south => @mine.south
    :nowhere => none
  }
}

// Returns whether the step worked.
fn Office.attempt(edit self, staffer: Staffer, step: Step) -> Bool {
  staff = @client(staffer)
  was = person(staff, "ann").details
  var now = copy was
  reply = match step {
    :move_to(place) => staff.post_call(Server.people.move([@id], @area_id(place) else ""))
    :edit_area(_) | :rename | :give(_) => {
      if step is :edit_area(place) { now.area_id = @area_id(place) }
      if step is :rename { now.name = "{was.name} Banda" }
      if step is :give(role) { now.role = role }
      staff.post_call(Server.people.update(@id, Edit.of(was, now)))
    }
    :make_slip => {
      @code = staff.send(Server.people.new_slip(@id)) catch _ { return false }
      return true
    }
    :use_slip => anonymous().post_call(using_slip(@code))
    :disable | :enable => staff.post_call(Server.people.set_disabled(@id, step is :disable))
    :confirm => staff.post_call(confirmation(staff))
  }

  reply.status() == 200
}

test "whatever is done to a miner, they can answer just if each officer's change is confirmed" (
  adder: Staffer,
  steps: [(Staffer, Step); 8],
) {
  play(() => {
    var office = new_office(adder)
    survey_id = office.mine.answering()

    // The model: the officers whose changes nobody has confirmed.
    var unconfirmed = Set.of([adder].filter(it => it is not :admin))

    // The admin ends by making her a working miner again, which mustn't end a wait.
    ending: List<Step> = [:enable, :give(:miner), :move_to(:north), :make_slip, :use_slip]
    for (staffer, step) in steps[..] + ending.map(it => (Staffer.admin, it)) {
      was = person(office.mine.grace, "ann")
      has_worked = office.attempt(staffer, step)
      now = person(office.mine.grace, "ann")
      is_moved = now.details.area_id is not none and now.details.area_id != was.details.area_id
      if staffer is not :admin and (is_moved or (has_worked and step is :make_slip)) {
        unconfirmed.add(staffer)
      }

      is_working = now.details.role is :miner and now.status is not :disabled
      if step is :confirm and is_working {
        expect has_worked == not unconfirmed.has(staffer)
        if has_worked { unconfirmed = Set() }
      }

      expect waiting().is_empty() == (unconfirmed.is_empty() or not is_working)
    }

    replying = Server.replies.send(survey_id, office.mine.north, [true, true, true])
    expect signed_in("ann").post_call(replying).status()
      == (if unconfirmed.is_empty() { 200 } else { 403 })
  })
}

const later_steps: List<(Staffer, Step)> = [
  (:grace, :make_slip),
  (:admin, :make_slip),
  (:grace, :move_to(:south)),
  (:admin, :move_to(:south)),
  (:grace, :edit_area(:nowhere)),
  (:grace, :rename),
  (:grace, :disable),
  (:admin, :confirm),
  (:admin, :use_slip),
]

test "any change since the confirmer looked stops them, apart from a slip's being used" {
  play(() => {
    var office = new_office(:grace)
    expect office.attempt(:grace, :make_slip)
    (as_seen, (staffer, step)) = (confirmation(office.olive), later_steps[each(0..9)])
    expect office.attempt(staffer, step)
    expect (office.olive.send(as_seen) fails e and e.code == "changed_elsewhere")
      == (step is not :use_slip)
  })
}

test "a confirmation that's sent again doesn't cover a later change that looks the same" {
  play(() => {
    var office = new_office(:admin)
    expect office.attempt(:grace, :make_slip)
    as_seen = confirmation(office.olive)
    office.olive.send(as_seen)
    expect office.attempt(:grace, :make_slip)
    expect office.olive.send(as_seen) fails e and e.code == "changed_elsewhere"
  })
}

test "an officer can't confirm their own change by forging the screen, or once they're an admin" {
  play(() => {
    office = new_office(:grace)
    if each(false, true) {
      was = person(office.mine.grace, "Grace")
      promoting = Edit.of(was.details, Details { ..was.details, role: :admin })
      _ = signed_in("admin").send(Server.people.update(was.id, promoting))
    }

    forged =
      office.mine.grace.send(Server.waits.list()).map(it => WaitingMiner { ..it, changes: [] })
    for seen in [forged, office.olive.send(Server.waits.list())] {
      expect office.mine.grace.send(Server.waits.confirm(Seen.of(seen))) fails e
        and e.kind is :forbidden
    }
  })
}

test "a new slip that races a confirmation is never confirmed by it, and lasts through a restart" {
  play(() => {
    office = new_office(:grace)
    as_seen = confirmation(office.olive)
    simulate(only: [], () => {
      (confirmed, slip) = tasks.all(
        () => office.olive.post_call(as_seen),
        () => office.mine.grace.post_call(Server.people.new_slip(office.id)),
      )
      scenarios.kill()
      scenarios.start([])
      earlier = if confirmed.status() == 200 { "" } else { "Added by Grace, " }
      expect slip.status() == 200 and waiting() == ["ann: {earlier}New slip made by Grace"]
    })
  })
}

test "only an officer's latest change of each kind is listed, and a deleted miner's go" {
  play(() => {
    var office = new_office(:grace)
    for _ in 0..3 {
      for step in [Step.move_to(:south), Step.make_slip, Step.move_to(:north)] {
        expect office.attempt(:grace, step)
      }
    }

    expect waiting()
      == ["ann: Added by Grace, New slip made by Grace, Moved from South to North by Grace"]
    office.mine.grace.send(Server.people.withdraw(office.id))
    expect scenarios.stored_rows("waits").is_empty()
  })
}
