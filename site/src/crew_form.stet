// Adding a whole crew from a pasted list.
import calls
import widgets/dialog
import ../../src/areas { ListedArea }
import ../../src/people { Details, FullName }
import ./parts { FormFooter }
import ./slips { Batch, Slip }

data Recruit { username: Text, name: FullName }

pub view NewCrewDialog(work_areas: List<ListedArea>, usernames: List<Text>, on.close) {
  // Only its buttons close this, even while it's empty. It behaved so before there was a
  // FormDialog, which would let Escape close it until something had been entered, and NOTES.md
  // keeps it as the one exception.
  <dialog.AlertDialog aria-label="Add a crew" on.close={}>
    <form
      on.submit={
        slips.show(await add_crew(usernames, form))
        form.reset()
        on.close()
      }
    >
      <h2>"Add a crew"</h2>
      <div>
        <label>
          "Works in"
          <select name="area_id" required>
            <option value="">"Choose an area"</option>
            for area in work_areas { <option value={area.id}>{area.name}</option> }
          </select>
        </label>
      </div>
      <div>
        <label>
          "Miners"
          <textarea
            name="crew"
            style.min-height="9rem"
            placeholder="41001, Mutale Banda"
            required
          ></textarea>
        </label>
      </div>
      <small class="muted">
        "Put one on each line: their mine number, a comma and their name. You can paste two columns from a spreadsheet, without their headings."
      </small>
      <FormFooter on.cancel={on.close()}>"Add and make slips"</FormFooter>
    </form>
  </dialog.AlertDialog>
}

// A spreadsheet pastes tabs between its cells, and then a name may have a comma in it.
fn read_recruit(line: Str) -> Recruit? {
  var cells = line.split(if line.has('\t') { '\t' } else { ',' }).list().map(cell => cell.trim())
  while cells.last() == "" { _ = cells.pop() }
  [number, name] = cells else return none

  // This is what tells a miner from a header.
  if not number.bytes.any(byte => byte.is_digit()) { return none }
  Recruit { username: number, name: try FullName.of(name) }
}

fn read_crew(text: Str) -> List<Recruit> {
  var recruits = List<Recruit>()
  for i, line in text.lines() {
    if line.is_blank() { continue }
    recruit = read_recruit(line) else fail calls.invalid(
      "Line {i + 1} needs just two things: a mine number with a digit in it, and a name.",
      field: "crew",
    )
    recruits.push(recruit)
  }

  if recruits.is_empty() {
    fail calls.invalid("List at least one miner.", field: "crew")
  }

  recruits
}

// One refusal mustn't lose the slips of those who were added before it.
fn add_crew(usernames: [Text], area_id: Text, crew: Text) -> Batch {
  recruits = read_crew(crew)
  var batch = Batch {}
  for i, recruit in recruits {
    if usernames.has(recruit.username) {
      batch.problems.push("{recruit.name}: Someone already signs in as {recruit.username}.")
      continue
    }

    details = Details { name: recruit.name, role: :miner, area_id: area_id }
    code = await Server.people.add(recruit.username, details) catch refusal {
      batch.problems.push("{recruit.name}: {refusal.message}")
      if refusal.kind is :invalid { continue }
      for skipped in recruits[i + 1..] { batch.problems.push("{skipped.name} wasn't added.") }
      break
    }

    batch.slips.push(Slip { name: recruit.name, username: recruit.username, code })
  }

  batch
}
