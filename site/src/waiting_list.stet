// The miners who can't answer until a second person confirms them, crew by crew.
import calls
import widgets/dialog
import widgets/toasts
import ../../src/waits { WaitingMiner }

pub view WaitingList(miners: List<WaitingMiner>) {
  live area_names = Set.of(miners.map(area_name)).keys().sorted()

  if not miners.is_empty() {
    <section class="waiting">
      <hgroup>
        <h2>"Waiting to be confirmed"</h2>
        <p>
          "These miners can't answer until an admin confirms them, or a safety officer who made none of their changes."
        </p>
      </hgroup>
      for area in @area_names {
        <WaitingCrew area={area} miners={miners.filter(miner => area_name(miner) == area)}/>
      }
    </section>
  }
}

fn area_name(miner: WaitingMiner) -> Text { miner.area else "No work area" }

view WaitingCrew(area: Str, miners: List<WaitingMiner>) {
  var unticked_ids = List<Text>()
  live chosen = miners.filter(miner => miner.may_confirm and not @unticked_ids.has(miner.id))
  live decision = calls.deciding_on(@chosen)
  live how_many = @chosen.size.with_noun("miner", "miners")

  fn confirm() {
    question = "Confirm {@how_many} in {area}?"
    detail =
      "Only confirm a miner who you know is real, works there, and was handed their own slip."
    if await dialog.confirm(question, detail: detail, accept: "Yes, confirm") {
      done = "Confirmed {@how_many}."
      await Server.waits.confirm(@decision.seen)
      toasts.show(done, kind: :success)
    }
  }

  fn tick(id: Str, is_ticked: Bool) {
    if is_ticked { @unticked_ids.retain(other => other != id) } else { @unticked_ids.push(id) }
  }

  <article class="card">
    <div class="row">
      <h3>{area}</h3>
      if miners.any(miner => miner.may_confirm) {
        <button
          class="end"
          aria-label="Confirm {@how_many} in {area}"
          disabled={@chosen.is_empty()}
          on.click={await confirm()}
        >
          "Confirm {@how_many}"
        </button>
      }
    </div>
    <ul class="list">
      for miner in miners {
        <li>
          <div>"{miner.name} ({miner.username})"<small>{miner.changes.join(" · ")}</small></div>
          if miner.may_confirm {
            <input
              type="checkbox"
              aria-label="Include {miner.name}"
              checked={not @unticked_ids.has(miner.id)}
              on.change={tick(miner.id, checked)}
            />
          } else {
            <span class="badge warning">"Needs someone else"</span>
          }
        </li>
      }
    </ul>
  </article>
}
