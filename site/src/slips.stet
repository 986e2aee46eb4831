// The slips of paper with which people sign in for the first time.
import browser { window }
import icons { Icon }
import router
import widgets/dialog

pub data Slip { name: Text, username: Text, key code: Text }

// `problems` says who wasn't added, and why.
pub data Batch { slips: List<Slip> = [], problems: List<Text> = [] }

// The server gives out a code only once. So slips belong to no screen or dialog, which may have
// gone by the time that they come, and only Done puts them away.
var shown = Batch {}

pub fn show(batch: Batch) {
  @shown.slips.extend(batch.slips)
  @shown.problems.extend(batch.problems)
}

// The layout draws this once.
pub view NewSlips() {
  if @shown != (Batch {}) {
    <SlipsDialog batch={@shown} on.done={@shown = Batch {}}/>
  }
}

view SlipsDialog(batch: Batch, on.done) {
  task ask_first {
    await router.ask_before_leaving("These slips aren't shown again. Leave anyway?")
  }

  <dialog.AlertDialog aria-label="Sign-in slips" class="slips" on.close={}>
    <div class="stack">
      <hgroup class="not-printed">
        <h2>{batch.slips.size.with_noun("sign-in slip", "sign-in slips")}</h2>
        <p>
          "Print or copy these now, since they aren't shown again. Hand each one over in person."
        </p>
      </hgroup>
      for i, problem in batch.problems key i { <p class="alert warning not-printed">{problem}</p> }
      for slip in batch.slips { <SlipCard slip={slip}/> }
      <div class="row not-printed">
        <button class="end" on.click={Window.print()}><Icon name={icons.printer}/>"Print"</button>
        <button class="primary" on.click={on.done()}>"Done"</button>
      </div>
    </div>
  </dialog.AlertDialog>
}

view SlipCard(slip: Slip) {
  var site = window.origin

  <div class="slip">
    <strong>{slip.name}</strong>
    <p>"Open " <b>"{@site}/welcome"</b> " within a week, and enter this code:"</p>
    <code>{slip.code}</code>
    <p>"Choose a password. Then sign in as " <b>{slip.username}</b> "."</p>
  </div>
}
