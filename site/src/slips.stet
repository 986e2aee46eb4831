// The slips of paper with which people sign in for the first time.
import browser { window }
import icons { Icon }
import widgets/dialog

pub data Slip { name: Text, key username: Text, code: Text }

// `problems` says who wasn't added, and why.
pub data Batch { slips: List<Slip> = [], problems: List<Text> = [] }

// The server shows a code only once, so a stray click outside mustn't close this.
pub view SlipsDialog(batch: Batch, on.close) {
  <dialog.AlertDialog aria-label="Sign-in slips" class="slips" on.close={on.close()}>
    <div class="stack">
      <hgroup class="not-printed">
        <h2>{batch.slips.size.with_noun("sign-in slip", "sign-in slips")}</h2>
        <p>
          "Print or copy these now, since they aren't shown again. Hand each one over in person."
        </p>
      </hgroup>
      for i, problem in batch.problems key i { <p class="alert warning not-printed">{problem}</p> }
      for slip in batch.slips { <SlipCard slip={slip}/> }
      <div class="row not-printed">
        <button class="end" on.click={Window.print()}><Icon name={icons.printer}/>"Print"</button>
        <button class="primary" on.click={on.close()}>"Done"</button>
      </div>
    </div>
  </dialog.AlertDialog>
}

view SlipCard(slip: Slip) {
  var site = window.origin

  <div class="slip">
    <strong>{slip.name}</strong>
    <p>"Open " <b>"{@site}/welcome"</b> " within a week, and enter this code:"</p>
    <code>{slip.code}</code>
    <p>"Choose a password. Then sign in as " <b>{slip.username}</b> "."</p>
  </div>
}
