// The buttons and dialogs that act on a fix.
import calls { Seen }
import ../../src/fix_list { ListedFix, Offer }
import ../../src/fixes { Version }
import ./layout { Field }
import ./parts { FormDialog, FormFooter, Remark }

table offer_title(offer: Offer) -> Str {
  :mark_done => "Mark done"
  :reassign  => "Change owner or day"
  :drop      => "Drop"
}

// A dialog stays open if its fix changes, so that what was typed isn't lost.
pub view FixButtons(fix: ListedFix) {
  live decision = calls.deciding_on(fix.version)
  var chosen: Offer? = none

  if not fix.offers.is_empty() {
    <div class="row not-printed">
      for offer in fix.offers key offer {
        <button
          class.ghost={offer is :drop}
          aria-label="{offer_title(offer)}: {fix.outline.text}"
          on.click={@chosen = offer}
        >
          {offer_title(offer)}
        </button>
      }
    </div>
  }
  if @chosen is some(offer) {
    <FormDialog label={offer_title(offer)} on.close={@chosen = none}>
      match offer {
        :mark_done => <DoneForm fix={fix} seen={@decision.seen} on.close={@chosen = none}/>
        :reassign => <ReassignForm fix={fix} seen={@decision.seen} on.close={@chosen = none}/>
        :drop => <DropForm fix={fix} seen={@decision.seen} on.close={@chosen = none}/>
      }
    </FormDialog>
  }
}

view DoneForm(fix: ListedFix, seen: Seen<Version>, on.close) {
  <form
    on.submit={
      await Server.fixes.mark_done(seen, form)
      on.close()
    }
  >
    <hgroup><h2>"Mark this fix done"</h2><p>{fix.outline.text}</p></hgroup>
    <Remark label="What was done?" name="note"/>
    <FormFooter on.cancel={on.close()}>"It's done"</FormFooter>
  </form>
}

view ReassignForm(fix: ListedFix, seen: Seen<Version>, on.close) {
  live engineers = Server.fixes.owners()
  live outline = fix.outline

  <form
    on.submit={
      await Server.fixes.reassign(seen, form)
      on.close()
    }
  >
    <hgroup><h2>"Change the owner or the due day"</h2><p>{@outline.text}</p></hgroup>
    <label>
      "Owner"
      <select name="owner_id" value={@outline.owner_id}>
        <option value={@outline.owner_id}>{@outline.owner}</option>
        for engineer in @engineers else [] if engineer.id != @outline.owner_id {
          <option value={engineer.id}>{engineer.name}</option>
        }
      </select>
    </label>
    <Field label="Due day" name="due" type="date" value="{@outline.due}" required/>
    <FormFooter on.cancel={on.close()}>"Save"</FormFooter>
  </form>
}

view DropForm(fix: ListedFix, seen: Seen<Version>, on.close) {
  <form
    on.submit={
      await Server.fixes.drop(seen, form)
      on.close()
    }
  >
    <hgroup><h2>"Drop this fix for good"</h2><p>{fix.outline.text}</p></hgroup>
    <Remark label="Why is it being dropped?" name="reason"/>
    <FormFooter on.cancel={on.close()} is_destructive={true}>"Drop it"</FormFooter>
  </form>
}
