// The visit to one place: who is going, and what they found.
import drafts
import editing { Draft }
import locale
import ../../src/results { Place }
import ../../src/survey { NoteText }
import ../../src/visits { Visit }
import ./parts { Remark }

pub view VisitStatus(visit: Visit) {
  if visit.visitor is some(visitor) {
    <span class="badge primary">"{visitor.name} is going"</span>
  } else if visit.notes.is_empty() {
    <span class="badge warning">"Not visited yet"</span>
  } else {
    <span class="badge success">"Visited"</span>
  }
}

pub view VisitLog(id: Str, place: Place) {
  live visit = place.visit
  var is_recording = false

  for note in @visit.notes {
    <div class="note">
      <p>{note.text}</p>
      <small class="muted">"{note.author} · {locale.date(note.day)}"</small>
    </div>
  }
  if @is_recording {
    <NoteForm id={id} place={place} on.close={@is_recording = false}/>
  } else if @visit.may_visit or @visit.visitor?.may_release == true {
    <div class="row not-printed">
      if @visit.may_visit and @visit.visitor is none {
        <button
          aria-label="I'll go to {place.area}"
          on.click={await Server.visits.take_on(id, place.area_id)}
        >
          "I'll go"
        </button>
      }
      if @visit.may_visit {
        <button aria-label="Record a visit to {place.area}" on.click={@is_recording = true}>
          "Record a visit"
        </button>
      }
      if @visit.visitor is some(visitor) and visitor.may_release {
        <button
          class="ghost"
          aria-label="Release the visit to {place.area}"
          on.click={await Server.visits.release(id, place.area_id, visitor.id)}
        >
          "Release the visit"
        </button>
      }
    </div>
  }
}

view NoteForm(id: Str, place: Place, on.close) {
  var draft = Draft<NoteText>.blank()

  <form
    edits={edit @draft}
    key={place.area_id}
    on.submit={
      await Server.visits.record(id, place.area_id, form)
      form.reset()
      on.close()
    }
  >
    <Remark label="What did you find, and what will be done?" value={edit @draft}/>
    <drafts.Autosave name="note {place.area_id}"/>
    <div class="row">
      <button class="primary">"Save note"</button>
      <button
        type="button"
        on.click={
          form.reset()
          on.close()
        }
      >
        "Cancel"
      </button>
    </div>
  </form>
}
