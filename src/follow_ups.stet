// Asking the crews again about fixes that are done.
import calls { Seen }
import server/backend { Tx, User }
import ../share/text_key
import ./access
import ./drafts
import ./fix { Terms }
import ./fixes { Version }
import ./state { State }
import ./survey { MinReplies, Question, Setup, Survey, Wording }

// Starts an ordinary draft, and returns its id. It changes no fix, and isn't tied to any.
export mutation ask_again(
  user: User,
  edit db: State,
  edit tx: Tx,
  seen: Seen<List<Version>>,
) -> Text {
  access.permit(user.role, :run_surveys)
  ticked = seen.value.map(version => fixes.find(db, version.id))
  seen.check_unchanged(
    List.filled_by(ticked.size, i => Version { ..seen.value[i], revision: ticked[i].revision }),
    message: "One of those fixes has changed since you looked. Look again.",
  )

  if not ticked.all(fix => fix.status is :done(_)) {
    fail calls.invalid("The crews can only be asked again about a fix that's done.")
  }

  min_replies = ticked.map(fix => original_minimum(db, fix.terms)).max()
    else fail calls.invalid("Tick at least one fix.")
  area_ids = Set.of(ticked.map(fix => copy fix.terms.area_id)).keys()
  drafts.check_areas(db, area_ids)
  wordings = wordings_for(ticked.map(fix => copy fix.terms))
  drafts.check_question_count(wordings.size)

  draft = Survey {
    setup: Setup { title: "Did the fixes work?", area_ids, min_replies },
    questions: wordings.map(wording => Question { id: tx.new_id(), wording }),
  }

  if not draft.has_no_id_twice() { panic("a new id is never in use") }
  id = tx.new_id()
  db.surveys.insert(id, draft)
  id
}

fn original_minimum(db: State, terms: Terms) -> MinReplies {
  db.surveys.get(terms.original.survey_id)?.setup.min_replies
    else panic("a closed survey is never deleted")
}

// Returns each question once, as the first of its fixes has it, in order of topic.
fn wordings_for(all_terms: [Terms]) -> List<Wording> {
  var by_key = Map<Text, Wording>()
  for terms in all_terms {
    first = Wording { topic: terms.topic, text: terms.question }
    edit wording = by_key.get_or_insert(text_key.of(terms.question), first)
    if not wording.only_in.has(terms.area_id) { wording.only_in.push(terms.area_id) }
  }

  by_key.values().sorted_by(it => Int(it.topic))
}
