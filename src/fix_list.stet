// The fixes as they're shown, to anyone who has signed in.
import fields
import time
import extra/text_order
import server/backend { Now, User }
import server/members { Members }
import ../share/mine_time
import ../share/text_key
import ./access
import ./account
import ./areas
import ./fix { Assignment, Event, Fix, Status }
import ./fixes { Version }
import ./reading { Reading, Said }
import ./state { State, database }
import ./survey { Question, Survey, Topic }

pub type FixState = open | done | worked | dropped

// Where a fix stands now.
pub data Outline {
  key id: Text,
  text: Text,
  target: Int,
  owner_id: Text,
  owner: Text,
  due: time.Date,
  state: FixState,
  has_failed: Bool,
  is_overdue: Bool,
  needs_owner: Bool,
}

pub data Charge { owner: Text, due: time.Date }

pub type Step =
  | raised(author: Text, charge: Charge)
  | reassigned(author: Text, from: Charge, to: Charge)
  | done(author: Text, note: Text)
  | dropped(author: Text, reason: Text)
  | judged(said: Said, due_again: time.Date?)

pub data Line { key number: Int, at: Moment, step: Step }

// What the reader may do to a fix now.
pub type Offer = mark_done | reassign | drop

// `history` has the oldest first.
pub data ListedFix {
  version: Version,
  outline: Outline,
  area: Text,
  question: Text,
  topic: Topic,
  original: Said,
  history: List<Line>,
  offers: List<Offer>,
  may_ask_again: Bool,
}

pub ListedFix is fields.Fields

pub data Choice { key id: Text, name: Text }

// An empty list lets everything through.
pub data Filter {
  area_ids: List<Text> = [],
  owner_ids: List<Text> = [],
  states: List<FixState> = [],
}

pub type PageSize = Int where it >= 1

// `total` counts every page of those that the filter lets through. `areas` and `owners` are what
// there is to filter by, and `own_area_id` is where the reader works, if they're a miner.
pub data FixesPage {
  rows: List<ListedFix>,
  total: Int,
  areas: List<Choice>,
  owners: List<Choice>,
  own_area_id: Text?,
}

// Fixes are never removed, so they're sent a page at a time. A page past the end gives the last.
// With no filter, a miner gets their own area.
export query list(
  user: User,
  now: Now,
  filter: Filter?,
  page: Int,
  page_size: PageSize,
) -> FixesPage {
  (db, members) = (database.state(), database.members())
  own_area_id = db.postings.get(user.id)?.area_id
  wanted = filter else Filter { area_ids: if own_area_id is some(id) { [id] } else { [] } }

  var found = db.fixes.all().to_list()
  var area_ids = Set.of(found.map(((_, fix)) => copy fix.terms.area_id))
  if own_area_id is some(id) { area_ids.add(id) }
  area_choices = by_name(area_ids.keys().map(id => Choice { id, name: areas.name_of(db, id) }))
  assignments = Map.of(found, ((_, fix)) => (copy fix.assignment.owner_id, copy fix.assignment))
  owners = by_name(assignments.map((id, it) => Choice { id, name: owner_name(db, it) }))

  // The page drops a value that isn't on offer, as when an owner's last fix has gone to another.
  wanted_areas = wanted.area_ids.filter(id => area_ids.has(id))
  wanted_owners = wanted.owner_ids.filter(id => assignments.has(id))
  found.retain(((_, fix)) => {
    (wanted_areas.is_empty() or wanted_areas.has(fix.terms.area_id))
      and (wanted_owners.is_empty() or wanted_owners.has(fix.assignment.owner_id))
      and (wanted.states.is_empty() or wanted.states.has(state_of(fix.status)))
  })

  found.sort_by(((_, fix)) => place_in_list(fix))
  pages_before = min(max(page, 1) - 1, max(found.size - 1, 0) / page_size)
  rest = found[pages_before * page_size..]
  FixesPage {
    rows: rest[..min(page_size, rest.size)].map(
      ((id, fix)) => describe(db, members, user, now, id, fix)
    ),
    total: found.size,
    areas: area_choices,
    owners,
    own_area_id,
  }
}

// The latest change to a fix that isn't open is the one that made it done, or finished it.
fn place_in_list(fix: Fix) -> (Int, Int) {
  match fix.status {
    :open(_) => (0, fix.assignment.due.start_of_day().ms())
    :done(_) => (1, fix.changed_at.ms())
    :worked | :dropped => (2, -fix.changed_at.ms())
  }
}

fn by_name(take choices: List<Choice>) -> List<Choice> {
  text_order.sort_by(edit choices, it => it.name)
  choices
}

export query one(user: User, now: Now, id: Text) -> ListedFix {
  db = database.state()
  describe(db, database.members(), user, now, id, fixes.find(db, id))
}

// The unfinished fix that keeps another from being raised on a finding, by where it's shown.
pub type Obstacle = here | beside_twin(fix_id: Text) | in_other_survey(fix_id: Text)

// `fixes` were raised on the finding or judged by it.
pub data FindingFixes { fixes: List<Outline> = [], obstacle: Obstacle? = none }

// `by_area` goes by the area's id and then the question's, and leaves out a finding with neither a
// fix nor an obstacle.
pub data SurveyFixes {
  survey_id: Text,
  may_raise: Bool,
  by_area: Map<Text, Map<Text, FindingFixes>> = Map(),
}

fn SurveyFixes.finding(edit self, area_id: Str, question_id: Str) -> edit FindingFixes {
  @by_area.get_or_insert(area_id, Map()).get_or_insert(question_id, FindingFixes {})
}

export query in_results(user: User, now: Now, survey_id: Text) -> SurveyFixes {
  (db, members) = (database.state(), database.members())
  survey = access.survey(db, user, survey_id)
  shown = shown_in(db, survey_id)
  var found = SurveyFixes { survey_id, may_raise: access.allows(user.role, :raise_fix) }
  for id, question_id in shown {
    fix = fixes.find(db, id)
    found.finding(fix.terms.area_id, question_id).fixes.push(outline(db, members, now, id, fix))
  }

  for question in survey.questions { add_obstacles(edit found, db, survey, question, shown) }
  found
}

// Maps each fix that the survey's results show to the question that it's beside. Those that the
// survey judged come first, since they're older than any that was raised on it.
fn shown_in(db: State, survey_id: Str) -> Map<Text, Text> {
  var shown = Map<Text, Text>()
  for ((id, _), entry) in db.fix_history.all_with_key(it => it.judge, survey_id).to_list() {
    if entry.event is :judged(reading, _) { shown[id] = reading.question_id }
  }

  for (id, fix) in db.fixes.all_with_key(it => it.survey, survey_id).to_list() {
    shown[id] = fix.terms.original.question_id
  }

  shown
}

fn add_obstacles(
  edit found: SurveyFixes,
  db: State,
  survey: Survey,
  question: Question,
  shown: Map<Text, Text>,
) {
  key = text_key.of(question.wording.text)
  for area_id in survey.setup.area_ids {
    // Only twins can have more than one (older_data.stet).
    ids = db.fixes.all_with_key(it => it.unfinished, (area_id, key)).keys()
    first = ids.first() else continue
    found.finding(area_id, question.id).obstacle = if ids.any(id => shown.get(id) == question.id) {
      :here
    } else if shown.has(first) {
      :beside_twin(first)
    } else {
      :in_other_survey(first)
    }
  }
}

// `overdue` counts some of those that are `open`.
pub data Workload { owner_id: Text, open: Int, overdue: Int }

// Only an engineer has one.
export query workload(user: User, db: State, now: Now) -> Workload? {
  if not access.allows(user.role, :own_fix) { return none }
  open = db.fixes.all_with_key(it => it.open_for, user.id).values()
  Workload { owner_id: user.id, open: open.size, overdue: open.count(fix => is_overdue(fix, now)) }
}

fn describe(db: State, members: Members, user: User, now: Moment, id: Str, fix: Fix) -> ListedFix {
  ListedFix {
    version: Version { id, revision: fix.revision },
    outline: outline(db, members, now, id, fix),
    area: areas.name_of(db, fix.terms.area_id),
    question: fix.terms.question,
    topic: fix.terms.topic,
    original: said(db, fix.terms.original),
    history: db.fix_history.all()
      .under(id)
      .to_list()
      .map(((key, entry)) => Line { number: key.1, at: entry.at, step: step(db, entry.event) }),
    offers: Offer.all.filter(offer => is_offered(user, fix, offer)),
    may_ask_again: fix.status is :done(_) and access.allows(user.role, :run_surveys),
  }
}

fn outline(db: State, members: Members, now: Moment, id: Str, fix: Fix) -> Outline {
  Outline {
    id,
    text: fix.terms.text,
    target: fix.terms.target,
    owner_id: fix.assignment.owner_id,
    owner: owner_name(db, fix.assignment),
    due: fix.assignment.due,
    state: state_of(fix.status),
    has_failed: fix.status is :open(true),
    is_overdue: is_overdue(fix, now),
    needs_owner: fix.status is :open(_)
      and not access.may_own_fix(members.get(fix.assignment.owner_id)),
  }
}

table state_of(status: Status) -> FixState {
  :open(_) => :open
  :done(_) => :done
  :worked  => :worked
  :dropped => :dropped
}

fn is_overdue(fix: Fix, now: Moment) -> Bool {
  fix.status is :open(_) and now >= mine_time.end_of(fix.assignment.due)
}

fn owner_name(db: State, assignment: Assignment) -> Text {
  db.names.get(assignment.owner_id) else assignment.owner_name
}

fn is_offered(user: User, fix: Fix, offer: Offer) -> Bool {
  may_manage = access.allows(user.role, :manage_fixes)
  match offer {
    :mark_done => access.owns(user, fix) and fix.status is :open(_)
    :reassign => may_manage and fix.status is :open(_)
    :drop => may_manage and not fix.is_finished()
  }
}

fn said(db: State, reading: Reading) -> Said {
  survey = db.surveys.get(reading.survey_id) else panic("a closed survey is never deleted")
  Said { title: survey.setup.title, reading }
}

fn charge(db: State, assignment: Assignment) -> Charge {
  Charge { owner: owner_name(db, assignment), due: assignment.due }
}

fn step(db: State, event: Event) -> Step {
  match event {
    :raised(author_id, assignment) =>
      :raised(account.name_of(db, author_id), charge(db, assignment))
    :reassigned(author_id, from, to) =>
      :reassigned(account.name_of(db, author_id), charge(db, from), charge(db, to))
    :done(author_id, note) => :done(account.name_of(db, author_id), note)
    :dropped(author_id, reason) => :dropped(account.name_of(db, author_id), reason)
    :judged(reading, due_again) => :judged(said(db, reading), due_again)
  }
}
