// The mine's work areas.
import calls { Edit }
import fields
import extra/text_order
import server/backend { Tx, User }
import ../share/text_key
import ./access
import ./state { Area, State }

pub type AreaName = state.AreaName

pub data ListedArea { key id: Text, name: AreaName, crew_size: Int, is_retired: Bool }

pub ListedArea is fields.Fields

pub fn describe(db: State, id: Str) -> ListedArea {
  area = db.areas.get(id) else panic("a work area is never removed")
  ListedArea { id, name: area.name, crew_size: crew_size(db, id), is_retired: area.is_retired }
}

pub fn describe_in_order(db: State, ids: [Text]) -> List<ListedArea> {
  claim is_permutation(result.map(area => area.id), ids)

  var listed = ids.map(id => describe(db, id))
  spec unsorted = listed
  prove unsorted.map(area => area.id) == ids
  text_order.sort_by(edit listed, area => area.name)
  prove is_permutation(listed, unsorted)
  proof permutation_map(listed, unsorted, area => area.id)
  listed
}

pub inline fn name_of(db: State, id: Str) -> Text {
  db.areas.get(id)?.name else panic("a work area is never removed")
}

// Returns the name of the area where this person works, if they've been given one.
pub fn workplace_of(db: State, user_id: Str) -> Text? {
  db.postings.get(user_id).map(posting => name_of(db, posting.area_id))
}

pub fn crew_size(db: State, id: Str) -> Int { db.postings.count_by(it => it.area, id) }

pub fn check_in_use(db: State, id: Str) {
  area = find(db, id)
  if area.is_retired { fail calls.invalid("{area.name} has been retired.") }
}

fn find(db: State, id: Str) -> Area {
  db.areas.get(id) else fail calls.not_found("There's no such work area.")
}

fn check_name_is_free(db: State, id: Str, name: Str) {
  if db.areas.all_with_key(it => it.name, text_key.of(name)).keys().any(holder => holder != id) {
    fail calls.invalid("There's already a work area with that name.", field: "name")
  }
}

export query list(user: User, db: State) -> List<ListedArea> {
  access.permit(user.role, :keep_roster)
  describe_in_order(db, db.areas.all().keys())
}

export mutation add(user: User, edit db: State, edit tx: Tx, name: AreaName) -> Text {
  access.permit(user.role, :keep_roster)
  id = tx.new_id()
  check_name_is_free(db, id, name)
  db.areas.insert(id, Area { name })
  id
}

export mutation rename(user: User, edit db: State, id: Text, change: Edit<AreaName>) -> AreaName {
  access.permit(user.role, :keep_roster)
  area = find(db, id)
  name = change.over(area.name)
  check_name_is_free(db, id, name)
  db.areas.put(id, Area { ..area, name })
  name
}

export mutation set_retired(user: User, edit db: State, id: Text, is_retired: Bool) {
  access.permit(user.role, :keep_roster)
  area = find(db, id)
  if is_retired and crew_size(db, id) > 0 {
    fail calls.invalid("Miners still work in {area.name}. Move them on the People screen first.")
  }

  db.areas.put(id, Area { ..area, is_retired })
}
