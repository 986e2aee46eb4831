// The mine's work areas.
import calls
import unicode
import extra/text_order
import server/backend { Tx, User }
import ./access
import ./state { Area, State }

pub type AreaName = state.AreaName

pub data ListedArea { key id: Text, name: AreaName }

export query list(user: User, db: State) -> List<ListedArea> {
  access.permit(user.role, :keep_roster)
  var listed = db.areas.all().map(row => ListedArea { id: row.key(), name: row.value().name })
  text_order.sort_by(edit listed, area => area.name)
  listed
}

export mutation add(user: User, edit db: State, edit tx: Tx, name: AreaName) -> Text {
  access.permit(user.role, :keep_roster)
  if db.areas.find(it => it.name, unicode.name_key(name)) is not none {
    fail calls.invalid("There's already a work area with that name.", field: "name")
  }

  id = tx.new_id()
  db.areas.insert(id, Area { name })
  id
}
