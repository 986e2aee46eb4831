// Who may see and do what. Queries and mutations ask these functions, and don't test the user
// themselves.
import calls
import server/backend { User }
import ./roles { Role }

pub fn permit_keeping_areas(user: User) {
  if user.role < Role.staff.rank() {
    fail calls.forbidden("Only staff can keep the list of work areas.")
  }
}
