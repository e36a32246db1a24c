// A service that rations a classroom's glaze ingredients. NOTES.md lists the rules that must always
// hold, and README.md says what checks each of them.

import cores
import settings
import system
import server/auth
import server/config
import server/http
import server/members
import server/saved_state
import ./accounts
import ./orders
import ./recipes
import ./shelf
import ./state { database, teacher_role }
import ./students
import ./teacher_reset
import ./terms

fn add_routes(edit router: http.Router<Text>) {
  accounts.add_routes(edit router)
  terms.add_routes(edit router)
  students.add_routes(edit router)
  recipes.add_routes(edit router)
  orders.add_routes(edit router)
  shelf.add_routes(edit router)
  router.health("/healthz", () => true)
}

fn sign_in(request: http.SignInRequest) -> auth.SignIn<Text> {
  members.identify_caller(request, database.members())
}

// HOSTS lists the names that the server answers to, and DATA is the folder for its data.
pub fn main() {
  system.private_file_modes()  // so that this machine's other users can't read what it saves
  host = settings.host("HOST") else "127.0.0.1"
  port = settings.port("PORT") else 8080

  http_config = http.Config {
    max_body: 65_536,
    staff_role: teacher_role,
    logged_params: ["id"],  // The log shows each write's :id, so it mustn't be a secret.
  }

  // Check the settings first, since opening the data may upgrade it, and that can't be undone.
  http_config.validate(host)
  with saved_state.Store = database.open() {
    // A reset adds nobody, or a mistyped name would leave the leaked password working.
    if teacher_reset.is_wanted() {
      teacher_reset.run()
    } else {
      members.add_admin_from_env("TEACHER_NAME", "TEACHER_PASSWORD", database, teacher_role)
    }

    cores.each(config.core_count(port), _ => {
      http.serve(
        host,
        port,
        http_config,
        sign_in,
        http.coded_errors,
        add_routes,
        store: database.upkeep(),
      )
    })
  }
}
