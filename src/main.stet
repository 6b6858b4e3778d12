// A library of knitting charts. NOTES.md lists the rules that must always hold, and
// state_rules.stet enforces those about stored data at every change.

import cores
import semaphore
import settings
import system
import server/attachments
import server/auth
import server/config
import server/http
import server/members
import server/saved_state
import ./accounts
import ./charts
import ./families
import ./layout_routes
import ./near_matches
import ./near_search
import ./photos
import ./shown_photo { Readers, max_readers }
import ./state { admin_role, database, moderator_role }

fn add_routes(edit router: http.Router<Text>) {
  accounts.add_routes(edit router)
  charts.add_routes(edit router)
  layout_routes.add_routes(edit router)
  photos.add_routes(edit router)
  families.add_routes(edit router)
  near_matches.add_routes(edit router)
  near_search.run_in_background(edit router)
  router.health("/healthz", () => true)
}

fn sign_in(request: http.SignInRequest) -> auth.SignIn<Text> {
  members.identify_caller(request, database.members())
}

fn main() { serve(photos.max_bytes_per_member) }

// HOSTS lists the names that the server answers to, and DATA is the folder for its data.
pub fn serve(photo_quota: Size) {
  system.private_file_modes()  // so that this machine's other users can't read what it saves
  host = settings.host("HOST") else "127.0.0.1"
  port = settings.port("PORT") else 8080

  http_config = http.Config {
    max_body: 65_536,
    staff_role: moderator_role,
    logged_params: ["id"],  // The log shows each write's :id, so it mustn't be a secret.
  }

  // Check the settings first, since opening the data may upgrade it, and that can't be undone.
  http_config.validate(host)
  files = attachments.Options { max_bytes_per_owner: photo_quota }
  with saved_state.Store = database.open(saved_state.Options { files }),
      Readers = semaphore.Semaphore.new(max_readers) {
    members.add_admin_from_env("ADMIN_NAME", "ADMIN_PASSWORD", database, admin_role)
    cores.each(config.core_count(port), _ => {
      http.serve(
        host,
        port,
        http_config,
        sign_in,
        http.coded_errors,
        add_routes,
        store: database.upkeep(),
      )
    })
  }
}
