// Clear Sky Tile Picker stores satellite tiles, and assembles a customer's field from clear ones
// that were taken close together in time. NOTES.md lists the rules that must always hold.

import cores
import settings
import system
import server/attachments
import server/auth
import server/config
import server/http
import server/members
import server/private_rows
import server/saved_state
import ./access
import ./accounts
import ./manifests
import ./orders
import ./state { admin_role, database }
import ./tiles

// A saved manifest can only be read for its customer. That takes this claim and those in
// access.stet. The rules read it too, but only to refuse a change.
claim never uses private_rows.read_as except [
  access.viewer_for,
  access.writer_for,
  state.State.rules,
]

// The archive is the company's own, so only memory and the disk limit what its stations may upload.
const store_options = saved_state.Options {
  max_idempotency_keys_per_caller: system.no_limit,
  files: attachments.Options {
    max_bytes_per_owner: system.no_limit,
    max_files_per_owner: system.no_limit,
  },
}

fn add_routes(edit router: http.Router<Text>) {
  accounts.add_routes(edit router)
  tiles.add_routes(edit router)
  orders.add_routes(edit router)
  manifests.add_routes(edit router)
  router.health("/healthz", () => true)
}

fn sign_in(request: http.SignInRequest) -> auth.SignIn<Text> {
  members.identify_caller(request, database.members())
}

fn main() {
  system.private_file_modes()  // so that this machine's other users can't read what it saves
  host = settings.host("HOST") else "127.0.0.1"
  port = settings.port("PORT") else 8080
  http_config = http.Config { max_body: 65_536, staff_role: admin_role, logged_params: ["id"] }

  // Check the settings first, since opening the data may upgrade it, and that can't be undone.
  http_config.validate(host)
  with saved_state.Store = database.open(store_options) {
    members.add_admin_from_env("ADMIN_NAME", "ADMIN_PASSWORD", database, admin_role)
    cores.each(config.core_count(port), _ => {
      http.serve(
        host,
        port,
        http_config,
        sign_in,
        http.coded_errors,
        add_routes,
        store: database.upkeep(),
      )
    })
  }
}
