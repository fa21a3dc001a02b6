// Compares garment shipments with a factory's declared capacity, and finds the periods in which
// the output couldn't have been made as declared. NOTES.md lists the rules that must always hold.

import cores
import settings
import system
import server/config
import server/http
import server/private_rows
import server/saved_state
import ./access
import ./auditing
import ./evasion
import ./factories
import ./history
import ./innocence
import ./inspections
import ./keys
import ./orders
import ./staffing
import ./state { admin_role, database }

// A factory's rows can be read only by a caller whom src/access.stet has admitted, and by the
// rules, which show them to nobody.
claim never uses private_rows.read_as except [
  access.viewer_for,
  access.writer_for,
  state.State.rules,
]

fn add_routes(edit router: http.Router<Text>) {
  keys.add_routes(edit router)
  factories.add_routes(edit router)
  staffing.add_routes(edit router)
  orders.add_routes(edit router)
  inspections.add_routes(edit router)
  auditing.add_routes(edit router)
  history.add_routes(edit router)
  router.health("/healthz", () => true)
}

// The brand imports every factory's records with one API key.
const store_options = saved_state.Options { max_idempotency_keys_per_caller: 1_000_000 }

pub fn main() {
  system.private_file_modes()  // so that this machine's other users can't read what it saves
  host = settings.host("HOST") else "127.0.0.1"
  port = settings.port("PORT") else 8080
  admins = config.tokens_from_env("ADMIN_TOKENS")
  http_config = http.Config {
    max_body: 65_536,
    staff_role: admin_role,
    logged_params: ["factory", "order", "kind", "id", "date"],
  }

  // Check the settings first, since opening the data may upgrade it, and that can't be undone.
  http_config.validate(host)
  with saved_state.Store = database.open(store_options) {
    cores.each(config.core_count(port), _ => {
      http.serve(
        host,
        port,
        http_config,
        request => keys.sign_in(admins, request),
        http.coded_errors,
        add_routes,
        store: database.upkeep(),
      )
    })
  }
}
