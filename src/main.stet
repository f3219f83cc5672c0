// An HTTP service that divides up the judging of a contest. NOTES.md lists the rules that must
// always hold, and README.md says what makes sure of each.
import cores
import settings
import system
import server/config
import server/http
import server/saved_state
import ./access
import ./categories
import ./dropouts
import ./events
import ./judges
import ./judging
import ./privacy
import ./projects
import ./reports
import ./state { database }
import ./withdrawals

fn add_routes(edit router: http.Router<Text>) {
  events.add_routes(edit router)
  categories.add_routes(edit router)
  judges.add_routes(edit router)
  dropouts.add_routes(edit router)
  projects.add_routes(edit router)
  withdrawals.add_routes(edit router)
  judging.add_routes(edit router)
  reports.add_routes(edit router)
  router.health("/healthz", () => true)
}

pub fn main() {
  system.private_file_modes()  // so that this machine's other users can't read what it saves
  host = settings.host("HOST") else "127.0.0.1"
  port = settings.port("PORT") else 8080
  organizers = config.tokens_from_env("ORGANIZER_TOKENS")
  http_config = http.Config {
    max_body: 65_536,
    cpu: 5s,  // Assigning the largest event can take longer than the default allows.
    staff_role: access.organizer_role,
    logged_params: ["event_id", "judge_id", "project_id"],
  }

  // Check the settings first, since opening the data may upgrade it, and that can't be undone.
  http_config.validate(host)
  with saved_state.Store = database.open() {
    cores.each(config.core_count(port), _ => {
      http.serve(
        host,
        port,
        http_config,
        request => access.sign_in(organizers, request),
        http.coded_errors,
        add_routes,
        store: database.upkeep(),
      )
    })
  }
}
