// An HTTP store that factors laptop setups into shared layers of files. README.md describes the
// routes, and NOTES.md lists the rules that must always hold.
import cores
import settings
import system
import server/auth
import server/config
import server/http
import server/saved_state
import ./contents
import ./layers
import ./publications
import ./setups
import ./state { database }
import ./top_ups
import ./visits

const technician_role = 0
const staff_role = 1

data Callers { staff: config.Tokens, technicians: config.Tokens }

fn read_callers() -> Callers {
  staff = config.tokens_from_env("STAFF_TOKENS")
  technicians = config.tokens_from_env("TECHNICIAN_TOKENS")
  if staff.overlaps(technicians) {
    fail settings.invalid("TECHNICIAN_TOKENS", "has a token that's also in STAFF_TOKENS")
  }

  Callers { staff, technicians }
}

fn sign_in(callers: Callers, request: http.SignInRequest) -> auth.SignIn<Text> {
  if auth.verify_token(request.bearer(), callers.staff) is some(proof) {
    return auth.by_proof(proof, staff_role)
  }

  auth.by_proof(auth.verify_token(request.bearer(), callers.technicians), technician_role)
}

fn add_routes(edit router: http.Router<Text>) {
  // Only staff can call a route that saves anything.
  claim before http.Router.adds(_, route, _) { route.entry is :staff or not route.writes }

  // Only the health check is open to a caller who hasn't signed in.
  claim before http.Router.adds(_, route, _) {
    route.entry is :staff | :credential or route.text == "GET /healthz"
  }

  contents.add_routes(edit router)
  setups.add_routes(edit router)
  publications.add_routes(edit router)
  layers.add_routes(edit router)
  visits.add_routes(edit router)
  top_ups.add_routes(edit router)
  router.health("/healthz", () => true)
}

fn main() {
  system.private_file_modes()  // so that this machine's other users can't read what it saves
  host = settings.host("HOST") else "127.0.0.1"
  port = settings.port("PORT") else 8080
  data = settings.path("DATA") else "data"
  callers = read_callers()
  http_config = http.Config { max_body: 1 << 20, staff_role }

  // Check the settings first, since opening the data may upgrade it, and that can't be undone.
  http_config.validate(host)

  // A publication is one change, and can list 250,000 files for each of its setups.
  with saved_state.Store = database.open(saved_state.Options { max_change_bytes: 1 << 30 }) {
    with settings.Given = settings.give(contents.Folder.open(data)) {
      cores.each(config.core_count(port), _ => {
        http.serve(
          host,
          port,
          http_config,
          request => sign_in(callers, request),
          http.coded_errors,
          add_routes,
          store: database.upkeep(),
        )
      })
    }
  }
}
