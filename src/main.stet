// Publishes wholesale phone rates by dialing prefix, and gives each customer notice of increases.
import cores
import settings
import system
import server/config
import server/http
import server/saved_state
import server/slots
import ./access
import ./customers
import ./drafts
import ./keys
import ./lookup
import ./midnight
import ./notices
import ./parameters
import ./previews
import ./privacy  // Nothing calls it, but this makes its proofs part of the program.
import ./publishing
import ./review
import ./state { database }
import ./switches
import ./wire

// Every reply that lists a sheet's rows or changes puts them in order. Such replies have to take
// turns, or a crowd of them would run out of memory and time together.
claim before wire.in_dialing_order(_) inside slots.run_when_free { true }

// No route succeeds or saves anything until it has checked for parameters that it doesn't take.
claim before http.route_answers(_, _, answer) inside http.run_route {
  answer is :refused(_) or parameters.refuse_all_but returned _
}

claim before saved_state.Database.write(_) inside http.run_route {
  parameters.refuse_all_but returned _
}

spec fn is_for_manager_or_reader(route: Str) -> Bool {
  route == "GET /keys"
    or route == "GET /customers/:customer"
    or route == "GET /customers/:customer/rate"
    or route == "GET /customers/:customer/deck"
    or route == "GET /customers/:customer/schedule"
    or route == "GET /customers/:customer/notices"
    or route == "GET /customers/:customer/notices/:version"
    or route == "GET /customers/:customer/notices/:version/sheet"
}

fn add_routes(edit router: http.Router<Text>) {
  // A `Reader` can't write, so these are the only routes that can take one. Each that does needs
  // its proof in privacy.stet.
  claim before http.Router.adds(_, route, _) {
    route.entry is :staff
      or route.text == "GET /healthz"
      or (route.entry is :credential and (route.writes or is_for_manager_or_reader(route.text)))
  }

  customers.add_routes(edit router)
  drafts.add_routes(edit router)
  keys.add_routes(edit router)
  lookup.add_routes(edit router)
  notices.add_routes(edit router)
  previews.add_routes(edit router)
  publishing.add_routes(edit router)
  review.add_routes(edit router)
  switches.add_routes(edit router)
  router.health("/healthz", () => true)
}

fn main() {
  system.private_file_modes()  // so that this machine's other users can't read what it saves
  host = settings.host("HOST") else "127.0.0.1"
  port = settings.port("PORT") else 8080
  managers = config.tokens_from_env("MANAGER_TOKENS")
  http_config = http.Config { max_body: 65_536, staff_role: access.analyst_role }

  // Check the settings first, since opening the data may upgrade it, and that can't be undone.
  http_config.validate(host)
  with saved_state.Store = database.open(), midnight.Saving = midnight.ChangesUnderWay.new() {
    cores.each(config.core_count(port), _ => {
      http.serve(
        host,
        port,
        http_config,
        request => access.sign_in(managers, request),
        http.coded_errors,
        add_routes,
        store: database.upkeep(),
      )
    })
  }
}
