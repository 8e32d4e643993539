// Plans a shearing gang's run across farms, and revises it for rain and for what was really shorn.
// README.md has the routes and the settings.
//
// What must never happen, and what stops it:
// - Someone changes another contractor's run. `State.rules` refuses that, whichever route tries.
// - Someone reads another contractor's run. Runs are `Private`. Only access.stet opens one for a
//   route, and `State.rules` to check a change. privacy.stet proves that replies don't depend on
//   other contractors' runs.
// - A farm is out of order, or a planned day is wet or over the tally. Every date comes from
//   `Run.stints`. Its claims and `Run.planned`'s rule those out, as do those of `Board.of`.
//   `State.rules` keeps a plan as it was made, apart from its addresses.
// - A closed day changes, though its count wasn't replaced or withdrawn. `State.rules` is proved to
//   rule that out.
// - A count after the run's end closes all of it. `State.rules` is proved to rule that out.
// - A count loses sheep, or makes some up. flocks.stet rules that out for a new count, and
//   run_model.tests compares any mix of changes with a plain model.
// - A run is later than it must be, or rain brings a farm forward. soonest.stet rules those out.
// - A farmer misses a change, or is emailed for nothing. `State.rules` is proved to tie each change
//   of an unfinished farm's dates to its letters, whichever route makes it, and to keep them until
//   they're settled.
// - A corrected farmer never hears that their farm has moved. `State.rules` is proved to rule that
//   out for a new address, and the claims of `correct_address` cover one that's unchanged too.
// - A waiting letter is cleared, or someone clears another's failed one. `State.rules` is proved to
//   rule both out.
// - A correction changes more than one address, or gives a letter to the wrong farmer.
//   `State.rules` is proved to rule both out, and `correction_keeps_board` covers the board.
// - A farmer's older letter follows a newer one. Only their oldest waiting letter has a job, and
//   mail_history.stet keeps a correction from passing on one that's been overtaken. giving_up.tests
//   and outbox_model.tests compare what the relay gets with plain models.
// - A letter is held back by a try that offered nothing. `Mailer.deliver` claims to take such a try
//   back, and overtaking.tests ends tries at each step, with corrections during them.
// - Two reports share an id, or a farmer's letters are out of order. Both go by the run's revision,
//   which `State.rules` has each change raise.

import cores
import settings
import system
import server/auth
import server/config
import server/http
import server/mail
import server/private_rows
import server/saved_state
import ./access
import ./correction_routes
import ./count_routes
import ./flocks
import ./mailer { Mailer }
import ./outbox
import ./privacy
import ./rain_routes
import ./revising
import ./run_routes
import ./soonest
import ./state { database }
import ./truck_routes

// A stored run can only be read for its contractor, by its link, or for the rules.
claim never uses private_rows.read_as except [
  access.viewer_for,
  access.writer_for,
  access.run_for_link,
  state.State.rules,
]

// Its claims say just which letters it saves.
claim never uses outbox.Outbox.post_all except [revising.revise]

// Every email is one of the outbox's letters, and only the mailer says what became of one.
claim never uses mail.send except [mailer.Mailer.deliver]
claim never uses outbox.Outbox.settle except [mailer.Mailer.run]
claim never uses outbox.Outbox.take_back_try except [mailer.Mailer.deliver]
claim never uses outbox.Outbox.set_unconfirmed_copies except [mailer.Mailer.deliver]

// Letters have farmers' addresses too, so they're only read for their contractor, or to be sent.
claim never uses outbox.Outbox.page except [access.Viewer.unsent_letters]
claim never uses outbox.Outbox.get except [mailer.Mailer.deliver]

fn add_routes(edit router: http.Router<Text>, sending: Mailer) {
  from sending

  run_routes.add_routes(edit router)
  rain_routes.add_routes(edit router)
  count_routes.add_routes(edit router)
  correction_routes.add_routes(edit router)
  truck_routes.add_routes(edit router)
  router.background(() => sending.run())
  router.health("/healthz", () => true)
}

fn main() {
  system.private_file_modes()  // so that this machine's other users can't read what it saves
  host = settings.host("HOST") else "127.0.0.1"
  port = settings.port("PORT") else 8080

  // There's no sign-up, since anyone with an account can have the service email any address.
  contractors = config.tokens_from_env("CONTRACTORS")
  http_config = http.Config { max_body: 65_536, logged_params: ["id"] }

  // Check the settings first, since opening the data may upgrade it, and that can't be undone.
  http_config.validate(host)
  _ = mailer.from_settings()
  with saved_state.Store = database.open(), settings.Given = settings.give(contractors) {
    cores.each(config.core_count(port), _ => {
      sending = mailer.from_settings()  // A relay belongs to one core.
      http.serve(
        host,
        port,
        http_config,
        request => auth.by_token(request.bearer(), contractors),
        http.coded_errors,
        router => add_routes(edit router, sending),
        store: database.upkeep(),
      )
    })
  }
}
