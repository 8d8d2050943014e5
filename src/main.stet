// A server that tracks which characters in a role-playing campaign know which secrets.
//
// ledger.stet and its parts have the rules of knowing, sharing, canceling and moving, and loss.stet
// says what canceling would cost. state.stet and its parts have the stored data, and routes/ has
// the handlers. A rule is *proved* for every input, *checked* on every change as the server runs,
// or
// *tested* on the inputs that the tests try.
//
// What must never happen, and what stops it:
//
// Secrets
// - A player sees a fact too soon. They only get facts from `State.handouts`, whose claims rule it
//   out.
// - A hidden fact leaves a trace. Ids are random and quotas aren't shared. privacy.stet rules it
//   out for the functions that it names, so add any new one that answers a player. secrecy.tests
//   and handouts.tests compare what a player is sent with and without a secret.
// - A player tells a retraction from a rewind. Both are `Ledger.cancel`, and only the history reads
//   which it was. secrecy.tests compares the two.
//
// Changing the past
// - A share has no source, or a rewind, a retraction or a correction changes too much or too
//   little. The claims of Ledger, `State.rewind_scene`, `State.retract` and `State.correct_scene`
//   rule those out.
// - Something canceled comes back, or a telling has another time than its scene. Every route has to
//   prove what's in invariants.stet, and rules.stet checks every change.
// - A rewind, a retraction or a correction is half done. Each is one change to the store.
// - An action with a stamp does something that its preview didn't show. The claims in previews.stet
//   tie a preview to its action, and the stamp is compared in the action's own change.
// - A stamp is sent, and goes unread. A rewind and a retraction refuse any query, and any body that
//   isn't wholly theirs. routes/strict.tests draws such requests.
//
// People
// - Someone oversteps their role. State's methods take a check from access.stet, and rules.stet
//   checks every change.
// - Someone gets an account without the code while sign-up is closed. The claims below, and that of
//   `SignUp.check_code`, rule it out.
// - An earlier code lets someone in after a dismissal. The claims of `State.unseat_player` and
//   `State.accept_invitation` rule it out.
// - Leaving and coming back renews a quota, or costs someone who has had a character their place.
//   Every route has to prove `State.renews_no_quota`.
//
// Sharing the server
// - A game master's words pass their allowance, or count against someone else's. allowance.stet
//   checks every change, and allowance.tests compares its totals with what's typed.
// - Rewriting ledgers fills the disk. A quota in limits.stet keeps each one small, and sizes.tests
//   measures the largest that it allows. Whatever rewrites them goes through `disk.write`, which
//   keeps the store compacted, and test/disk.stet watches the data folder.
// - A rewind, a retraction or a correction is slow because of how much other campaigns hold. The
//   store is compacted in the background, and test/neighbors.stet compares their times.

import cores
import settings
import system
import server/auth
import server/config
import server/http
import server/members
import server/saved_state
import ./disk
import ./routes/accounts
import ./routes/campaigns
import ./routes/characters
import ./routes/corrections
import ./routes/facts
import ./routes/history
import ./routes/knowledge
import ./routes/previews
import ./routes/retractions
import ./routes/rewinds
import ./routes/scenes
import ./state { database }

// Whichever route asks for it, an account is made only for a request that has passed the check.
claim before members.sign_up_by_name(request, _) {
  accounts.SignUp.check_code(_, request) returned _
}

claim never uses members.sign_up except [members.sign_up_by_name]
claim never uses members.sign_up_and_log_in except [members.sign_up_by_name]
claim never uses members.add_account

fn add_routes(edit router: http.Router<Text>) {
  accounts.add_routes(edit router)
  campaigns.add_routes(edit router)
  characters.add_routes(edit router)
  scenes.add_routes(edit router)
  facts.add_routes(edit router)
  knowledge.add_routes(edit router)
  history.add_routes(edit router)
  rewinds.add_routes(edit router)
  retractions.add_routes(edit router)
  previews.add_routes(edit router)
  corrections.add_routes(edit router)
  router.health("/healthz", () => true)
  router.background(disk.compact_when_due)
}

fn sign_in(request: http.SignInRequest) -> auth.SignIn<Text> {
  members.identify_caller(request, database.members())
}

fn main() {
  system.private_file_modes()  // so that this machine's other users can't read what it saves
  host = settings.host("HOST") else "127.0.0.1"
  port = settings.port("PORT") else 8080
  sign_up = accounts.read_sign_up()

  http_config = http.Config { max_body: 65_536, logged_params: ["campaign"] }

  // Check the settings first, since opening the data may upgrade it, and that can't be undone.
  http_config.validate(host)
  with settings.Given = settings.give(sign_up),
      saved_state.Store = database.open(),
      disk.Rewrites = disk.Backlog() {
    cores.each(config.core_count(port), _ => {
      http.serve(
        host,
        port,
        http_config,
        sign_in,
        http.coded_errors,
        add_routes,
        store: database.upkeep(),
      )
    })
  }
}
