// Rewinds, retractions and their history, which only the game master sees. For a player, what's
// canceled is gone.
import json { Json }
import server/http { Request, Response, SignedIn }
import server/verbs { Verbs }
import /src/ids { CampaignId, FactId, SceneId }
import /src/ledger { Rewind }
import /src/paging { Listing, Paging }
import /src/state { database, HistoryLine, Numbers, Undone }

pub fn add_routes(edit router: http.Router<Text>) {
  router.read("GET /campaigns/:campaign/facts/:fact/history", list)

  // A rewind may have to trace every telling in a full campaign. So may a retraction, since one
  // fact can have them all if they're older than its quota.
  router.with(http.Options { cpu: 5s }, group => {
    group.write("POST /campaigns/:campaign/scenes/:scene/rewind", rewind)
    group.write("POST /campaigns/:campaign/facts/:fact/retractions", retract)
  })
}

data RewindView is Json { canceled: List<Undone> }

fn rewind(
  caller: SignedIn<Text>,
  request: Request,
  campaign: CampaignId,
  scene: SceneId,
) -> Response {
  database.write(request, caller, (state, tx) => {
    canceled = state.rewind_scene(state.game_master(caller, campaign), Rewind { scene, at: tx.now })
    http.json_of(200, RewindView { canceled })
  })
}

data NewRetraction is Json { numbers: Numbers }
data RetractionView is Json { canceled: Int }

// The body is read after the caller is checked, so that others get one refusal whatever they send.
fn retract(
  caller: SignedIn<Text>,
  request: Request,
  campaign: CampaignId,
  fact: FactId,
  body: http.Later<NewRetraction>,
) -> Response {
  database.write(request, caller, (state, tx) => {
    master = state.game_master(caller, campaign)
    new = body.read()
    http.json_of(200, RetractionView { canceled: state.retract(master, fact, new.numbers, tx.now) })
  })
}

fn list(
  caller: SignedIn<Text>,
  request: Request,
  campaign: CampaignId,
  fact: FactId,
  wanted: Paging,
) -> Listing<HistoryLine> {
  database.read(request, state => {
    page = state.history(state.game_master(caller, campaign), fact, wanted)
    Listing { items: page.items, next: page.next }
  })
}
