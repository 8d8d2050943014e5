// Rewinds and their history, which only the game master sees. For a player, what's rewound is gone.
import json { Json }
import server/http { Request, Response, SignedIn }
import server/verbs { Verbs }
import /src/ids { CampaignId, FactId, SceneId }
import /src/ledger { Rewind }
import /src/paging { Listing, Paging }
import /src/state { database, HistoryLine, Undone }

pub fn add_routes(edit router: http.Router<Text>) {
  router.read("GET /campaigns/:campaign/facts/:fact/history", list)

  // A rewind is one change, and may have to rewrite every ledger in a full campaign.
  router.with(http.Options { cpu: 5s }, group => {
    group.write("POST /campaigns/:campaign/scenes/:scene/rewind", rewind)
  })
}

data RewindView is Json { canceled: List<Undone> }

fn rewind(
  caller: SignedIn<Text>,
  request: Request,
  campaign: CampaignId,
  scene: SceneId,
) -> Response {
  database.write(request, caller, (state, tx) => {
    canceled = state.rewind_scene(state.game_master(caller, campaign), Rewind { scene, at: tx.now })
    http.json_of(200, RewindView { canceled })
  })
}

fn list(
  caller: SignedIn<Text>,
  request: Request,
  campaign: CampaignId,
  fact: FactId,
  wanted: Paging,
) -> Listing<HistoryLine> {
  database.read(request, state => {
    page = state.history(state.game_master(caller, campaign), fact, wanted)
    Listing { items: page.items, next: page.next }
  })
}
