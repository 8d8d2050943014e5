// A fact's history, which only the game master sees. For a player, what's canceled is gone.
import server/http { Request, SignedIn }
import server/verbs { Verbs }
import /src/ids { CampaignId, FactId }
import /src/paging { Listing, Paging }
import /src/state { database, HistoryLine }

pub fn add_routes(edit router: http.Router<Text>) {
  router.read("GET /campaigns/:campaign/facts/:fact/history", list)
}

fn list(
  caller: SignedIn<Text>,
  request: Request,
  campaign: CampaignId,
  fact: FactId,
  wanted: Paging,
) -> Listing<HistoryLine> {
  database.read(request, state => {
    page = state.history(state.game_master(caller, campaign), fact, wanted)
    Listing { items: page.items, next: page.next }
  })
}
