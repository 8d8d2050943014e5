// Learning facts, and seeing what a character knows.
import json { Json }
import server/http { Request, Response, SignedIn }
import server/verbs { Verbs }
import /src/disk
import /src/ids { CampaignId, CharacterId, FactId, SceneId }
import /src/paging { Listing, Paging }
import /src/state { database, Handout, Listeners }

pub fn add_routes(edit router: http.Router<Text>) {
  router.read("GET /campaigns/:campaign/characters/:character/handouts", list_handouts)
  router.write("POST /campaigns/:campaign/scenes/:scene/reveals", reveal_fact)
  router.write("POST /campaigns/:campaign/scenes/:scene/shares", share_fact)
}

data AsOf is http.Query { scene: SceneId? }

fn list_handouts(
  caller: SignedIn<Text>,
  request: Request,
  campaign: CampaignId,
  character: CharacterId,
  as_of: AsOf,
  wanted: Paging,
) -> Listing<Handout> {
  database.read(request, state => {
    page = state.handouts(state.viewpoint(caller, campaign, character, as_of.scene), wanted)
    Listing { items: page.items, next: page.next }
  })
}

data NewReveal is Json { fact: FactId, to: Listeners }

fn reveal_fact(
  caller: SignedIn<Text>,
  request: Request,
  campaign: CampaignId,
  scene: SceneId,
  new: NewReveal,
) -> Response {
  disk.write(request, caller, (state, attempt) => {
    master = state.game_master(caller, campaign)
    attempt.will_save(() => state.reveal_bytes(master, new.fact))
    state.reveal_fact(master, scene, new.fact, new.to)
    http.empty(204)
  })
}

data NewShare is Json { fact: FactId, from: CharacterId, to: Listeners }

// A player names the scene, so that a share can't land in one that the story has just moved to. The
// reply is empty, and so doesn't say whether a listener already knew.
fn share_fact(
  caller: SignedIn<Text>,
  request: Request,
  campaign: CampaignId,
  scene: SceneId,
  new: NewShare,
) -> Response {
  disk.write(request, caller, (state, attempt) => {
    teller = state.viewpoint(caller, campaign, new.from, scene)
    attempt.will_save(() => state.share_bytes(teller, new.fact))
    state.share_fact(teller, new.fact, new.to)
    http.empty(204)
  })
}
