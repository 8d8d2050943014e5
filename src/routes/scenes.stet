// Entering scenes, and moving the story to one of them.
import json { Json }
import server/http { Created, Reply, Request, Response, SignedIn }
import server/verbs { Verbs }
import /src/ids { CampaignId, SceneId }
import /src/ledger { StoryTime }
import /src/paging { Listing, listing, Paging }
import /src/state { database, Name, Scene, SceneView }

pub fn add_routes(edit router: http.Router<Text>) {
  router.write("POST /campaigns/:campaign/scenes", create)
  router.read("GET /campaigns/:campaign/scenes", list)
  router.write("PUT /campaigns/:campaign/current-scene", set_current)
}

data NewScene is Json { title: Name, time: StoryTime }

fn create(
  caller: SignedIn<Text>,
  request: Request,
  campaign: CampaignId,
  new: NewScene,
) -> Response {
  (id, scene) = (SceneId(ids.random()), Scene { title: new.title, time: new.time })
  database.write(request, caller, (state, _) => {
    state.add_scene(state.game_master(caller, campaign), id, scene)
    Created(SceneView(id, scene)).respond()
  })
}

fn list(
  caller: SignedIn<Text>,
  request: Request,
  campaign: CampaignId,
  wanted: Paging,
) -> Listing<SceneView> {
  database.read(request, state => {
    page = state.list_scenes(state.game_master(caller, campaign), wanted)
    listing(page, ((id, scene)) => SceneView(id, scene))
  })
}

data CurrentScene is Json { scene: SceneId }

fn set_current(
  caller: SignedIn<Text>,
  request: Request,
  campaign: CampaignId,
  current: CurrentScene,
) -> Response {
  database.write(request, caller, (state, _) => {
    state.set_current_scene(state.game_master(caller, campaign), current.scene)
    http.empty(204)
  })
}
