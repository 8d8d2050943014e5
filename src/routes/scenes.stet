// Entering and correcting scenes, and moving the story to one of them.
import json { Json }
import server/http { Created, Reply, Request, Response, SignedIn }
import server/verbs { Verbs }
import /src/disk
import /src/ids { CampaignId, FactId, SceneId }
import /src/ledger { StoryTime }
import /src/paging { Listing, listing, Paging }
import /src/state { database, Name, Scene, SceneView, StrandedShare }

pub fn add_routes(edit router: http.Router<Text>) {
  router.write("POST /campaigns/:campaign/scenes", create)
  router.read("GET /campaigns/:campaign/scenes", list)
  router.write("PUT /campaigns/:campaign/current-scene", set_current)

  // Like a rewind, this may have to trace every telling in a full campaign.
  router.with(http.Options { cpu: 5s }, group => {
    group.write("PUT /campaigns/:campaign/scenes/:scene", correct)
  })
}

data NewScene is Json { title: Name, time: StoryTime }

fn create(
  caller: SignedIn<Text>,
  request: Request,
  campaign: CampaignId,
  new: NewScene,
) -> Response {
  (id, scene) = (SceneId(ids.random()), Scene { title: new.title, time: new.time })
  database.write(request, caller, (state, _) => {
    state.add_scene(state.game_master(caller, campaign), id, scene)
    Created(SceneView(id, scene)).respond()
  })
}

// The body is read after the caller is checked, so that others get one refusal whatever they send.
fn correct(
  caller: SignedIn<Text>,
  request: Request,
  campaign: CampaignId,
  scene: SceneId,
  body: http.Later<NewScene>,
) -> Response {
  disk.write(
    request,
    caller,
    cost: state => {
      master = state.game_master(caller, campaign)
      state.correction_bytes(master, scene, body.read().time)
    },
    (state, _) => {
      master = state.game_master(caller, campaign)
      new = body.read()
      corrected = Scene { title: new.title, time: new.time }
      state.correct_scene(master, scene, corrected) catch StrandedShare(share) {
        return refusal(share)
      }

      http.json_of(200, SceneView(scene, corrected))
    },
  )
}

data ShareError is Json { error: Text, message: Text, fact: FactId, number: Int }

// It names the share, since the game master has no list of what was told in a scene.
fn refusal(share: StrandedShare) -> Response {
  body = ShareError {
    error: "share_without_source",
    message: "That would put a share before its teller knew the fact.",
    fact: share.fact,
    number: share.number,
  }

  http.json(409, json.encode(body))
}

fn list(
  caller: SignedIn<Text>,
  request: Request,
  campaign: CampaignId,
  wanted: Paging,
) -> Listing<SceneView> {
  database.read(request, state => {
    page = state.list_scenes(state.game_master(caller, campaign), wanted)
    listing(page, ((id, scene)) => SceneView(id, scene))
  })
}

data CurrentScene is Json { scene: SceneId }

fn set_current(
  caller: SignedIn<Text>,
  request: Request,
  campaign: CampaignId,
  current: CurrentScene,
) -> Response {
  database.write(request, caller, (state, _) => {
    state.set_current_scene(state.game_master(caller, campaign), current.scene)
    http.empty(204)
  })
}
