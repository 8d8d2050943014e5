// Correcting a scene's title or time.
import json { Json }
import server/http { Request, Response, SignedIn }
import server/verbs { Verbs }
import /src/disk
import /src/ids { CampaignId, FactId, SceneId }
import /src/ledger { StoryTime }
import /src/state { Name, Scene, SceneView, StrandedShare }

pub fn add_routes(edit router: http.Router<Text>) {
  // Like a rewind, this may have to trace every telling in a full campaign.
  router.with(http.Options { cpu: 5s }, group => {
    group.write("PUT /campaigns/:campaign/scenes/:scene", correct)
  })
}

data Correction is Json { title: Name, time: StoryTime }

// The body is read after the caller is checked, so that others get one refusal whatever they send.
fn correct(
  caller: SignedIn<Text>,
  request: Request,
  campaign: CampaignId,
  scene: SceneId,
  body: http.Later<Correction>,
) -> Response {
  disk.write(request, caller, (state, attempt) => {
    master = state.game_master(caller, campaign)
    new = body.read()
    attempt.will_save(() => state.correction_bytes(master, scene, new.time))
    corrected = Scene { title: new.title, time: new.time }
    state.correct_scene(master, scene, corrected) catch StrandedShare(share) {
      return refusal(share)
    }

    http.json_of(200, SceneView(scene, corrected))
  })
}

data ShareError is Json { error: Text, message: Text, fact: FactId, number: Int }

// It names the share, since the game master has no list of what was told in a scene.
fn refusal(share: StrandedShare) -> Response {
  body = ShareError {
    error: "share_without_source",
    message: "That would put a share before its teller knew the fact.",
    fact: share.fact,
    number: share.number,
  }

  http.json(409, json.encode(body))
}
