// Rewinding a scene.
import json { Json }
import server/http { Request, Response, SignedIn }
import server/verbs { Verbs }
import ./strict { refuse_query }
import /src/disk
import /src/ids { CampaignId, SceneId }
import /src/ledger { Rewind }
import /src/state { Undone }

pub fn add_routes(edit router: http.Router<Text>) {
  // This may have to trace every telling in a full campaign.
  router.with(http.Options { cpu: 5s }, group => {
    group.write("POST /campaigns/:campaign/scenes/:scene/rewind", rewind)
  })
}

data NewRewind is Json { stamp: Text? }
data RewindView is Json { canceled: List<Undone> }

// The body is read after the caller is checked, so that others get one refusal whatever they send.
fn rewind(
  caller: SignedIn<Text>,
  request: Request,
  campaign: CampaignId,
  scene: SceneId,
  raw: http.Body,
  body: http.Later<NewRewind>,
) -> Response {
  disk.write(request, caller, (state, attempt) => {
    master = state.game_master(caller, campaign)
    attempt.will_save(() => state.rewind_bytes(master, scene))
    refuse_query(request)
    if not raw.bytes.is_empty() and body.read().stamp is some(seen) {
      state.preview_rewind(master, scene).check_stamp(seen)
    }

    canceled = state.rewind_scene(master, Rewind { scene, at: attempt.now })
    http.json_of(200, RewindView { canceled })
  })
}
