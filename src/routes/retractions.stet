// Taking back some of one fact's tellings.
import json { Json }
import server/http { Request, Response, SignedIn }
import server/verbs { Verbs }
import ./strict { refuse_query }
import /src/disk
import /src/ids { CampaignId, FactId }
import /src/state { Numbers }

pub fn add_routes(edit router: http.Router<Text>) {
  // One fact can have all of a full campaign's tellings, if they're older than its quota.
  router.with(http.Options { cpu: 5s }, group => {
    group.write("POST /campaigns/:campaign/facts/:fact/retractions", retract)
  })
}

data NewRetraction is Json { numbers: Numbers, stamp: Text? }
data RetractionView is Json { canceled: Int }

// The body is read after the caller is checked, so that others get one refusal whatever they send.
fn retract(
  caller: SignedIn<Text>,
  request: Request,
  campaign: CampaignId,
  fact: FactId,
  body: http.Later<NewRetraction>,
) -> Response {
  disk.write(request, caller, (state, attempt) => {
    master = state.game_master(caller, campaign)
    attempt.will_save(() => state.retraction_bytes(master, fact))
    refuse_query(request)
    new = body.read()
    if new.stamp is some(seen) {
      state.preview_retraction(master, fact, new.numbers).check_stamp(seen)
    }

    canceled = state.retract(master, fact, new.numbers, attempt.now)
    http.json_of(200, RetractionView { canceled })
  })
}
