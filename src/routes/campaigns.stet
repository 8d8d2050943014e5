import json { Json }
import server/http { Created, Reply, Request, Response, SignedIn }
import server/verbs { Verbs }
import /src/ids { CampaignId }
import /src/state { database, Name }

pub fn add_routes(edit router: http.Router<Text>) {
  router.write("POST /campaigns", create)
  router.read("GET /campaigns/:campaign", show)
}

data NewCampaign is Json { name: Name }
data CampaignView is Json { id: CampaignId, name: Text }

fn create(caller: SignedIn<Text>, request: Request, new: NewCampaign) -> Response {
  id = CampaignId(ids.random())
  database.write(request, caller, (state, tx) => {
    state.start_campaign(tx, id, new.name)
    Created(CampaignView { id, name: new.name }).respond()
  })
}

fn show(caller: SignedIn<Text>, request: Request, campaign: CampaignId) -> CampaignView {
  database.read(request, state => {
    CampaignView { id: campaign, name: state.viewer(caller, campaign).campaign.name }
  })
}
