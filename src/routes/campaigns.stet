// Starting a campaign, and choosing who plays in it.
import codec
import json { Json }
import server/http { Created, Reply, Request, Response, SignedIn }
import server/verbs { Verbs }
import /src/ids { CampaignId }
import /src/paging { Listing, listing, Paging }
import /src/state { database, Name, Person, Role, SceneView, State }

pub fn add_routes(edit router: http.Router<Text>) {
  router.write("POST /campaigns", create)
  router.read("GET /campaigns", list)
  router.read("GET /campaigns/:campaign", show)
  router.write("POST /campaigns/:campaign/invitation", invite)
  router.write("POST /campaigns/:campaign/players", accept_invitation)
  router.write("DELETE /campaigns/:campaign/players/:player", remove_player)

  // This removes all of a campaign's rows in one change.
  router.with(http.Options { cpu: 5s }, group => {
    group.write("DELETE /campaigns/:campaign", delete)
  })
}

data CampaignView {
  id: CampaignId,
  name: Text,
  role: Role,
  people: List<Person>,
  current_scene: SceneView?,
}

CampaignView is Json { writes_null = true }

fn view(state: State, caller: SignedIn<Text>, id: CampaignId) -> CampaignView {
  viewer = state.viewer(caller, id)
  CampaignView {
    id,
    name: viewer.campaign.name,
    role: viewer.role(),
    people: state.people(viewer),
    current_scene: state.current_scene(viewer),
  }
}

data NewCampaign is Json { name: Name }

fn create(caller: SignedIn<Text>, request: Request, new: NewCampaign) -> Response {
  id = CampaignId(ids.random())
  database.write(request, caller, (state, tx) => {
    state.start_campaign(tx, id, new.name)
    Created(view(state, caller, id)).respond()
  })
}

fn list(caller: SignedIn<Text>, request: Request, wanted: Paging) -> Listing<CampaignView> {
  database.read(request, state => {
    listing(state.campaigns_of(caller, wanted), id => view(state, caller, id))
  })
}

fn show(caller: SignedIn<Text>, request: Request, campaign: CampaignId) -> CampaignView {
  database.read(request, state => view(state, caller, campaign))
}

fn delete(caller: SignedIn<Text>, request: Request, campaign: CampaignId) -> Response {
  database.write(request, caller, (state, _) => {
    state.delete_campaign(state.game_master(caller, campaign))
    http.empty(204)
  })
}

data Invitation is Json { code: Text }

fn invite(caller: SignedIn<Text>, request: Request, campaign: CampaignId) -> Response {
  code = codec.hex(Random.bytes(16))
  database.write(request, caller, (state, tx) => {
    state.invite(state.game_master(caller, campaign), code)
    tx.mark_response_secret()
    Created(Invitation { code }).respond()
  })
}

fn accept_invitation(
  caller: SignedIn<Text>,
  request: Request,
  campaign: CampaignId,
  invitation: Invitation,
) -> Response {
  database.write(request, caller, (state, tx) => {
    state.accept_invitation(tx, campaign, invitation.code)
    http.empty(204)
  })
}

fn remove_player(
  caller: SignedIn<Text>,
  request: Request,
  campaign: CampaignId,
  player: Str,
) -> Response {
  database.write(request, caller, (state, _) => {
    state.unseat_player(state.viewer(caller, campaign), player)
    http.empty(204)
  })
}
