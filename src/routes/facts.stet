// The game master's secrets. Players get 403 from all of these, whatever id they send.
import json { Json }
import server/http { Created, Reply, Request, Response, SignedIn }
import server/verbs { Verbs }
import /src/ids { CampaignId, FactId }
import /src/paging { Listing, listing, Paging }
import /src/state { database, Fact, FactText, Name }

pub fn add_routes(edit router: http.Router<Text>) {
  router.read("GET /campaigns/:campaign/facts", list)

  // The longest fact fits even if JSON's escapes take 12 bytes for each of its characters.
  router.with(http.Options { max_body: 131_072 }, group => {
    group.write("POST /campaigns/:campaign/facts", create)
  })
}

data FactView is Json { id: FactId, title: Text, text: Text }

fn FactView.new(id: FactId, fact: Fact) -> FactView {
  FactView { id, title: fact.title, text: fact.text }
}

data NewFact is Json { title: Name, text: FactText = "" }

fn create(
  caller: SignedIn<Text>,
  request: Request,
  campaign: CampaignId,
  new: NewFact,
) -> Response {
  (id, fact) = (FactId(ids.random()), Fact { title: new.title, text: new.text })
  database.write(request, caller, (state, _) => {
    state.add_fact(state.game_master(caller, campaign), id, fact)
    Created(FactView(id, fact)).respond()
  })
}

fn list(
  caller: SignedIn<Text>,
  request: Request,
  campaign: CampaignId,
  wanted: Paging,
) -> Listing<FactView> {
  database.read(request, state => {
    page = state.list_facts(state.game_master(caller, campaign), wanted)
    listing(page, ((id, fact)) => FactView(id, fact))
  })
}
