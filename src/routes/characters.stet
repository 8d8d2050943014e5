// Adding characters, and choosing who plays each.
import json { Json }
import server/http { Created, Reply, Request, Response, SignedIn }
import server/verbs { Verbs }
import /src/ids { CampaignId, CharacterId }
import /src/paging { Listing, listing, Paging }
import /src/state { Character, database, Name }

pub fn add_routes(edit router: http.Router<Text>) {
  router.write("POST /campaigns/:campaign/characters", create)
  router.read("GET /campaigns/:campaign/characters", list)
  router.write("PUT /campaigns/:campaign/characters/:character/player", assign)
}

data CharacterView { id: CharacterId, name: Text, player: Text? }
CharacterView is Json { writes_null = true }

fn CharacterView.new(id: CharacterId, character: Character) -> CharacterView {
  CharacterView { id, name: character.name, player: character.player }
}

data NewCharacter is Json { name: Name, player: Text? }

fn create(
  caller: SignedIn<Text>,
  request: Request,
  campaign: CampaignId,
  new: NewCharacter,
) -> Response {
  (id, character) = (CharacterId(ids.random()), Character { name: new.name, player: new.player })
  database.write(request, caller, (state, _) => {
    state.add_character(state.game_master(caller, campaign), id, character)
    Created(CharacterView(id, character)).respond()
  })
}

fn list(
  caller: SignedIn<Text>,
  request: Request,
  campaign: CampaignId,
  wanted: Paging,
) -> Listing<CharacterView> {
  page =
    database.read(request, state => state.list_characters(state.viewer(caller, campaign), wanted))
  listing(page, ((id, character)) => CharacterView(id, character))
}

data Assignment is Json { player: Text? }

fn assign(
  caller: SignedIn<Text>,
  request: Request,
  campaign: CampaignId,
  character: CharacterId,
  assignment: Assignment,
) -> Response {
  database.write(request, caller, (state, _) => {
    state.assign_character(state.game_master(caller, campaign), character, assignment.player)
    http.empty(204)
  })
}
