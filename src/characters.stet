// A campaign's characters. Everyone at the table sees all of them, so as to share facts with them.
part of state

// A character with no player is the game master's alone.
pub data Character { name: Name, player: Text? }

data CharacterIndexes { name: store.Index<(CampaignId, Text)>, words: store.Index<CampaignId> }

CharacterIndexes is store.Indexes<(CampaignId, CharacterId), Character> {
  fn add_keys(edit self, key: (CampaignId, CharacterId), character: Character) {
    @name.add((key.0, alphabetical(character.name)))
    @words.add_amount(key.0, character.words())
  }
}

pub fn State.add_character(
  edit self,
  master: GameMaster,
  id: CharacterId,
  take character: Character,
) {
  @cast_player(master, character.player)
  @characters.insert((master.campaign_id, id), character)
}

// Knowledge belongs to the character, so it goes to the new player and the old one loses it.
pub fn State.assign_character(edit self, master: GameMaster, id: CharacterId, player: Text?) {
  @cast_player(master, player)
  is_found =
    @characters.update((master.campaign_id, id), character => { character.player = player })
  if not is_found { fail error.not_found() }
}

// Whoever is given a character has to be in the campaign, and from then on keeps their place.
fn State.cast_player(edit self, master: GameMaster, player: Text?) {
  id = player else return
  if not @is_seated(master.campaign_id, id) {
    fail error.bad_request("That player isn't in this campaign.", code: "unknown_player")
  }

  @edit_seat(master.campaign_id, id, seat => { seat.has_had_character = true })
}

fn State.release_characters(edit self, campaign_id: CampaignId, player_id: Str) {
  for (key, character) in @characters.all().under(campaign_id).to_list() {
    if character.player == player_id {
      @characters.put(key, Character { ..character, player: none })
    }
  }
}

pub fn State.list_characters(
  self,
  viewer: Viewer,
  wanted: Paging,
) -> store.Page<(CharacterId, Character)> {
  rows = @characters.all_by(it => it.name).under(viewer.campaign_id)
  rows.page(wanted.from, wanted.limit, ((_, id), character) => (id, character))
}
