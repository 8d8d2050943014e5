// Campaigns, and the people who sit at them.
part of state

pub data Campaign {
  name: Name,
  game_master: Text,
  invitation_hash: [u8; 32]? = none,
  current_scene: SceneId? = none,
}

data CampaignIndexes { game_master: store.Index<Text> }

CampaignIndexes is store.Indexes<CampaignId, Campaign> {
  fn add_keys(edit self, _id: CampaignId, campaign: Campaign) {
    @game_master.add_amount(campaign.game_master, campaign.words())
  }
}

// The game master has a seat too. Only a player with a character can enter tellings, so once
// they've had one their seat is kept when they leave, and coming and going doesn't get around a
// quota.
data Seat {
  name: Text,
  has_left: Bool = false,
  tellings_entered: Size = 0,

  // The default is for seats that were saved before this was recorded.
  has_had_character: Bool = true,
}

data SeatIndexes { user: store.Index<Text> }

SeatIndexes is store.Indexes<(CampaignId, Text), Seat> {
  fn add_keys(edit self, key: (CampaignId, Text), seat: Seat) {
    if not seat.has_left { @user.add(key.1) }
  }
}

// Whoever starts a campaign is its game master.
pub fn State.start_campaign(edit self, tx: Tx, id: CampaignId, name: Name) {
  @campaigns.insert(id, Campaign { name, game_master: tx.user_id })
  @take_seat(tx, id)
}

pub fn State.campaigns_of(self, caller: SignedIn<Text>, wanted: Paging) -> store.Page<CampaignId> {
  @seats.all_with_key(it => it.user, caller.id).page(wanted.from, wanted.limit, ((id, _), _) => id)
}

pub fn State.delete_campaign(edit self, master: GameMaster) {
  claim not @campaigns.has(master.campaign_id)
  claim @campaigns.differs_only_at(old @campaigns, master.campaign_id)
  claim every key: (CampaignId, FactId) {
    if key.0 == master.campaign_id {
      not @ledgers.has(key) and not @facts.has(key)
    } else {
      identical(@ledgers.row(key), (old @ledgers).row(key))
        and identical(@facts.row(key), (old @facts).row(key))
    }
  }

  claim every key: (CampaignId, Text) {
    key.0 == master.campaign_id or identical(@seats.row(key), (old @seats).row(key))
  }

  claim every key: (CampaignId, FactId, Text) {
    key.0 == master.campaign_id or @tallies.row(key) == (old @tallies).row(key)
  }

  // A new table won't compile until it's listed here.
  State { campaigns: _, seats: _, characters: _, scenes: _, facts: _, ledgers: _, tallies: _ } =
    self
  @campaigns.remove(master.campaign_id)
  _ = @seats.remove_range(:under(master.campaign_id))
  _ = @characters.remove_range(:under(master.campaign_id))
  _ = @scenes.remove_range(:under(master.campaign_id))
  _ = @facts.remove_range(:under(master.campaign_id))
  _ = @ledgers.remove_range(:under(master.campaign_id))
  _ = @tallies.remove_range(:under(master.campaign_id))
}

pub data Person is Json { id: Text, name: Text, role: Role }

pub fn State.people(self, viewer: Viewer) -> List<Person> {
  var people = List<Person>()
  for ((_, id), seat) in @seats.all().under(viewer.campaign_id).to_list() {
    if seat.has_left { continue }
    people.push(Person { id, name: seat.name, role: viewer.campaign.role_of(id) })
  }

  people.sorted_by(person => alphabetical(person.name))
}

fn State.edit_campaign(edit self, id: CampaignId, change: fn(edit Campaign)) {
  if not @campaigns.update(id, change) { panic("the caller's check has just found the campaign") }
}

// A campaign has one invitation at a time, so this withdraws the last one.
pub fn State.invite(edit self, master: GameMaster, code: Str) {
  @edit_campaign(master.campaign_id, campaign => { campaign.invitation_hash = sha256.sha256(code) })
}

pub fn State.accept_invitation(edit self, tx: Tx, id: CampaignId, code: Str) {
  // With no invitation, no code lets anyone in.
  claim succeeds == ((old @campaigns).row(id)?.invitation_hash == sha256.sha256(code))
  claim if fails { identical(self, old self) }

  if @campaigns.get(id)?.invitation_hash != sha256.sha256(code) { fail error.not_found() }
  @take_seat(tx, id)
}

fn State.take_seat(edit self, tx: Tx, id: CampaignId) {
  account = tx.members.get(tx.user_id) else panic("a signed-in caller has an account")
  had_seat = @seats.update((id, tx.user_id), seat => { seat.has_left = false })
  if not had_seat {
    @seats.insert((id, tx.user_id), Seat { name: account.name, has_had_character: false })
  }
}

fn State.edit_seat(edit self, id: CampaignId, user_id: Str, change: fn(edit Seat)) {
  if not @seats.update((id, user_id), change) {
    panic("the caller's check has just found the seat")
  }
}

pub fn State.unseat_player(edit self, viewer: Viewer, player_id: Str) {
  spec key = (viewer.campaign_id, copy player_id)
  spec is_master = viewer.user_id == viewer.campaign.game_master
  spec is_leaving = player_id == viewer.user_id

  // Whoever holds a place can be dismissed, whether or not they're still in it.
  claim if is_master { succeeds == (not is_leaving and (old @seats).has(key)) }
  claim if succeeds { not @has_seat(viewer.campaign_id, player_id) }
  claim if fails { identical(self, old self) }

  // A dismissal withdraws the invitation, and leaving never does.
  claim if is_leaving {
    identical(@campaigns, old @campaigns)
  } else if succeeds {
    is_master and @campaigns.row(viewer.campaign_id) is some(now) and now.invitation_hash is none
  }

  viewer.check_may_unseat(player_id)
  place = error.found(@seats.get((viewer.campaign_id, player_id)))
  if player_id == viewer.campaign.game_master {
    fail error.conflict("A campaign can't lose its game master.", code: "is_game_master")
  }

  if place.has_had_character {
    @edit_seat(viewer.campaign_id, player_id, seat => { seat.has_left = true })
    @release_characters(viewer.campaign_id, player_id)
  } else {
    @seats.remove((viewer.campaign_id, player_id))
  }

  // Otherwise a dismissed player could come straight back with the code that they were given.
  if player_id != viewer.user_id {
    @edit_campaign(viewer.campaign_id, campaign => { campaign.invitation_hash = none })
  }
}
