// Who may do what. Only this file makes these checks, and State's other methods ask for one, so a
// route can't skip a check or act as someone else.
part of state

// Someone who has a seat at a campaign: its game master, or a player.
pub check Viewer { user_id: Text, campaign_id: CampaignId, pub readonly campaign: Campaign }

// An outsider gets 404, as if there were no such campaign.
pub fn State.viewer(self, caller: SignedIn<Text>, campaign_id: CampaignId) -> Viewer {
  claim succeeds == (@campaigns.has(campaign_id) and @has_seat(campaign_id, caller.id))
  claim if succeeds {
    result.user_id == caller.id
      and result.campaign_id == campaign_id
      and @campaigns.row(campaign_id) == result.campaign
  }

  if not @is_seated(campaign_id, caller.id) { fail error.not_found() }
  Viewer { user_id: caller.id, campaign_id, campaign: error.found(@campaigns.get(campaign_id)) }
}

spec fn State.has_seat(self, campaign_id: CampaignId, user_id: Str) -> Bool {
  @seats.row((campaign_id, user_id))?.has_left == false
}

fn State.is_seated(self, campaign_id: CampaignId, user_id: Str) -> Bool {
  @seats.get((campaign_id, user_id)) is some(seat) and not seat.has_left
}

pub type Role = game_master | player

pub fn Viewer.role(self) -> Role { @campaign.role_of(@user_id) }

fn Campaign.role_of(self, user_id: Str) -> Role {
  if user_id == @game_master { :game_master } else { :player }
}

pub check GameMaster { user_id: Text, campaign_id: CampaignId }

pub fn State.game_master(self, caller: SignedIn<Text>, campaign_id: CampaignId) -> GameMaster {
  claim succeeds
    == (@campaigns.row(campaign_id)?.game_master == caller.id and @has_seat(campaign_id, caller.id))
  claim if succeeds {
    result.user_id == caller.id and result.campaign_id == campaign_id
  }

  if @viewer(caller, campaign_id).role() != :game_master { fail game_master_only() }
  GameMaster { user_id: caller.id, campaign_id }
}

fn game_master_only() -> error.Error {
  error.forbidden("Only the game master can do that.", code: "game_master_only")
}

// A player may leave, and the game master may dismiss one.
fn Viewer.check_may_unseat(self, player_id: Str) {
  if @role() != :game_master and player_id != @user_id { fail game_master_only() }
}

// The right to see and speak as one character, in one scene.
pub check Viewpoint {
  user_id: Text,
  campaign_id: CampaignId,
  character: CharacterId,
  scene: SceneId,
  time: StoryTime,
}

// A player has their own characters, in the current scene. The game master has anyone, in any
// scene. The scene is the current one unless another is asked for.
pub fn State.viewpoint(
  self,
  caller: SignedIn<Text>,
  campaign_id: CampaignId,
  character: CharacterId,
  asked_scene: SceneId?,
) -> Viewpoint {
  claim succeeds
    == (@scene_meant(campaign_id, asked_scene) is some(meant)
      and @may_act_as(caller.id, campaign_id, character, meant))
  claim if succeeds {
    result.user_id == caller.id
      and result.campaign_id == campaign_id
      and result.character == character
      and @scene_meant(campaign_id, asked_scene) == result.scene
      and @scenes.row((campaign_id, result.scene))?.time == result.time
  }

  viewer = @viewer(caller, campaign_id)
  is_player = viewer.role() == :player
  player = error.found(@characters.get((campaign_id, character))).player
  if is_player and player != caller.id {
    fail error.forbidden("That isn't your character.", code: "not_your_character")
  }

  current = viewer.campaign.current_scene
  scene = (asked_scene else current) else fail error.conflict(
    "The story hasn't begun: no scene is current.",
    code: "no_current_scene",
  )

  // This comes before the scene is looked up, so that a player can't probe for planned scenes.
  if is_player and current != scene {
    fail error.conflict("That isn't the current scene.", code: "not_current_scene")
  }

  time = error.found(@scenes.get((campaign_id, scene))).time
  Viewpoint { user_id: caller.id, campaign_id, character, scene, time }
}

spec fn State.scene_meant(self, campaign_id: CampaignId, asked_scene: SceneId?) -> SceneId? {
  asked_scene else @campaigns.row(campaign_id)?.current_scene
}

spec fn State.may_act_as(
  self,
  user_id: Str,
  campaign_id: CampaignId,
  character: CharacterId,
  scene: SceneId,
) -> Bool {
  @has_seat(campaign_id, user_id)
    and @scenes.has((campaign_id, scene))
    and @campaigns.row(campaign_id) is some(campaign)
    and @characters.row((campaign_id, character)) is some(row)
    and (campaign.game_master == user_id
      or (row.player == user_id and campaign.current_scene == scene))
}
