// Who may do what. Only this file makes these checks, and State's other methods ask for one, so a
// route can't skip a check or act as someone else.
part of state

// Someone who belongs to a campaign.
pub check Viewer { campaign_id: CampaignId, pub readonly campaign: Campaign }

// An outsider gets 404, as if there were no such campaign.
pub fn State.viewer(self, caller: SignedIn<Text>, campaign_id: CampaignId) -> Viewer {
  campaign = error.found(@campaigns.get(campaign_id))
  if campaign.game_master != caller.id { fail error.not_found() }
  Viewer { campaign_id, campaign }
}
