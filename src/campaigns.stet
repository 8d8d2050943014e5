// Campaigns, and the people who sit at them.
part of state

pub data Campaign { name: Name, game_master: Text }

// Whoever starts a campaign is its game master.
pub fn State.start_campaign(edit self, tx: Tx, id: CampaignId, name: Name) {
  @campaigns.insert(id, Campaign { name, game_master: tx.user_id })
}
