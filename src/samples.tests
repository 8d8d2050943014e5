// Keys and a transaction for the tests that make a State by hand, with no server.
import uuid
import server/saved_state { Tx }
import ./ids { CampaignId, CharacterId, FactId, SceneId }

pub const ravenmoor = CampaignId(uuid.nil)
pub const ada = (ravenmoor, CharacterId(uuid.nil))
pub const feast = (ravenmoor, SceneId(uuid.nil))
pub const secret = (ravenmoor, FactId(uuid.nil))
pub const butler = CharacterId(uuid.max_value)

pub fn tx_for(user_id: Str) -> Tx { saved_state.fake_tx(user_id, Moment.epoch()) }
