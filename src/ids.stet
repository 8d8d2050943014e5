// The ids of stored things. Each has a type of its own, so that two can't be swapped.
import uuid { Uuid }

pub type CampaignId = distinct Uuid
pub type CharacterId = distinct Uuid
pub type FactId = distinct Uuid
pub type SceneId = distinct Uuid

// Ids are wholly random. One from `tx.new_id()` would tell a player when a fact was written, and
// the gaps between such ids would hint at the facts that they can't see.
pub fn random() -> Uuid { uuid.v4(Random.bytes(16)) }
