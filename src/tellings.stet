// Changes to who knows what. Each fact has a Ledger, which decides whether a telling is possible.
part of state

// By campaign, listener and story time, so that listing what a character knows never visits a fact
// that's hidden from them.
data LedgerIndexes { known_since: store.Index<(CampaignId, CharacterId, Int)> }

LedgerIndexes is store.Indexes<(CampaignId, FactId), Ledger> {
  fn add_keys(edit self, key: (CampaignId, FactId), row: Ledger) {
    for character, time in row.earliest_times() { @known_since.add((key.0, character, time)) }
  }
}

pub type Listeners = List<CharacterId> where not it.is_empty(), "must name at least one character"

pub fn State.reveal_fact(
  edit self,
  master: GameMaster,
  scene_id: SceneId,
  fact: FactId,
  listeners: Listeners,
) {
  scene = error.found(@scenes.get((master.campaign_id, scene_id)))
  tellings = @check_listeners(master.campaign_id, listeners)
    .map(listener => Telling { scene: scene_id, time: scene.time, teller: none, listener })
  @record(master.campaign_id, master.user_id, fact, tellings)
}

pub fn State.share_fact(edit self, teller: Viewpoint, fact: FactId, listeners: Listeners) {
  claim if succeeds { (old self).knows(teller, fact) }

  if listeners.has(teller.character) {
    fail error.bad_request("A character can't tell themselves.", code: "tells_self")
  }

  tellings = @check_listeners(teller.campaign_id, listeners).map(listener => {
    Telling { scene: teller.scene, time: teller.time, teller: teller.character, listener }
  })

  @record(teller.campaign_id, teller.user_id, fact, tellings)
}

// Returns them without repeats.
fn State.check_listeners(self, campaign_id: CampaignId, listeners: Listeners) -> List<CharacterId> {
  if not listeners.all(id => @characters.has((campaign_id, id))) {
    fail error.bad_request("A listener isn't in this campaign.", code: "unknown_character")
  }

  Set.of(listeners).keys()
}

fn State.record(
  edit self,
  campaign_id: CampaignId,
  user_id: Str,
  fact: FactId,
  tellings: [Telling],
) {
  var row = @ledgers.get((campaign_id, fact)) else fail unknown_fact()
  if not row.record(tellings) { fail unknown_fact() }
  @ledgers.put((campaign_id, fact), row)
  @edit_seat(campaign_id, user_id, seat => { seat.tellings_entered += tellings.size })
}

// A fact that the teller doesn't know has to get the same answer as one that doesn't exist.
fn unknown_fact() -> error.Error {
  error.new(404, "There's no such fact, or its teller doesn't know it yet.", code: "unknown_fact")
}
