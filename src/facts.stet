// The facts as their game master sees them.
part of state

pub type FactText = Text where it.char_count() <= 10_000, "must be at most 10,000 characters"

pub data Fact { title: Name, text: FactText }

data FactIndexes { title: store.Index<(CampaignId, Text)>, words: store.Index<CampaignId> }

FactIndexes is store.Indexes<(CampaignId, FactId), Fact> {
  fn add_keys(edit self, key: (CampaignId, FactId), fact: Fact) {
    @title.add((key.0, alphabetical(fact.title)))
    @words.add_amount(key.0, fact.words())
  }
}

pub fn State.add_fact(edit self, master: GameMaster, id: FactId, take fact: Fact) {
  // Its words go nowhere that a player could see them, and nobody knows it yet.
  claim identical(self, State { ..old self, facts: @facts, ledgers: @ledgers })
  claim @facts.row((master.campaign_id, id)) == old fact
  claim @ledgers.row((master.campaign_id, id)) is some(row) and row.standing.is_empty()

  @facts.insert((master.campaign_id, id), fact)
  @ledgers.insert((master.campaign_id, id), Ledger())
}

pub fn State.list_facts(self, master: GameMaster, wanted: Paging) -> store.Page<(FactId, Fact)> {
  rows = @facts.all_by(it => it.title).under(master.campaign_id)
  rows.page(wanted.from, wanted.limit, ((_, id), fact) => (id, fact))
}
