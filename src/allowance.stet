// A game master's allowance of words, which are the names, titles and texts in their campaigns.
part of state

// What counts as words, in bytes. Both the indexes' totals and the rule below go by these.
fn Campaign.words(self) -> Int { @name.size }
fn Character.words(self) -> Int { @name.size }
fn Scene.words(self) -> Int { @title.size }
fn Fact.words(self) -> Int { @title.size + @text.size }

// This is checked after every change. A request may break it, and then gets 409 with the message.
fn guard_allowance(before: State, after: State, edit tx: Tx) {
  // A new table won't compile until it's listed here.
  State { campaigns, seats: _, characters, scenes, facts, ledgers: _, tallies: _ } = after

  // Only the caller's words can have changed, by `guard_authority`. Words that are older than the
  // allowance may be over it, and then they just can't grow.
  words_added = campaigns.total_change(before.campaigns, campaign => campaign.words())
    + characters.total_change(before.characters, character => character.words())
    + scenes.total_change(before.scenes, scene => scene.words())
    + facts.total_change(before.facts, fact => fact.words())
  tx.guard_rule(
    "the allowance of words",
    words_added <= 0 or after.words_of(tx.user_id) <= limits.word_allowance,
    message: limits.too_many_words,
  )
}

// The bytes of names, titles and texts in all the campaigns that someone runs. The indexes keep the
// totals, and are built from the rows at each start.
fn State.words_of(self, game_master: Str) -> Int {
  ids = @campaigns.all_with_key(it => it.game_master, game_master).keys()
  @campaigns.sum_by(it => it.game_master, game_master) + ids.sum(id => @words_in(id))
}

// One campaign's, but for its own name.
fn State.words_in(self, id: CampaignId) -> Int {
  // A new table won't compile until it's listed here.
  State { campaigns: _, seats: _, characters, scenes, facts, ledgers: _, tallies: _ } = self
  characters.sum_by(it => it.words, id)
    + scenes.sum_by(it => it.words, id)
    + facts.sum_by(it => it.words, id)
}
