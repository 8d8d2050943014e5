// How much anyone may store. rules.stet enforces the quotas, and allowance.stet the allowance of
// words. The size of a single name, text or list is in its type.
//
// A rule's message has to be a literal, so each repeats its numbers. limits.tests compares them.

// For each game master. The allowance is in bytes, across all of their campaigns.
pub const campaigns = 50
pub const too_many_campaigns: Literal = "You can run at most 50 campaigns."

pub const word_allowance = 25_000_000

pub const too_many_words: Literal =
  "Across your campaigns, you have an allowance of 25,000,000 bytes of words."

// For each campaign.
pub const players = 25

pub const too_many_players: Literal =
  "A campaign can have at most 25 players, counting those who left after having a character."

pub const characters = 500
pub const too_many_characters: Literal = "A campaign can have at most 500 characters."

pub const scenes = 5_000
pub const too_many_scenes: Literal = "A campaign can have at most 5,000 scenes."

pub const facts = 2_000
pub const too_many_facts: Literal = "A campaign can have at most 2,000 facts."

// Each person has their own quota of tellings. With one for the whole campaign, a player could
// count the hidden tellings by using it up.
pub data PerPerson { player: Int, game_master: Int }

pub fn PerPerson.of(self, is_game_master: Bool) -> Int {
  if is_game_master { @game_master } else { @player }
}

pub const tellings = PerPerson { player: 3_000, game_master: 25_000 }

pub const too_many_tellings: Literal =
  "In one campaign, a player can enter 3,000 tellings, and the game master 25,000."

pub const tellings_of_one_fact = PerPerson { player: 250, game_master: 2_000 }

pub const too_many_of_one_fact: Literal =
  "Of one fact, a player can enter 250 tellings, and the game master 2,000."

// The most tellings that the quotas let one fact have. It has to keep a ledger under 1 MB, since
// every telling rewrites its ledger, and larger rows make the store's journal grow by gigabytes.
pub const full_ledger = tellings_of_one_fact.game_master + players * tellings_of_one_fact.player
