// The stored data. The tables are private, so routes reach them only through this module's parts,
// which check who is asking.
part access
part allowance
part campaigns
part characters
part corrections
part facts
part handouts
part history
part invariants
part previews
part privacy
part retractions
part rewinds
part rules
part scenes
part sizes
part tellings

import codec
import error
import json { Json }
import sha256
import unicode
import uuid
import server/http { SignedIn }
import server/saved_state { Tx }
import server/store
import ./alphabet { alphabetical }
import ./ids { CampaignId, CharacterId, FactId, SceneId }
import ./ledger { Cause, Choice, Entry, Ledger, Retraction, Rewind, StoryTime, Telling }
import ./limits
import ./loss { Loss, Setback }
import ./paging { Paging }

pub type Name = Text
  where not unicode.trim(it).is_empty() and it.char_count() <= 200, "must be 1 to 200 characters"

// Every key begins with its campaign, so an id from another campaign finds nothing.
type ByCampaign<Id: store.SavedKey, Row: Copy + Owned, By: store.Indexes<(CampaignId, Id), Row>> =
  store.Table<(CampaignId, Id), Row, store.InMemory, By>

pub type State {
  campaigns: store.Table<CampaignId, Campaign, store.InMemory, CampaignIndexes> = store.Table(),
  seats: ByCampaign<Text, Seat, SeatIndexes> = store.Table(),
  characters: ByCampaign<CharacterId, Character, CharacterIndexes> = store.Table(),
  scenes: ByCampaign<SceneId, Scene, SceneIndexes> = store.Table(),
  facts: ByCampaign<FactId, Fact, FactIndexes> = store.Table(),
  ledgers: ByCampaign<FactId, Ledger, LedgerIndexes> = store.Table(),

  // How many tellings of each fact each person has entered.
  tallies: store.Table<(CampaignId, FactId, Text), Size> = store.Table(),
}

pub State is store.Tables

pub const database = saved_state.Database<State>.new()

pub State is saved_state.Stored {
  keeps_members = true

  fn rules(before: State, after: State, edit tx: Tx) {
    guard_authority(before, after, edit tx)
    guard_allowance(before, after, edit tx)
    guard_quotas(before, after, edit tx)

    // These bind the game master too.
    kept_record = tx.keeps_rule("what's canceled stays canceled", keeps_record(before, after))
    proved require kept_record

    is_on_time = tells_on_time(before, after)
    tx.guard_rule("a telling's time is its scene's", is_on_time)

    moves_together = moves_tellings(before, after)
    tx.guard_rule("a scene's tellings move with it", moves_together)

    // Only the tests that break a rule on purpose skip these.
    if not tx.skips_proof {
      proved require if before.is_valid() { is_on_time }
      proved require if before.is_valid() { after.is_valid() }
      proved require if before.is_valid() { moves_together }
      proved require if before.is_valid() { after.revives_nothing(before) }
      proved require after.loses_only_what_is_undone(before)
      proved require if before.has_valid_seats() { after.has_valid_seats() }
      proved require if before.has_valid_seats() { after.renews_no_quota(before) }
    }
  }
}
