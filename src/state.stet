// The stored data, and the rules that every change has to follow. The tables are private, so routes
// reach them only through this module's parts, which check who is asking.
part access, campaigns

import error
import unicode
import server/http { SignedIn }
import server/saved_state { Tx }
import server/store
import ./ids { CampaignId }

pub type Name = Text
  where not unicode.trim(it).is_empty() and it.char_count() <= 200, "must be 1 to 200 characters"

pub type State { campaigns: store.Table<CampaignId, Campaign> = store.Table() }
pub State is store.Tables

pub const database = saved_state.Database<State>.new()

pub State is saved_state.Stored {
  keeps_members = true

  fn rules(before: State, after: State, edit tx: Tx) {
    // A new table won't compile until it's listed here.
    State { campaigns } = after

    own_campaigns = campaigns.all_old_rows(before.campaigns, row => row.game_master == tx.user_id)
      and campaigns.all_new_values(before.campaigns, row => row.game_master, id => id == tx.user_id)
    tx.guard_rule("only its game master changes a campaign", own_campaigns)
  }
}
