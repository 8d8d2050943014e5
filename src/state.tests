// These tests break each rule in `State.rules` on purpose. The routes never do, so nothing else
// would notice if a rule were weakened or removed.
import uuid

const ravenmoor = CampaignId(uuid.nil)

fn tx_for(user_id: Str) -> Tx { saved_state.fake_tx(user_id, Moment.epoch()) }

// Returns whether the rules let `user_id` make this edit to a campaign that Gail runs.
fn is_allowed(user_id: Str, make_edit: fn(edit State)) -> Bool {
  var before = State {}
  before.campaigns.put(ravenmoor, Campaign { name: "Ravenmoor", game_master: "gail" })
  var after = copy before, tx = tx_for(user_id)
  make_edit(edit after)
  saved_state.run_rules(before, after, edit tx)
  tx.broken_rule is none
}

test "only its game master changes a campaign" {
  expect is_allowed("gail", state => state.campaigns.remove(ravenmoor))
  expect not is_allowed("ann", state => state.campaigns.remove(ravenmoor))

  taken_over = Campaign { name: "Ravenmoor", game_master: "ann" }
  expect not is_allowed(each("ann", "gail"), state => state.campaigns.put(ravenmoor, taken_over))
}
