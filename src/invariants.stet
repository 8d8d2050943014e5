// What's true of the stored data after any sequence of requests. `State.rules` has every route
// prove these, including one that's added later. None of this runs.
part of state

// Every fact has a ledger that makes sense, and every ledger has a fact.
spec fn State.is_valid(self) -> Bool {
  every key: (CampaignId, FactId) {
    @facts.has(key) == @ledgers.has(key)
      and if @ledgers.row(key) is some(row) {
        ledger.is_founded(row.standing) and row.is_numbered() and every entry in row.standing {
          @scenes.row((key.0, entry.telling.scene))?.time == entry.telling.time
        }
      }
  }
}

pub proof fn new_state_is_valid() { claim State {}.is_valid() }

// While its campaign lasts, a canceled telling is neither forgotten nor brought back.
spec fn State.revives_nothing(self, before: State) -> Bool {
  every key: (CampaignId, FactId) {
    if @campaigns.has(key.0) and before.ledgers.row(key) is some(was) {
      @ledgers.row(key) is some(now) and every gone in was.canceled {
        now.canceled.has(gone) and not now.standing.has(gone.entry)
      }
    }
  }
}

// While its campaign lasts, a telling is lost only to a rewind that's on record. It was one of that
// scene's reveals, or its teller no longer knew the fact by then.
spec fn State.loses_only_to_rewinds(self, before: State) -> Bool {
  every key: (CampaignId, FactId) {
    if @campaigns.has(key.0) and before.ledgers.row(key) is some(was) {
      @ledgers.row(key) is some(now) and every entry in was.standing {
        now.standing.has(entry) or any gone in now.canceled {
          gone.entry == entry
            and (entry.telling.is_reveal_in(gone.rewind.scene)
              or not ledger.has_source(now.standing, entry.telling))
        }
      }
    }
  }
}
