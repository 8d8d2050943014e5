// What's true of the stored data after any sequence of requests. `State.rules` has every route
// prove these, including one that's added later. None of this runs.
part of state

// Every fact has a ledger that makes sense, and every ledger has a fact.
spec fn State.is_valid(self) -> Bool {
  every key: (CampaignId, FactId) {
    @facts.has(key) == @ledgers.has(key)
      and if @ledgers.row(key) is some(row) {
        ledger.is_founded(row.standing) and row.is_numbered() and every entry in row.standing {
          @scenes.row((key.0, entry.telling.scene))?.time == entry.telling.time
        }
      }
  }
}

pub proof fn new_state_is_valid() { claim State {}.is_valid() and State {}.has_valid_seats() }

// While its campaign lasts, a canceled telling is neither forgotten nor brought back, at any time.
spec fn State.revives_nothing(self, before: State) -> Bool {
  every key: (CampaignId, FactId) {
    if @campaigns.has(key.0) and before.ledgers.row(key) is some(was) {
      @ledgers.row(key) is some(now) and every gone in was.canceled {
        now.canceled.has(gone) and every entry in now.standing { entry.number != gone.entry.number }
      }
    }
  }
}

// While its campaign lasts, a telling is lost only to a rewind or a retraction that's on record. It
// was one of that scene's reveals, or was chosen, or its teller no longer knew the fact by then.
spec fn State.loses_only_what_is_undone(self, before: State) -> Bool {
  every key: (CampaignId, FactId) {
    if @campaigns.has(key.0) and before.ledgers.row(key) is some(was) {
      @ledgers.row(key) is some(now) and every entry in was.standing {
        still_stands(entry, now.standing) or any gone in now.canceled {
          gone.entry == entry
            and (was_asked_for(gone) or not ledger.has_source(now.standing, entry.telling))
        }
      }
    }
  }
}

// Only its time may differ, which `is_valid` ties to its scene's.
spec fn still_stands(entry: Entry, standing: [Entry]) -> Bool {
  any kept in standing { kept == ledger.at_time(entry, kept.telling.time) }
}

spec fn was_asked_for(gone: ledger.Canceled) -> Bool {
  match gone.cause {
    :rewound(rewind) => gone.entry.telling.is_reveal_in(rewind.scene)
    :retracted(retraction) => retraction.chosen
  }
}

// Whoever plays a character is on record as having had one. A seat without that record is in use,
// and has entered no tellings unless it's the game master's.
spec fn State.has_valid_seats(self) -> Bool {
  (every key: (CampaignId, CharacterId) {
    if @characters.row(key) is some(row) and row.player is some(player) {
      @seats.row((key.0, player))?.has_had_character == true
    }
  })
    and every key: (CampaignId, Text) {
      if @seats.row(key) is some(seat) and not seat.has_had_character {
        not seat.has_left
          and (seat.tellings_entered == 0 or @campaigns.row(key.0)?.game_master == key.1)
      }
    }
}

// While a campaign lasts, nobody's counts of tellings go down, and someone who has had a character
// there keeps their place.
spec fn State.renews_no_quota(self, before: State) -> Bool {
  (every key: (CampaignId, Text) {
    if @campaigns.has(key.0) and before.seats.row(key) is some(was) {
      (@seats.row(key)?.tellings_entered else 0) >= was.tellings_entered
        and if was.has_had_character { @seats.row(key)?.has_had_character == true }
    }
  })
    and every key: (CampaignId, FactId, Text) {
      if @campaigns.has(key.0) {
        (@tallies.row(key) else 0) >= (before.tallies.row(key) else 0)
      }
    }
}
