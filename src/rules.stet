// Rules that are checked after every change, whichever route made it. If one is broken, nothing is
// saved.
part of state

fn guard_authority(before: State, after: State, edit tx: Tx) {
  // A new table won't compile until it's listed here.
  State { campaigns, seats, characters, scenes, facts, ledgers, tallies } = after
  user = copy tx.user_id

  own_campaigns = campaigns.all_old_rows(before.campaigns, row => row.game_master == user)
    and campaigns.all_new_values(before.campaigns, row => row.game_master, id => id == user)
  tx.guard_rule("only its game master changes a campaign", own_campaigns)

  own_seats = seats.all_changes(before.seats, ((id, holder), _, _) => {
    runs(before, after, user, id) or holder == user
  })

  tx.guard_rule("only the game master changes another's seat", own_seats)

  own_characters = characters.all_changes(before.characters, ((id, _), old_row, new_row) => {
    runs(before, after, user, id)
      or (old_row is some(row)
        and row.player == user
        and new_row == Character { ..row, player: none })
  })

  tx.guard_rule("a player can give up a character, and change nothing else of one", own_characters)

  own_scenes = scenes.all_changes(before.scenes, ((id, _), _, new_row) => {
    runs(before, after, user, id) and (new_row is not none or not campaigns.has(id))
  })

  tx.guard_rule(
    "only the game master writes a scene, which lasts as long as its campaign",
    own_scenes,
  )

  own_facts = facts.all_changes(before.facts, ((id, _), _, _) => runs(before, after, user, id))
  tx.guard_rule("only the game master writes facts", own_facts)

  own_ledgers = ledgers.all_changes(before.ledgers, ((id, _), old_row, new_row) => {
    runs(before, after, user, id)
      or (old_row is some(was)
        and new_row is some(now)
        and before.only_adds_own_shares(user, id, was, now))
  })

  tx.guard_rule(
    "a player only adds their own characters' shares, in the current scene",
    own_ledgers,
  )

  own_tallies = tallies.all_changes(before.tallies, ((id, _, holder), _, _) => {
    runs(before, after, user, id) or holder == user
  })

  tx.guard_rule("only the game master changes another's tally", own_tallies)
}

fn State.only_adds_own_shares(self, user: Str, id: CampaignId, was: Ledger, now: Ledger) -> Bool {
  now.canceled == was.canceled
    and now.standing.first_items(was.standing.size) == was.standing
    and now.standing[was.standing.size..].all(entry => {
      entry.telling.teller is some(teller)
        and @characters.get((id, teller))?.player == user
        and @campaigns.get(id)?.current_scene == entry.telling.scene
    })
}

// This looks at both states, since the change may be the one that starts or deletes the campaign.
fn runs(before: State, after: State, user: Str, id: CampaignId) -> Bool {
  (before.campaigns.get(id) else after.campaigns.get(id)) is some(row) and row.game_master == user
}

// A ledger lasts as long as its campaign, never shrinks, and keeps its canceled entries as they
// are.
fn keeps_record(before: State, after: State) -> Bool {
  after.ledgers.all_changes(before.ledgers, ((id, _), old_row, new_row) => {
    was = old_row else return true
    now = new_row else return not after.campaigns.has(id)
    now.canceled.first_items(was.canceled.size) == was.canceled and now.size() >= was.size()
  })
}

// This looks up only the new tellings' scenes, since a ledger may have thousands of older ones.
fn tells_on_time(before: State, after: State) -> Bool {
  after.ledgers.all_changes(before.ledgers, ((id, _), old_row, new_row) => {
    now = new_row else return true
    first_new = old_row?.size() else 0
    now.standing.all(entry => {
      entry.number < first_new
        or after.scenes.get((id, entry.telling.scene))?.time == entry.telling.time
    })
  })
}

// When a scene's time changes, none of its standing tellings is left at another.
fn moves_tellings(before: State, after: State) -> Bool {
  after.scenes.all_changes(before.scenes, ((id, scene), old_row, new_row) => {
    was = old_row else return true
    now = new_row else return true
    now.time == was.time or after.is_all_told_at(id, scene, now.time)
  })
}

fn State.is_all_told_at(self, id: CampaignId, scene: SceneId, time: StoryTime) -> Bool {
  claim if @is_valid() and @scenes.row((id, scene))?.time == time { result }

  for key in @ledgers.keys_in(:under(id)) {
    row = @ledgers.get(key) else panic("the key has just been listed")
    for entry in row.standing {
      if entry.telling.scene == scene and entry.telling.time != time { return false }
    }
  }

  true
}

// A request may break these, and then gets 409 with the message. limits.stet has the numbers.
fn guard_quotas(before: State, after: State, edit tx: Tx) {
  State { campaigns, seats, characters, scenes, facts, ledgers: _, tallies } = after

  tx.guard_rule(
    "the quota of campaigns",
    campaigns.count_by(it => it.game_master, tx.user_id) <= limits.campaigns,
    message: limits.too_many_campaigns,
  )

  // The game master has a seat too.
  tx.guard_rule(
    "the quota of seats",
    seats.all_changes(before.seats, ((id, _), _, _) => seats.count_under(id) <= 1 + limits.players),
    message: limits.too_many_players,
  )
  tx.guard_rule(
    "the quota of characters",
    characters.all_changes(before.characters, ((id, _), _, _) => {
      characters.count_under(id) <= limits.characters
    }),
    message: limits.too_many_characters,
  )
  tx.guard_rule(
    "the quota of scenes",
    scenes.all_changes(before.scenes, ((id, _), _, _) => scenes.count_under(id) <= limits.scenes),
    message: limits.too_many_scenes,
  )
  tx.guard_rule(
    "the quota of facts",
    facts.all_changes(before.facts, ((id, _), _, _) => facts.count_under(id) <= limits.facts),
    message: limits.too_many_facts,
  )
  tx.guard_rule(
    "the quota of tellings",
    seats.all_changes(before.seats, ((id, holder), _, new_row) => {
      seat = new_row else return true
      seat.tellings_entered <= limits.tellings.of(is_game_master: runs(before, after, holder, id))
    }),
    message: limits.too_many_tellings,
  )
  tx.guard_rule(
    "the quota of one fact's tellings",
    tallies.all_changes(before.tallies, ((id, _, holder), _, new_row) => {
      tally = new_row else return true
      tally <= limits.tellings_of_one_fact.of(is_game_master: runs(before, after, holder, id))
    }),
    message: limits.too_many_of_one_fact,
  )
}
