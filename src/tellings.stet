// Changes to who knows what. Each fact has a Ledger, which decides whether a telling is possible.
part of state

// By campaign, listener and story time, so that listing what a character knows never visits a fact
// that's hidden from them.
data LedgerIndexes { known_since: store.Index<(CampaignId, CharacterId, Int)> }

LedgerIndexes is store.Indexes<(CampaignId, FactId), Ledger> {
  fn add_keys(edit self, key: (CampaignId, FactId), row: Ledger) {
    // Each listener gets one key, at the time from which they know the fact.
    claim every added: (CampaignId, CharacterId, Int) {
      @known_since.has(added)
        == ((old @known_since).has(added)
          or (added.0 == key.0
            and ledger.has_heard(row.standing, added.1, added.2)
            and not ledger.has_heard(row.standing, added.1, added.2 - 1)))
    }

    times = row.earliest_times()
    for character, time in times {
      invariant every added: (CampaignId, CharacterId, Int) {
        @known_since.has(added)
          == ((old @known_since).has(added)
            or (added.0 == key.0 and not _rest.has(added.1) and times.get(added.1) == added.2))
      }

      @known_since.add((key.0, character, time))
    }
  }
}

pub type Listeners = List<CharacterId> where not it.is_empty(), "must name at least one character"

pub fn State.reveal_fact(
  edit self,
  master: GameMaster,
  scene_id: SceneId,
  fact: FactId,
  listeners: Listeners,
) {
  claim succeeds
    == ((old @scenes).has((master.campaign_id, scene_id))
      and (old @ledgers).has((master.campaign_id, fact))
      and (old self).has_characters(master.campaign_id, listeners))
  claim if fails { identical(self, old self) }
  claim if succeeds {
    @scenes.row((master.campaign_id, scene_id)) is some(row)
      and @tells_just(old self, (master.campaign_id, fact), scene_id, row.time, none, listeners)
      and @changes_only(old self, master.campaign_id, master.user_id, fact)
  }

  scene = error.found(@scenes.get((master.campaign_id, scene_id)))
  tellings = @check_listeners(master.campaign_id, listeners)
    .map(listener => Telling { scene: scene_id, time: scene.time, teller: none, listener })
  @record(master.campaign_id, master.user_id, fact, tellings)
}

pub fn State.share_fact(edit self, teller: Viewpoint, fact: FactId, listeners: Listeners) {
  claim succeeds
    == ((old self).knows(teller, fact)
      and not listeners.has(teller.character)
      and (old self).has_characters(teller.campaign_id, listeners))
  claim if fails { identical(self, old self) }
  claim if succeeds {
    key = (teller.campaign_id, fact)
    @tells_just(old self, key, teller.scene, teller.time, teller.character, listeners)
      and @changes_only(old self, teller.campaign_id, teller.user_id, fact)
  }

  if listeners.has(teller.character) {
    fail error.bad_request("A character can't tell themselves.", code: "tells_self")
  }

  tellings = @check_listeners(teller.campaign_id, listeners).map(listener => {
    Telling { scene: teller.scene, time: teller.time, teller: teller.character, listener }
  })

  @record(teller.campaign_id, teller.user_id, fact, tellings)
}

spec fn State.has_characters(self, campaign_id: CampaignId, ids: [CharacterId]) -> Bool {
  every id in ids { @characters.has((campaign_id, id)) }
}

// The ledger has gained one telling for each of the listeners, and is otherwise as it was.
spec fn State.tells_just(
  self,
  before: State,
  key: (CampaignId, FactId),
  scene: SceneId,
  time: StoryTime,
  teller: CharacterId?,
  listeners: [CharacterId],
) -> Bool {
  was = before.ledgers.row(key) else return false
  now = @ledgers.row(key) else return false
  if now.canceled != was.canceled or not was.standing.is_prefix_of(now.standing) { return false }

  added = now.standing[was.standing.size..]
  (every entry in added {
    listener = entry.telling.listener
    listeners.has(listener) and entry.telling == Telling { scene, time, teller, listener }
  })
    and (every listener in listeners {
      any entry in added { entry.telling.listener == listener }
    })
    and added.all_distinct(entry => entry.telling.listener)
}

// Nothing has changed but one fact's ledger, and the user's seat and tally, which are each charged
// for what's new.
spec fn State.changes_only(
  self,
  before: State,
  campaign_id: CampaignId,
  user_id: Str,
  fact: FactId,
) -> Bool {
  was = before.ledgers.row((campaign_id, fact)) else return false
  now = @ledgers.row((campaign_id, fact)) else return false
  old_seat = before.seats.row((campaign_id, user_id)) else return false
  seat = @seats.row((campaign_id, user_id)) else return false
  tally = (campaign_id, fact, copy user_id)
  added = now.standing.size - was.standing.size

  identical(self, State { ..before, ledgers: @ledgers, seats: @seats, tallies: @tallies })
    and @ledgers.differs_only_at(before.ledgers, (campaign_id, fact))
    and @seats.differs_only_at(before.seats, (campaign_id, user_id))
    and seat == Seat { ..old_seat, tellings_entered: seat.tellings_entered }
    and seat.tellings_entered - old_seat.tellings_entered == added
    and @tallies.differs_only_at(before.tallies, tally)
    and (@tallies.row(tally) else 0) - (before.tallies.row(tally) else 0) == added
}

// Returns them without repeats.
fn State.check_listeners(self, campaign_id: CampaignId, listeners: Listeners) -> List<CharacterId> {
  claim succeeds == @has_characters(campaign_id, listeners)
  claim if succeeds {
    (every id in listeners { result.has(id) })
      and (every id in result { listeners.has(id) })
      and result.all_distinct(id => id)
  }

  if not listeners.all(id => @characters.has((campaign_id, id))) {
    fail error.bad_request("A listener isn't in this campaign.", code: "unknown_character")
  }

  Set.of(listeners).keys()
}

fn State.record(
  edit self,
  campaign_id: CampaignId,
  user_id: Str,
  fact: FactId,
  tellings: [Telling],
) {
  var row = @ledgers.get((campaign_id, fact)) else fail unknown_fact()
  if not row.record(tellings) { fail unknown_fact() }
  @ledgers.put((campaign_id, fact), row)
  @edit_seat(campaign_id, user_id, seat => { seat.tellings_entered += tellings.size })
  tally = (campaign_id, fact, copy user_id)
  @tallies.put(tally, (@tallies.get(tally) else 0) + tellings.size)
}

// A fact that the teller doesn't know has to get the same answer as one that doesn't exist.
fn unknown_fact() -> error.Error {
  error.new(404, "There's no such fact, or its teller doesn't know it yet.", code: "unknown_fact")
}
