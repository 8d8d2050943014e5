// Rewinding a scene, which cancels its reveals of every fact.
part of state

// How many of one fact's tellings a rewind canceled.
pub data Undone { fact: FactId, tellings: Int }
pub Undone is Json

// The scene itself stays, and can be played again.
pub fn State.rewind_scene(edit self, master: GameMaster, rewind: Rewind) -> List<Undone> {
  claim succeeds == (old @scenes).has((master.campaign_id, rewind.scene))
  claim if succeeds {
    every fact: FactId { not @has_reveal_in((master.campaign_id, fact), rewind.scene) }
  }

  claim if fails { identical(self, old self) }
  claim identical(self, State { ..old self, ledgers: @ledgers })
  claim if succeeds {
    every key: (CampaignId, FactId) {
      if key.0 == master.campaign_id and (old self).has_reveal_in(key, rewind.scene) {
        @has_rewound(old self, key, rewind)
      } else {
        identical(@ledgers.row(key), (old @ledgers).row(key))
      }
    }
  }

  // The reply counts what each fact lost, and leaves out those that had no reveal in the scene.
  claim if succeeds {
    (every line in result {
      key = (master.campaign_id, line.fact)
      (old self).has_reveal_in(key, rewind.scene)
        and line.tellings == (old self).standing_count(key) - @standing_count(key)
    })
      and every fact: FactId {
        if (old self).has_reveal_in((master.campaign_id, fact), rewind.scene) {
          any line in result { line.fact == fact }
        }
      }
  }

  if not @scenes.has((master.campaign_id, rewind.scene)) { fail error.not_found() }

  var undone = List<Undone>()
  keys = @ledgers.keys_in(:under(master.campaign_id))

  for done, key in keys {
    invariant identical(self, State { ..old self, ledgers: @ledgers })
    invariant every other: (CampaignId, FactId) {
      if keys[..done].has(other) and (old self).has_reveal_in(other, rewind.scene) {
        @has_rewound(old self, other, rewind) and any line in undone { line.fact == other.1 }
      } else {
        identical(@ledgers.row(other), (old @ledgers).row(other))
      }
    }

    invariant every line in undone {
      listed = (master.campaign_id, line.fact)
      keys[..done].has(listed)
        and (old self).has_reveal_in(listed, rewind.scene)
        and line.tellings == (old self).standing_count(listed) - @standing_count(listed)
    }

    prove key == (master.campaign_id, key.1)
    var row = @ledgers.get(key) else panic("the key has just been listed")
    if not row.is_touched_by_rewind(rewind.scene) { continue }

    canceled_before = row.canceled.size
    row.cancel(:reveals_in(rewind.scene), rewind.at)
    undone.push(Undone { fact: key.1, tellings: row.canceled.size - canceled_before })
    @ledgers.put(key, row)
  }

  undone
}

// Whichever fact or campaign it's in, a chain of tellings that owes nothing to the scene's reveals
// still stands after the rewind. Nothing calls this: it's here to be proved.
pub fn State.rewind_spares_independent_chain(
  self,
  master: GameMaster,
  rewind: Rewind,
  key: (CampaignId, FactId),
  chain: [Entry],
) -> ProofOnly<Bool> fails nothing {
  claim result

  was = @ledgers.get(key) else return proof_only(true)
  var after = copy self

  // allow(lost-edit): the rewind is only tried, to see what it leaves.
  _ = after.rewind_scene(master, rewind) catch _ { [] }
  now = after.ledgers.get(key) else return proof_only(false)

  spec is_independent = ledger.is_founded(chain) and every entry in chain {
    was.standing.has(entry)
      and (entry.telling.teller is not none or entry.telling.scene != rewind.scene)
  }

  prove if is_independent {
    every entry in chain { now.standing.has(entry) }
  } by {
    ledger.independent_chain_is_kept(was.standing, now.standing, :reveals_in(rewind.scene), chain)
  }

  proof_only(not is_independent or every entry in chain { now.standing.has(entry) })
}

spec fn State.has_reveal_in(self, key: (CampaignId, FactId), scene: SceneId) -> Bool {
  @ledgers.row(key) is some(row) and any entry in row.standing {
    entry.telling.teller is none and entry.telling.scene == scene
  }
}

spec fn State.has_rewound(self, before: State, key: (CampaignId, FactId), rewind: Rewind) -> Bool {
  was = before.ledgers.row(key) else return false
  now = @ledgers.row(key) else return false
  now.is_canceled_from(was, :reveals_in(rewind.scene), rewind.at)
    and ledger.is_left_by(was.standing, :reveals_in(rewind.scene), now.standing)
    and (not was.is_numbered() or now.is_numbered())
}

spec fn State.standing_count(self, key: (CampaignId, FactId)) -> Int {
  if @ledgers.row(key) is some(row) { row.standing.size } else { 0 }
}
