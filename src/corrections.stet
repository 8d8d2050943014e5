// Correcting a scene's title or time. Tellings keep a copy of their scene's time, so they move too.
part of state

// A share that would come before its teller knew the fact, by its number in that fact's history.
pub data StrandedShare { fact: FactId, number: Size }

// A correction cancels nothing, so it's refused if it would leave a share with no source.
pub fn State.correct_scene(edit self, master: GameMaster, id: SceneId, scene: Scene) {
  spec scene_key = (master.campaign_id, id)
  spec moves = (old @scenes).row(scene_key)?.time != scene.time
  claim succeeds
    == ((old @scenes).has(scene_key)
      and (not moves or (old self).can_move(master.campaign_id, id, scene.time)))
  claim if fails { identical(self, old self) }
  claim identical(self, State { ..old self, scenes: @scenes, ledgers: @ledgers })
  claim @scenes.differs_only_at(old @scenes, scene_key)
  claim if succeeds { @scenes.row(scene_key) == scene }
  claim if succeeds {
    every key: (CampaignId, FactId) {
      if moves and key.0 == master.campaign_id and (old self).has_telling_in(key, id) {
        @ledgers.row(key) is some(now) and (old self).moves_to(key, id, scene.time, now)
      } else {
        identical(@ledgers.row(key), (old @ledgers).row(key))
      }
    }
  }

  old_time = error.found(@scenes.get((master.campaign_id, id))).time
  if scene.time != old_time {
    moved = @moved_ledgers(master.campaign_id, id, scene.time)
    for fact, row in moved {
      invariant every key: (CampaignId, FactId) {
        if key.0 == master.campaign_id and moved.has(key.1) and not _rest.has(key.1) {
          identical(@ledgers.row(key), moved.get(key.1))
        } else {
          identical(@ledgers.row(key), (old @ledgers).row(key))
        }
      }

      @ledgers.put((master.campaign_id, fact), row)
    }
  }

  @scenes.put((master.campaign_id, id), scene)
}

// Returns each ledger that has a standing telling in the scene, as it would be after the move.
fn State.moved_ledgers(
  self,
  campaign_id: CampaignId,
  scene: SceneId,
  time: StoryTime,
) -> Map<FactId, Ledger> {
  claim succeeds == @can_move(campaign_id, scene, time)
  claim if succeeds {
    every fact: FactId {
      result.has(fact) == @has_telling_in((campaign_id, fact), scene)
        and if result.get(fact) is some(now) { @moves_to((campaign_id, fact), scene, time, now) }
    }
  }

  var moved = Map<FactId, Ledger>()
  keys = @ledgers.keys_in(:under(campaign_id))
  for done, key in keys {
    invariant every fact: FactId {
      seen = (campaign_id, fact)
      moved.has(fact) == (keys[..done].has(seen) and @has_telling_in(seen, scene))
    }

    invariant every fact: FactId {
      if moved.get(fact) is some(now) { @moves_to((campaign_id, fact), scene, time, now) }
    }

    prove key == (campaign_id, key.1)
    var row = @ledgers.get(key) else panic("the key has just been listed")
    if not row.is_touched_by_move(scene) { continue }

    row.move_scene(scene, time) catch stranded {
      fail StrandedShare { fact: key.1, number: stranded.number }
    }

    moved[key.1] = row
  }

  moved
}

spec fn State.has_telling_in(self, key: (CampaignId, FactId), scene: SceneId) -> Bool {
  @ledgers.row(key) is some(row) and any entry in row.standing { entry.telling.scene == scene }
}

spec fn State.can_move(self, campaign_id: CampaignId, scene: SceneId, time: StoryTime) -> Bool {
  every fact: FactId {
    if @has_telling_in((campaign_id, fact), scene)
        and @ledgers.row((campaign_id, fact)) is some(row) {
      ledger.can_move(row.standing, scene, time)
    }
  }
}

// Moving the scene turns the stored ledger into `now`.
spec fn State.moves_to(
  self,
  key: (CampaignId, FactId),
  scene: SceneId,
  time: StoryTime,
  now: Ledger,
) -> Bool {
  was = @ledgers.row(key) else return false
  now.is_moved_from(was, scene, time) and (not was.is_numbered() or now.is_numbered())
}
