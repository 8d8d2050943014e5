// Correcting a scene's title or time. Tellings keep a copy of their scene's time, so they move too.
part of state

// A share that would come before its teller knew the fact, by its number in that fact's history.
pub data StrandedShare { fact: FactId, number: Size }

// A correction cancels nothing, so it's refused if it would leave a share with no source.
pub fn State.correct_scene(edit self, master: GameMaster, id: SceneId, scene: Scene) {
  old_time = error.found(@scenes.get((master.campaign_id, id))).time
  if scene.time != old_time {
    for fact, row in @moved_ledgers(master.campaign_id, id, scene.time) {
      @ledgers.put((master.campaign_id, fact), row)
    }
  }

  @scenes.put((master.campaign_id, id), scene)
}

// Returns each ledger that has a standing telling in the scene, as it would be after the move.
fn State.moved_ledgers(
  self,
  campaign_id: CampaignId,
  scene: SceneId,
  time: StoryTime,
) -> Map<FactId, Ledger> {
  var moved = Map<FactId, Ledger>()
  for key in @ledgers.keys_in(:under(campaign_id)) {
    var row = @ledgers.get(key) else panic("the key has just been listed")
    if not row.standing.any(entry => entry.telling.scene == scene) { continue }

    row.move_scene(scene, time) catch stranded {
      fail StrandedShare { fact: key.1, number: stranded.number }
    }

    moved[key.1] = row
  }

  moved
}
