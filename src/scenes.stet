// Scenes, which may be entered in any order, and the one that's being played.
part of state

pub data Scene { title: Name, time: StoryTime }

data SceneIndexes { time: store.Index<(CampaignId, Int)>, words: store.Index<CampaignId> }

SceneIndexes is store.Indexes<(CampaignId, SceneId), Scene> {
  fn add_keys(edit self, key: (CampaignId, SceneId), scene: Scene) {
    @time.add((key.0, scene.time))
    @words.add_amount(key.0, scene.words())
  }
}

pub data SceneView { id: SceneId, title: Text, time: StoryTime }
pub SceneView is Json

pub fn SceneView.new(id: SceneId, scene: Scene) -> SceneView {
  SceneView { id, title: scene.title, time: scene.time }
}

pub fn State.add_scene(edit self, master: GameMaster, id: SceneId, take scene: Scene) {
  @scenes.insert((master.campaign_id, id), scene)
}

// This is for the game master alone, since it has the scenes that are still to be played.
pub fn State.list_scenes(self, master: GameMaster, wanted: Paging) -> store.Page<(SceneId, Scene)> {
  rows = @scenes.all_by(it => it.time).under(master.campaign_id)
  rows.page(wanted.from, wanted.limit, ((_, id), scene) => (id, scene))
}

pub fn State.set_current_scene(edit self, master: GameMaster, id: SceneId) {
  if not @scenes.has((master.campaign_id, id)) { fail error.not_found() }
  @edit_campaign(master.campaign_id, campaign => { campaign.current_scene = id })
}

// Returns none until the game master has chosen one.
pub fn State.current_scene(self, viewer: Viewer) -> SceneView? {
  @stored_scene(viewer.campaign_id, try viewer.campaign.current_scene)
}

// Looks up an id that was saved in another row.
fn State.stored_scene(self, campaign_id: CampaignId, id: SceneId) -> SceneView {
  SceneView(id, @scenes.get((campaign_id, id)) else panic("a scene lasts as long as its campaign"))
}
