// What a character knows. This is the only way that a fact's words reach a player.
part of state

// A fact, and how the character first learned it. `told_by` is none if it was revealed to them.
pub data Handout {
  fact: FactId,
  title: Text,
  text: Text,
  learned_in: SceneView,
  told_by: CharacterId?,
}

pub Handout is Json { writes_null = true }

// These are in the order that the character learned them.
pub fn State.handouts(self, viewpoint: Viewpoint, wanted: Paging) -> store.Page<Handout> {
  claim every handout in result.items { @knows(viewpoint, handout.fact) }

  @ledgers
    .all_by(it => it.known_since)
    .under((viewpoint.campaign_id, viewpoint.character))
    .through((viewpoint.campaign_id, viewpoint.character, viewpoint.time))
    .page(wanted.from, wanted.limit, ((_, fact), _) => @handout(viewpoint, fact))
}

spec fn State.knows(self, viewpoint: Viewpoint, fact: FactId) -> Bool {
  @ledgers.row((viewpoint.campaign_id, fact)) is some(row)
    and ledger.has_heard(row.standing, viewpoint.character, viewpoint.time)
}

fn State.handout(self, viewpoint: Viewpoint, fact: FactId) -> Handout? {
  claim (result is not none) == @knows(viewpoint, fact)
  claim if result is some(handout) {
    handout.fact == fact
      and @facts.row((viewpoint.campaign_id, fact)) is some(row)
      and handout.title == row.title
      and handout.text == row.text
  }

  key = (viewpoint.campaign_id, fact)
  first = try try @ledgers.read(key, row => row.first_heard(viewpoint.character, viewpoint.time))
  Fact { title, text } = @facts.get(key) else panic("a ledger is saved with its fact")
  learned_in = @stored_scene(viewpoint.campaign_id, first.scene)
  Handout { fact, title, text, learned_in, told_by: first.teller }
}
