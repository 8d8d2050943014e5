// What a character knows. This is the only way that a fact's words reach a player.
part of state

// A fact, and how the character first learned it. `told_by` is none if it was revealed to them.
pub data Handout {
  fact: FactId,
  title: Text,
  text: Text,
  learned_in: SceneView,
  told_by: CharacterId?,
}

pub Handout is Json { writes_null = true }

// These are in the order that the character learned them.
pub fn State.handouts(self, viewpoint: Viewpoint, wanted: Paging) -> store.Page<Handout> {
  claim every handout in result.items { @knows(viewpoint, handout.fact) }
  claim every handout in result.items { @is_true_handout(viewpoint, handout) }

  // A proof isn't told which rows are on a page, so this is left to the tests. It's proved that the
  // index has every fact that's known, and that `handout` drops none of them.
  tested claim if wanted.from.is_empty() and result.next is none {
    every (_, fact) in @ledgers.keys_in(:under(viewpoint.campaign_id)) {
      result.items.count(handout => handout.fact == fact) == Int(@knows(viewpoint, fact))
    }
  }

  @ledgers
    .all_by(it => it.known_since)
    .under((viewpoint.campaign_id, viewpoint.character))
    .through((viewpoint.campaign_id, viewpoint.character, viewpoint.time))
    .page(wanted.from, wanted.limit, ((_, fact), _) => @handout(viewpoint, fact))
}

spec fn State.knows(self, viewpoint: Viewpoint, fact: FactId) -> Bool {
  @ledgers.row((viewpoint.campaign_id, fact)) is some(row)
    and ledger.has_heard(row.standing, viewpoint.character, viewpoint.time)
}

// It has the fact's own words, and the scene and the teller of the character's first hearing.
spec fn State.is_true_handout(self, viewpoint: Viewpoint, handout: Handout) -> Bool {
  fact = @facts.row((viewpoint.campaign_id, handout.fact)) else return false
  row = @ledgers.row((viewpoint.campaign_id, handout.fact)) else return false
  scene = @scenes.row((viewpoint.campaign_id, handout.learned_in.id)) else return false

  handout.title == fact.title
    and handout.text == fact.text
    and handout.learned_in.title == scene.title
    and handout.learned_in.time == scene.time
    and any first in row.standing {
      ledger.is_first_hearing(row.standing, first)
        and first.telling.listener == viewpoint.character
        and first.telling.time <= viewpoint.time
        and first.telling.scene == handout.learned_in.id
        and first.telling.teller == handout.told_by
    }
}

fn State.handout(self, viewpoint: Viewpoint, fact: FactId) -> Handout? {
  claim (result is not none) == @knows(viewpoint, fact)
  claim if result is some(handout) {
    handout.fact == fact and @is_true_handout(viewpoint, handout)
  }

  key = (viewpoint.campaign_id, fact)
  first = try try @ledgers.read(key, row => row.first_heard(viewpoint.character, viewpoint.time))
  Fact { title, text } = @facts.get(key) else panic("a ledger is saved with its fact")
  learned_in = @stored_scene(viewpoint.campaign_id, first.scene)
  Handout { fact, title, text, learned_in, told_by: first.teller }
}
