// What a retraction or a rewind would do, for the game master to see first.
part of state

// It has just the facts that would lose a telling, in the order of their ids.
pub type Preview { campaign_id: CampaignId, losses: Map<FactId, Loss> }

pub fn State.preview_retraction(
  self,
  master: GameMaster,
  fact: FactId,
  numbers: Numbers,
) -> Preview {
  spec key = (master.campaign_id, fact)
  claim succeeds == (@ledgers.row(key) is some(row) and all_stand(row, numbers))
  claim if succeeds {
    (every listed, _ in result.losses { listed == fact })
      and result.losses.get(fact) is some(lost)
      and @ledgers.row(key) is some(row)
      and lost.foretells(row.standing, :numbered(Set.of(numbers)))
  }

  row = error.found(@ledgers.get((master.campaign_id, fact)))
  lost = Loss.of(row, check_numbers(row, numbers))
  Preview { campaign_id: master.campaign_id, losses: Map.of_pairs([(fact, lost)]) }
}

pub fn State.preview_rewind(self, master: GameMaster, scene: SceneId) -> Preview {
  claim succeeds == @scenes.has((master.campaign_id, scene))
  claim if succeeds {
    every fact: FactId {
      key = (master.campaign_id, fact)
      result.losses.has(fact) == @has_reveal_in(key, scene)
        and if result.losses.get(fact) is some(lost) and @ledgers.row(key) is some(row) {
          lost.foretells(row.standing, :reveals_in(scene))
        }
    }
  }

  if not @scenes.has((master.campaign_id, scene)) { fail error.not_found() }

  var losses = Map<FactId, Loss>()
  keys = @ledgers.keys_in(:under(master.campaign_id))
  for done, key in keys {
    invariant every fact: FactId {
      seen = (master.campaign_id, fact)
      losses.has(fact) == (keys[..done].has(seen) and @has_reveal_in(seen, scene))
    }

    invariant every fact: FactId {
      if losses.get(fact) is some(lost) and @ledgers.row((master.campaign_id, fact)) is some(was) {
        lost.foretells(was.standing, :reveals_in(scene))
      }
    }

    prove key == (master.campaign_id, key.1)
    row = @ledgers.get(key) else panic("the key has just been listed")
    if row.is_touched_by_rewind(scene) { losses[key.1] = Loss.of(row, :reveals_in(scene)) }
  }

  Preview { campaign_id: master.campaign_id, losses }
}

// How many tellings the action would cancel.
pub fn Preview.canceled(self) -> Int { @losses.map((_, lost) => lost.numbers.size).sum() }

// A hash of the losses and nothing else, so it outlasts a restart and any play that doesn't change
// them.
pub fn Preview.stamp(self) -> Text {
  var hash = sha256.Sha256()
  for fact, lost in @losses { hash.add("{fact}{json.encode(lost)}") }
  codec.hex(hash.digest()[..16])
}

// Call this in the same change as the action, so that nothing can come between them.
pub fn Preview.check_stamp(self, seen: Str) {
  if @stamp() != seen {
    fail error.conflict("That would no longer do what its preview showed.", code: "stale_preview")
  }
}

// `knows_from` is none if the character would never know the fact.
pub data PreviewLine {
  fact: FactId,
  title: Text,
  character: CharacterId,
  name: Text,
  knew_from: StoryTime,
  knows_from: StoryTime?,
}

pub PreviewLine is Json { writes_null = true }

// These go by the list of facts, and then by the list of characters. The cursor names a fact and a
// character, and not a position, since play between two pages can add or remove earlier lines.
pub fn State.preview_lines(self, preview: Preview, wanted: Paging) -> store.Page<PreviewLine> {
  facts = @facts.keys_in_by(it => it.title, :under(preview.campaign_id)).map(key => key.1)
  cast = @characters.keys_in_by(it => it.name, :under(preview.campaign_id)).map(key => key.1)
  first = error.check_field("from", place_of(wanted.from, facts, cast), "isn't a cursor")

  var items = List<PreviewLine>()
  for fact_place, fact in facts {
    lost = preview.losses.get(fact) else continue
    if fact_place < first.0 or lost.setbacks.is_empty() { continue }

    setbacks = Map.of(lost.setbacks, setback => (setback.character, setback))
    for character_place, character in cast {
      setback = setbacks.get(character) else continue
      if (fact_place, character_place) < first { continue }
      if items.size == wanted.limit { return store.Page { items, next: "{fact}.{character}" } }
      items.push(@preview_line(preview.campaign_id, fact, setback))
    }
  }

  store.Page { items }
}

// Returns the positions of the cursor's fact and character in their lists.
fn place_of(cursor: Str, facts: [FactId], cast: [CharacterId]) -> (Int, Int)? {
  if cursor.is_empty() { return (0, 0) }
  (fact, character) = cursor.cut('.')
  (
    try facts.find(FactId(try uuid.parse(fact))),
    try cast.find(CharacterId(try uuid.parse(try character))),
  )
}

fn State.preview_line(
  self,
  campaign_id: CampaignId,
  fact: FactId,
  setback: Setback,
) -> PreviewLine {
  Setback { character, knew_from, knows_from } = setback
  title =
    @facts.read((campaign_id, fact), row => copy row.title) else panic("it has just been listed")
  name = @characters.get((campaign_id, character))?.name else panic("it has just been listed")
  PreviewLine { fact, title, character, name, knew_from, knows_from }
}
