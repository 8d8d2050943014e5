// Rewinding a scene, and the game master's record of what was told and what was undone.
part of state

// How many of one fact's tellings a rewind canceled.
pub data Undone { fact: FactId, tellings: Int }
pub Undone is Json

// The scene itself stays, and can be played again.
pub fn State.rewind_scene(edit self, master: GameMaster, rewind: Rewind) -> List<Undone> {
  claim succeeds == (old @scenes).has((master.campaign_id, rewind.scene))
  claim if succeeds {
    every fact: FactId { not @has_reveal_in((master.campaign_id, fact), rewind.scene) }
  }

  if not @scenes.has((master.campaign_id, rewind.scene)) { fail error.not_found() }

  var undone = List<Undone>()
  keys = @ledgers.keys_in(:under(master.campaign_id))

  for done, key in keys {
    invariant every fact: FactId {
      if @ledgers.has((master.campaign_id, fact)) { keys.has((master.campaign_id, fact)) }
    }

    invariant every i in 0..done { not @has_reveal_in(keys[i], rewind.scene) }

    var row = @ledgers.get(key) else panic("the key has just been listed")
    if not row.standing.any(entry => entry.telling.is_reveal_in(rewind.scene)) { continue }

    canceled_before = row.canceled.size
    row.rewind(rewind)
    undone.push(Undone { fact: key.1, tellings: row.canceled.size - canceled_before })
    @ledgers.put(key, row)
  }

  undone
}

spec fn State.has_reveal_in(self, key: (CampaignId, FactId), scene: SceneId) -> Bool {
  @ledgers.row(key) is some(row) and any entry in row.standing {
    entry.telling.teller is none and entry.telling.scene == scene
  }
}

// `from` is none for a reveal, and `rewound` is none while the telling stands.
pub data HistoryLine {
  number: Int,
  scene: SceneView,
  from: CharacterId?,
  to: CharacterId,
  rewound: Rewind?,
}

pub HistoryLine is Json { writes_null = true }

// Lists a fact's tellings in the order that they were typed in. The cursor is a line's number.
pub fn State.history(
  self,
  master: GameMaster,
  fact: FactId,
  wanted: Paging,
) -> store.Page<HistoryLine> {
  first = error.check_field("from", parse_cursor(wanted.from), "isn't a cursor")

  // The extra one says whether there's another page.
  entries = error.found(
    @ledgers.read((master.campaign_id, fact), row => numbered(row, first, wanted.limit + 1))
  )

  items = entries.first_items(wanted.limit).map(((entry, rewound)) => HistoryLine {
    number: entry.number,
    scene: @stored_scene(master.campaign_id, entry.telling.scene),
    from: entry.telling.teller,
    to: entry.telling.listener,
    rewound,
  })

  store.Page { items, next: entries.get(wanted.limit).map(((entry, _)) => "{entry.number}") }
}

fn parse_cursor(cursor: Str) -> Size? {
  if cursor.is_empty() { 0 } else { Size.of(try cursor.to_int()) }
}

// Returns up to `count` entries from number `first` on, each with the rewind that canceled it.
fn numbered(row: Ledger, first: Size, count: Size) -> List<(Entry, Rewind?)> {
  var entries = List<(Entry, Rewind?)>()
  for entry in row.standing {
    if 0 <= entry.number - first < count { entries.push((entry, none)) }
  }

  for canceled in row.canceled {
    if 0 <= canceled.entry.number - first < count {
      entries.push((canceled.entry, canceled.rewind))
    }
  }

  entries.sorted_by(((entry, _)) => entry.number)
}
