// Rewinding a scene, and the game master's record of what was told and what was undone.
part of state

// How many of one fact's tellings a rewind canceled.
pub data Undone { fact: FactId, tellings: Int }
pub Undone is Json

// The scene itself stays, and can be played again.
pub fn State.rewind_scene(edit self, master: GameMaster, rewind: Rewind) -> List<Undone> {
  if not @scenes.has((master.campaign_id, rewind.scene)) { fail error.not_found() }

  var undone = List<Undone>()
  for key in @ledgers.keys_in(:under(master.campaign_id)) {
    var row = @ledgers.get(key) else panic("the key has just been listed")
    if not row.standing.any(entry => entry.telling.is_reveal_in(rewind.scene)) { continue }

    canceled_before = row.canceled.size
    row.rewind(rewind)
    undone.push(Undone { fact: key.1, tellings: row.canceled.size - canceled_before })
    @ledgers.put(key, row)
  }

  undone
}

// `from` is none for a reveal, and `rewound` is none while the telling stands.
pub data HistoryLine {
  number: Int,
  scene: SceneView,
  from: CharacterId?,
  to: CharacterId,
  rewound: Rewind?,
}

pub HistoryLine is Json { writes_null = true }

// Lists a fact's tellings in the order that they were typed in. The cursor is a line's number.
pub fn State.history(
  self,
  master: GameMaster,
  fact: FactId,
  wanted: Paging,
) -> store.Page<HistoryLine> {
  row = error.found(@ledgers.get((master.campaign_id, fact)))
  first = if wanted.from.is_empty() {
    0
  } else {
    error.check_field("from", wanted.from.to_int(), "isn't a cursor")
  }

  var entries = List<(Entry, Rewind?)>()
  for entry in row.standing { entries.push((entry, none)) }
  for canceled in row.canceled { entries.push((canceled.entry, canceled.rewind)) }
  entries.retain(((entry, _)) => entry.number >= first)
  entries.sort_by_int(((entry, _)) => entry.number)

  items = entries.first_items(wanted.limit).map(((entry, rewound)) => HistoryLine {
    number: entry.number,
    scene: @stored_scene(master.campaign_id, entry.telling.scene),
    from: entry.telling.teller,
    to: entry.telling.listener,
    rewound,
  })

  store.Page { items, next: entries.get(wanted.limit).map(((entry, _)) => "{entry.number}") }
}
