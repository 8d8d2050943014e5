// The game master's record of what was told and what was undone.
part of state

// `from` is none for a reveal, and a canceled telling has just one of `rewound` and `retracted`.
pub data HistoryLine {
  number: Int,
  scene: SceneView,
  from: CharacterId?,
  to: CharacterId,
  rewound: Rewind?,
  retracted: Retraction?,
}

pub HistoryLine is Json { writes_null = true }

// Lists a fact's tellings in the order that they were typed in. The cursor is a line's number.
pub fn State.history(
  self,
  master: GameMaster,
  fact: FactId,
  wanted: Paging,
) -> store.Page<HistoryLine> {
  first = error.check_field("from", parse_cursor(wanted.from), "isn't a cursor")

  // The extra one says whether there's another page.
  entries = error.found(
    @ledgers.read((master.campaign_id, fact), row => numbered(row, first, wanted.limit + 1))
  )

  items = entries.first_items(wanted.limit).map(((entry, cause)) => HistoryLine {
    number: entry.number,
    scene: @stored_scene(master.campaign_id, entry.telling.scene),
    from: entry.telling.teller,
    to: entry.telling.listener,
    rewound: if cause is some(:rewound(rewind)) { rewind } else { none },
    retracted: if cause is some(:retracted(retraction)) { retraction } else { none },
  })

  store.Page { items, next: entries.get(wanted.limit).map(((entry, _)) => "{entry.number}") }
}

fn parse_cursor(cursor: Str) -> Size? {
  if cursor.is_empty() { 0 } else { Size.of(try cursor.to_int()) }
}

// Returns up to `count` entries from number `first` on, each with what canceled it, if anything.
fn numbered(row: Ledger, first: Size, count: Size) -> List<(Entry, Cause?)> {
  var entries = List<(Entry, Cause?)>()
  for entry in row.standing {
    if 0 <= entry.number - first < count { entries.push((entry, none)) }
  }

  for canceled in row.canceled {
    if 0 <= canceled.entry.number - first < count { entries.push((canceled.entry, canceled.cause)) }
  }

  entries.sorted_by(((entry, _)) => entry.number)
}
