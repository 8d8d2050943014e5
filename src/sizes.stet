// Roughly how many bytes the data takes on disk, and how many a change would save.
part of state

// The most that a telling takes. A ledger's key takes less.
const telling_bytes = 120

fn ledger_bytes(row: Ledger) -> Int { (row.size() + 1) * telling_bytes }

// Everyone's words and tellings.
pub fn State.stored_bytes(self) -> Int {
  var bytes = 0
  for id in @campaigns.all().keys() { bytes += @words_in(id) }
  for seat in @seats.all() {
    bytes += seat.read(it => it.tellings_entered) * telling_bytes
  }

  bytes
}

pub fn State.rewind_bytes(self, master: GameMaster, scene: SceneId) -> Int {
  @touched_bytes(master, row => row.is_touched_by_rewind(scene))
}

pub fn State.retraction_bytes(self, master: GameMaster, fact: FactId) -> Int {
  @ledgers.read((master.campaign_id, fact), ledger_bytes) else 0
}

// The store keeps up with tellings, unless their ledger is older than the quota for each fact and
// has more than that allows. So only such a ledger counts.
pub fn State.reveal_bytes(self, master: GameMaster, fact: FactId) -> Int {
  @ledgers.read((master.campaign_id, fact), oversized_bytes) else 0
}

// A fact that the teller doesn't know has to be treated as one that doesn't exist.
pub fn State.share_bytes(self, teller: Viewpoint, fact: FactId) -> Int {
  claim if not @knows(teller, fact) { result == 0 }

  @ledgers.read((teller.campaign_id, fact), row => {
    bytes = oversized_bytes(row)
    if bytes > 0 and row.first_heard(teller.character, teller.time) is none { 0 } else { bytes }
  }) else 0
}

fn oversized_bytes(row: Ledger) -> Int {
  if row.size() > limits.full_ledger { ledger_bytes(row) } else { 0 }
}

// A correction that leaves the time as it is touches no ledger.
pub fn State.correction_bytes(self, master: GameMaster, scene: SceneId, time: StoryTime) -> Int {
  if @scenes.get((master.campaign_id, scene))?.time == time { return 0 }
  @touched_bytes(master, row => row.is_touched_by_move(scene))
}

fn State.touched_bytes(self, master: GameMaster, is_touched: fn(Ledger) -> Bool) -> Int {
  var bytes = 0
  for stored in @ledgers.all().under(master.campaign_id) {
    bytes += stored.read(row => if is_touched(row) { ledger_bytes(row) } else { 0 })
  }

  bytes
}
