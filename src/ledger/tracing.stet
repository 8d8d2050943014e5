// Finding which shares lead back to a reveal. Canceling and moving both go by this.
part of ledger

// Puts the reveals first, and then the shares in the order that their tellers learned the fact.
// This is only for speed: without it, a chain that was typed in backward takes a pass for each
// link.
fn sources_first(entries: [Entry]) -> List<Entry> {
  claim every entry in entries { result.has(entry) }
  claim every entry in result { entries.has(entry) }
  claim result.size == entries.size

  ranks = learning_order(entries.map(entry => entry.telling))
  var sorted = copy entries
  sorted.sort_by_int(entry => match entry.telling.teller {
    none => -1
    some(teller) => ranks.get(teller) else ranks.size
  })

  sorted
}

// Numbers the characters in the order that the fact reaches them, by Dijkstra's algorithm.
fn learning_order(tellings: [Telling]) -> Map<CharacterId, Int> {
  by_teller = tellings.group_by(telling => telling.teller)
  var ranks = Map<CharacterId, Int>(), pending = Heap<Telling>()
  for telling in tellings {
    if telling.teller is none { pending.push(telling, is_earlier) }
  }

  while pending.pop(is_earlier) is some(heard) {
    if ranks.has(heard.listener) { continue }
    ranks[heard.listener] = ranks.size
    shares = by_teller.get(heard.listener) else continue
    for share in shares {
      if share.time >= heard.time { pending.push(share, is_earlier) }
    }
  }

  ranks
}

fn is_earlier(a: Telling, b: Telling) -> Bool { a.time < b.time }

// Returns the entries that lead back to a reveal, each after its source, and then those that don't.
// This builds up from the reveals, since striking out shares instead would leave a circle standing.
fn split_founded(take entries: List<Entry>) -> (List<Entry>, List<Entry>) {
  claim is_founded(result.0)
  claim every entry in result.0 { (old entries).has(entry) }
  claim every entry in result.1 { not has_source(result.0, entry.telling) }
  claim every entry in old entries { result.0.has(entry) or result.1.has(entry) }
  claim every entry in result.1 { (old entries).has(entry) }
  claim result.0.size + result.1.size == (old entries).size

  var replay = Replay { kept: [], known_since: Map() }, waiting = entries

  // The answer is right in any order, but a source that follows its share costs another pass.
  loop {
    kept_before = replay.kept.size
    waiting = replay.keep_sourced(waiting)
    if replay.kept.size == kept_before { return (replay.kept, waiting) }
  }
}

// The entries that have been traced to a reveal so far, and each listener's earliest time in them.
type Replay { kept: List<Entry>, known_since: Map<CharacterId, StoryTime> }
  claim is_founded(@kept)
  claim every character, time in @known_since { has_heard(@kept, character, time) }
  claim every entry in @kept {
    @known_since.get(entry.telling.listener) is some(time) and time <= entry.telling.time
  }

fn Replay.knows(self, character: CharacterId, time: StoryTime) -> Bool {
  claim result == has_heard(@kept, character, time)

  @known_since.get(character) is some(since) and since <= time
}

fn Replay.try_keep(edit self, entry: Entry) -> Bool {
  claim result == has_source(old @kept, entry.telling)
  claim @kept == if result { old @kept + [entry] } else { old @kept }

  Telling { teller, listener, time, .. } = entry.telling
  if teller is some(character) and not @knows(character, time) { return false }
  if not @knows(listener, time) { @known_since[listener] = time }
  @kept.push(entry)
  true
}

// Keeps each entry that has a source by its turn, and returns the others.
fn Replay.keep_sourced(edit self, entries: [Entry]) -> List<Entry> {
  claim every entry in old @kept { @kept.has(entry) }
  claim every entry in @kept { (old @kept).has(entry) or entries.has(entry) }
  claim every entry in result { entries.has(entry) }
  claim every entry in entries { @kept.has(entry) or result.has(entry) }
  claim @kept.size + result.size == (old @kept).size + entries.size
  claim if @kept.size == (old @kept).size {
    every entry in result { not has_source(@kept, entry.telling) }
  }

  var left = List<Entry>()
  for entry in entries {
    if not @try_keep(entry) { left.push(entry) }
  }

  left
}
