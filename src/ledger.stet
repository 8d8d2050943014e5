// Who learned one fact, from whom and when. This is the whole rule of knowledge, as plain values.
import server/store
import ./ids { CharacterId, SceneId }

// A time on the story's own clock, in whatever unit the game master likes. It has at most 15
// digits, so that any JSON reader keeps it exact.
pub type StoryTime = Int where -999_999_999_999_999 <= it <= 999_999_999_999_999

// One character hears the fact in a scene. With no teller it's the game master's reveal, and with
// one it's a share.
pub data Telling { scene: SceneId, time: StoryTime, teller: CharacterId?, listener: CharacterId }

// `number` is the order in which tellings were typed in. It never decides who knows the fact.
pub data Entry { number: Size, telling: Telling }

// The scene that was rewound, and when that was done on the real clock.
pub data Rewind { scene: SceneId, at: Moment }

// `chosen` is false for a share that only depended on the tellings that the game master took back.
pub data Retraction { at: Moment, chosen: Bool }

pub type Cause = rewound(Rewind) | retracted(Retraction)

// The entry is kept as it was when it was canceled, so its scene may have another time by now.
pub data Canceled { entry: Entry, cause: Cause }

pub Canceled is store.Row {
  version = 2
  fn upgrade(take old: CanceledV1) -> Canceled {
    Canceled { entry: old.entry, cause: :rewound(old.rewind) }
  }
}

// As it was saved when only a rewind could cancel a telling.
data CanceledV1 { entry: Entry, rewind: Rewind }
pub CanceledV1 is store.Row

// A telling is kept even if its listener already knew, since it may turn out to be their only one.
pub type Ledger { pub readonly standing: List<Entry>, pub readonly canceled: List<Canceled> }
  claim every method {
    if is_founded(old @standing) { is_founded(@standing) }
  }

  claim every method {
    if (old self).is_numbered() { @is_numbered() }
  }

  claim every method { (old @canceled).is_prefix_of(@canceled) }

pub Ledger is store.Row
pub Ledger is Equal

pub fn Ledger.new() -> Ledger {
  claim result.standing.is_empty() and result.canceled.is_empty()
  claim is_founded(result.standing) and result.is_numbered()

  Ledger { standing: [], canceled: [] }
}

// How many tellings have ever been entered, which is also the next one's number.
pub fn Ledger.size(self) -> Int { @standing.size + @canceled.size }

// What it means to know the fact at some time.
pub spec fn has_heard(entries: [Entry], character: CharacterId, time: Int) -> Bool {
  any entry in entries {
    entry.telling.listener == character and entry.telling.time <= time
  }
}

// A reveal needs nothing, and a share needs a teller who knew by then.
pub spec fn has_source(entries: [Entry], telling: Telling) -> Bool {
  teller = telling.teller else return true
  has_heard(entries, teller, telling.time)
}

// Every share leads back to a reveal. Its source has to come before it in the list, so characters
// who tell each other at the same story time can't be each other's only source.
pub spec fn is_founded(entries: [Entry]) -> Bool {
  every i in 0..entries.size { has_source(entries[..i], entries[i].telling) }
}

// A standing entry shares its number with no other entry, so it can't also be a canceled one.
pub spec fn Ledger.is_numbered(self) -> Bool {
  next_number = @standing.size + @canceled.size
  (every entry in @standing { entry.number < next_number })
    and (every gone in @canceled { gone.entry.number < next_number })
    and (every entry in @standing {
      every gone in @canceled { gone.entry.number != entry.number }
    })
    and every entry in @standing {
      every other in @standing { other == entry or other.number != entry.number }
    }
}

// Of all the times that the character has heard the fact, this is the earliest in the story. Of
// several at that time, it's the one that was typed first, wherever it is in the list.
pub spec fn is_first_hearing(entries: [Entry], first: Entry) -> Bool {
  entries.has(first) and every other in entries {
    if other.telling.listener == first.telling.listener {
      first.telling.time < other.telling.time
        or (first.telling.time == other.telling.time and first.number <= other.number)
    }
  }
}

// Returns how the character first learned the fact, or none if they don't know it at that time.
pub fn Ledger.first_heard(self, character: CharacterId, time: StoryTime) -> Telling? {
  claim (result is not none) == has_heard(@standing, character, time)
  claim if result is some(first) {
    first.listener == character
      and first.time <= time
      and not has_heard(@standing, character, first.time - 1)
      and any entry in @standing {
        entry.telling == first and is_first_hearing(@standing, entry)
      }
  }

  heard =
    @standing.filter(entry => entry.telling.listener == character and entry.telling.time <= time)
  heard.min_by(entry => (entry.telling.time, entry.number))?.telling
}

// The time from which each listener knows the fact.
pub fn Ledger.earliest_times(self) -> Map<CharacterId, StoryTime> {
  claim every character, time in result {
    has_heard(@standing, character, time) and not has_heard(@standing, character, time - 1)
  }

  claim every entry in @standing {
    result.get(entry.telling.listener) is some(time) and time <= entry.telling.time
  }

  var times = Map<CharacterId, StoryTime>()
  for entry in @standing {
    edit earliest = times.get_or_insert(entry.telling.listener, entry.telling.time)
    earliest = min(earliest, entry.telling.time)
  }

  times
}

// Returns false, and records none of them, if a teller doesn't know the fact at that story time.
pub fn Ledger.record(edit self, tellings: [Telling]) -> Bool {
  claim result == every telling in tellings { has_source(old @standing, telling) }
  claim @canceled == old @canceled
  claim if result {
    @standing.size == (old @standing).size + tellings.size
      and @standing[..(old @standing).size] == old @standing
      and every i, telling in tellings {
        entry = @standing[(old @standing).size + i]
        entry.telling == telling and entry.number == (old @standing).size + @canceled.size + i
      }
  } else {
    @standing == old @standing
  }

  times = @earliest_times()
  if not tellings.all(telling => telling.is_possible(times)) { return false }

  first_number = @standing.size + @canceled.size
  @standing.append(List.filled_by(tellings.size, i => Entry {
    number: first_number + i,
    telling: tellings[i],
  }))

  true
}

fn Telling.is_possible(self, known_since: Map<CharacterId, StoryTime>) -> Bool {
  teller = @teller else return true
  known_since.get(teller) is some(since) and since <= @time
}

pub fn Telling.is_reveal_in(self, scene: SceneId) -> Bool { @teller is none and @scene == scene }

// The tellings that the game master asks to cancel, by a rewind or by a retraction.
pub type Choice = reveals_in(SceneId) | numbered(Set<Int>)

pub spec fn is_chosen(entry: Entry, choice: Choice) -> Bool {
  match choice {
    :reveals_in(scene) => entry.telling.teller is none and entry.telling.scene == scene
    :numbered(numbers) => numbers.has(entry.number)
  }
}

fn Choice.has(self, entry: Entry) -> Bool {
  claim result == is_chosen(entry, self)

  match self {
    :reveals_in(scene) => entry.telling.is_reveal_in(scene)
    :numbered(numbers) => numbers.has(entry.number)
  }
}

fn Choice.cause(self, at: Moment, chosen: Bool) -> Cause {
  match self {
    :reveals_in(scene) => :rewound(Rewind { scene, at })
    :numbered(_) => :retracted(Retraction { at, chosen })
  }
}

// What the history has to say of an entry that was canceled by this choice.
pub spec fn record_of(entry: Entry, choice: Choice, at: Moment) -> Canceled {
  match choice {
    :reveals_in(scene) => Canceled { entry, cause: :rewound(Rewind { scene, at }) }
    :numbered(numbers) => {
      Canceled { entry, cause: :retracted(Retraction { at, chosen: numbers.has(entry.number) }) }
    }
  }
}

// Cancels the chosen tellings, and every share that's left with no way back to another reveal.
pub fn Ledger.cancel(edit self, choice: Choice, at: Moment) {
  claim is_founded(@standing)
  claim every entry in @standing { not is_chosen(entry, choice) }
  claim is_left_by(old @standing, choice, @standing)
  claim @is_canceled_from(old self, choice, at)

  (chosen, others) = split_chosen(@standing, choice)
  (founded, unfounded) = split_founded(sources_first(others))
  @standing = founded
  mark_canceled(edit @canceled, chosen, choice.cause(at, chosen: true))
  mark_canceled(edit @canceled, unfounded, choice.cause(at, chosen: false))
  prove every entry in chosen { @canceled.has(record_of(entry, choice, at)) }
  prove every entry in unfounded { @canceled.has(record_of(entry, choice, at)) }
}

// Returns the entries that are chosen, and then the others.
fn split_chosen(entries: [Entry], choice: Choice) -> (List<Entry>, List<Entry>) {
  claim every entry in result.0 { entries.has(entry) and is_chosen(entry, choice) }
  claim every entry in result.1 { entries.has(entry) and not is_chosen(entry, choice) }
  claim every entry in entries { result.0.has(entry) or result.1.has(entry) }
  claim result.0.size + result.1.size == entries.size

  var chosen = List<Entry>(), others = List<Entry>()
  for entry in entries {
    if choice.has(entry) { chosen.push(entry) } else { others.push(entry) }
  }

  (chosen, others)
}

// Canceling took only what it had to, added nothing, and recorded just what it took.
pub spec fn Ledger.is_canceled_from(self, was: Ledger, choice: Choice, at: Moment) -> Bool {
  loses_only_dependents(was.standing, @standing, choice)
    and (every entry in @standing { was.standing.has(entry) })
    and was.canceled.is_prefix_of(@canceled)
    and (every entry in was.standing {
      @standing.has(entry) or @canceled.has(record_of(entry, choice, at))
    })
    and (every gone in @canceled[was.canceled.size..] {
      gone == record_of(gone.entry, choice, at)
        and was.standing.has(gone.entry)
        and not @standing.has(gone.entry)
    })
    and @standing.size + @canceled.size == was.standing.size + was.canceled.size
}

fn mark_canceled(edit canceled: List<Canceled>, entries: [Entry], cause: Cause) {
  claim canceled == old canceled + entries.map(entry => Canceled { entry, cause })
  claim every earlier in old canceled { canceled.has(earlier) }
  claim every entry in entries { canceled.has(Canceled { entry, cause }) }

  for entry in entries { canceled.push(Canceled { entry, cause }) }
}

// Each entry that's lost was chosen, or has a teller who no longer knew by then.
pub spec fn loses_only_dependents(before: [Entry], after: [Entry], choice: Choice) -> Bool {
  every entry in before {
    after.has(entry) or is_chosen(entry, choice) or not has_source(after, entry.telling)
  }
}

// What stands after canceling: all that still leads back to a reveal without the chosen entries.
pub spec fn is_left_by(before: [Entry], choice: Choice, after: [Entry]) -> Bool {
  is_founded(after)
    and (every entry in after { before.has(entry) and not is_chosen(entry, choice) })
    and loses_only_dependents(before, after, choice)
}

// A chain of tellings that owes nothing to the chosen ones is kept whole, whatever its length and
// whatever order it was typed in.
pub proof fn independent_chain_is_kept(
  before: [Entry],
  after: [Entry],
  choice: Choice,
  chain: [Entry],
) {
  require loses_only_dependents(before, after, choice), is_founded(chain)
  require every entry in chain { before.has(entry) and not is_chosen(entry, choice) }
  claim every entry in chain { after.has(entry) }

  if chain.size > 0 {
    independent_chain_is_kept(before, after, choice, chain[..chain.size - 1])
  }
}

// The number of a share that would have no way back to a reveal.
pub data Stranded { number: Size }

// Gives the scene's standing tellings a new time, unless that would strand a share. A share may now
// rest on another source than it did, so they're all traced afresh.
pub fn Ledger.move_scene(edit self, scene: SceneId, time: StoryTime) {
  claim succeeds == can_move(old @standing, scene, time)
  claim if succeeds { @is_moved_from(old self, scene, time) } else { self == old self }

  moved = @standing.map(entry => entry.after_move(scene, time))
  (founded, unfounded) = split_founded(sources_first(moved))
  if unfounded.first() is some(share) {
    proof no_other_way(@standing, scene, time, founded, unfounded)
    fail Stranded { number: share.number }
  }

  prove is_founded(founded) and are_moved(@standing, scene, time, founded)
  @standing = founded
}

fn Entry.after_move(self, scene: SceneId, time: StoryTime) -> Entry {
  claim result == as_moved(self, scene, time)

  if @telling.scene != scene { return self }
  Entry { number: @number, telling: Telling { ..@telling, time } }
}

pub spec fn at_time(entry: Entry, time: StoryTime) -> Entry {
  Entry { ..entry, telling: Telling { ..entry.telling, time } }
}

spec fn as_moved(entry: Entry, scene: SceneId, time: StoryTime) -> Entry {
  if entry.telling.scene == scene { at_time(entry, time) } else { entry }
}

// They're the same tellings with the same numbers, in any order, and only the scene's have moved.
spec fn are_moved(before: [Entry], scene: SceneId, time: StoryTime, after: [Entry]) -> Bool {
  (every entry in before { after.has(as_moved(entry, scene, time)) }) and every entry in after {
    any was in before { entry == as_moved(was, scene, time) }
  }
}

// With the scene at that time, there's still some way to trace every share back to a reveal.
pub spec fn can_move(entries: [Entry], scene: SceneId, time: StoryTime) -> Bool {
  any after: List<Entry> { is_founded(after) and are_moved(entries, scene, time, after) }
}

// Moving added no telling, canceled none and brought none back, and left no share without a source.
pub spec fn Ledger.is_moved_from(self, was: Ledger, scene: SceneId, time: StoryTime) -> Bool {
  are_moved(was.standing, scene, time, @standing)
    and @standing.size == was.standing.size
    and @canceled == was.canceled
    and is_founded(@standing)
}

// If tracing leaves a share over, no other order would have found it a source, since any founded
// order is a chain that tracing has to keep.
proof fn no_other_way(
  before: [Entry],
  scene: SceneId,
  time: StoryTime,
  founded: [Entry],
  unfounded: [Entry],
) {
  require unfounded.size > 0, is_founded(founded)
  require any was in before { unfounded[0] == as_moved(was, scene, time) }
  require every entry in unfounded { not has_source(founded, entry.telling) }
  require every entry in before {
    founded.has(as_moved(entry, scene, time)) or unfounded.has(as_moved(entry, scene, time))
  }

  claim not can_move(before, scene, time)

  prove every after: List<Entry> {
    not (is_founded(after) and are_moved(before, scene, time, after))
  } by {
    chain_is_traced(founded, after)
  }
}

proof fn chain_is_traced(founded: [Entry], chain: [Entry]) {
  claim if is_founded(chain)
      and (every entry in chain { founded.has(entry) or not has_source(founded, entry.telling) }) {
    every entry in chain { founded.has(entry) }
  }

  if chain.size > 0 { chain_is_traced(founded, chain[..chain.size - 1]) }
}

// Puts the reveals first, and then the shares in the order that their tellers learned the fact.
// This is only for speed: without it, a chain that was typed in backward takes a pass for each
// link.
fn sources_first(entries: [Entry]) -> List<Entry> {
  claim every entry in entries { result.has(entry) }
  claim every entry in result { entries.has(entry) }
  claim result.size == entries.size

  ranks = learning_order(entries.map(entry => entry.telling))
  var sorted = copy entries
  sorted.sort_by_int(entry => match entry.telling.teller {
    none => -1
    some(teller) => ranks.get(teller) else ranks.size
  })

  sorted
}

// Numbers the characters in the order that the fact reaches them, by Dijkstra's algorithm.
fn learning_order(tellings: [Telling]) -> Map<CharacterId, Int> {
  by_teller = tellings.group_by(telling => telling.teller)
  var ranks = Map<CharacterId, Int>(), pending = Heap<Telling>()
  for telling in tellings {
    if telling.teller is none { pending.push(telling, is_earlier) }
  }

  while pending.pop(is_earlier) is some(heard) {
    if ranks.has(heard.listener) { continue }
    ranks[heard.listener] = ranks.size
    shares = by_teller.get(heard.listener) else continue
    for share in shares {
      if share.time >= heard.time { pending.push(share, is_earlier) }
    }
  }

  ranks
}

fn is_earlier(a: Telling, b: Telling) -> Bool { a.time < b.time }

// Returns the entries that lead back to a reveal, each after its source, and then those that don't.
// This builds up from the reveals, since striking out shares instead would leave a circle standing.
fn split_founded(take entries: List<Entry>) -> (List<Entry>, List<Entry>) {
  claim is_founded(result.0)
  claim every entry in result.0 { (old entries).has(entry) }
  claim every entry in result.1 { not has_source(result.0, entry.telling) }
  claim every entry in old entries { result.0.has(entry) or result.1.has(entry) }
  claim every entry in result.1 { (old entries).has(entry) }
  claim result.0.size + result.1.size == (old entries).size

  var replay = Replay { kept: [], known_since: Map() }, waiting = entries

  // The answer is right in any order, but a source that follows its share costs another pass.
  loop {
    kept_before = replay.kept.size
    waiting = replay.keep_sourced(waiting)
    if replay.kept.size == kept_before { return (replay.kept, waiting) }
  }
}

// The entries that have been traced to a reveal so far, and each listener's earliest time in them.
type Replay { kept: List<Entry>, known_since: Map<CharacterId, StoryTime> }
  claim is_founded(@kept)
  claim every character, time in @known_since { has_heard(@kept, character, time) }
  claim every entry in @kept {
    @known_since.get(entry.telling.listener) is some(time) and time <= entry.telling.time
  }

fn Replay.knows(self, character: CharacterId, time: StoryTime) -> Bool {
  claim result == has_heard(@kept, character, time)

  @known_since.get(character) is some(since) and since <= time
}

fn Replay.try_keep(edit self, entry: Entry) -> Bool {
  claim result == has_source(old @kept, entry.telling)
  claim @kept == if result { old @kept + [entry] } else { old @kept }

  Telling { teller, listener, time, .. } = entry.telling
  if teller is some(character) and not @knows(character, time) { return false }
  if not @knows(listener, time) { @known_since[listener] = time }
  @kept.push(entry)
  true
}

// Keeps each entry that has a source by its turn, and returns the others.
fn Replay.keep_sourced(edit self, entries: [Entry]) -> List<Entry> {
  claim every entry in old @kept { @kept.has(entry) }
  claim every entry in @kept { (old @kept).has(entry) or entries.has(entry) }
  claim every entry in result { entries.has(entry) }
  claim every entry in entries { @kept.has(entry) or result.has(entry) }
  claim @kept.size + result.size == (old @kept).size + entries.size
  claim if @kept.size == (old @kept).size {
    every entry in result { not has_source(@kept, entry.telling) }
  }

  var left = List<Entry>()
  for entry in entries {
    if not @try_keep(entry) { left.push(entry) }
  }

  left
}
