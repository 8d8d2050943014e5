// Who learned one fact, from whom and when. This is the whole rule of knowledge, as plain values.
//
// This file has the ledger, what it means to know the fact, and recording a telling. Its parts
// cancel tellings, move them, and trace shares back to reveals.
part ledger/canceling
part ledger/moving
part ledger/tracing

import server/store
import ./ids { CharacterId, SceneId }

// A time on the story's own clock, in whatever unit the game master likes. It has at most 15
// digits, so that any JSON reader keeps it exact.
pub type StoryTime = Int where -999_999_999_999_999 <= it <= 999_999_999_999_999

// One character hears the fact in a scene. With no teller it's the game master's reveal, and with
// one it's a share.
pub data Telling { scene: SceneId, time: StoryTime, teller: CharacterId?, listener: CharacterId }

// `number` is the order in which tellings were typed in. It never decides who knows the fact.
pub data Entry { number: Size, telling: Telling }

// The scene that was rewound, and when that was done on the real clock.
pub data Rewind { scene: SceneId, at: Moment }

// `chosen` is false for a share that only depended on the tellings that the game master took back.
pub data Retraction { at: Moment, chosen: Bool }

pub type Cause = rewound(Rewind) | retracted(Retraction)

// The entry is kept as it was when it was canceled, so its scene may have another time by now.
pub data Canceled { entry: Entry, cause: Cause }

pub Canceled is store.Row {
  version = 2
  fn upgrade(take old: CanceledV1) -> Canceled {
    Canceled { entry: old.entry, cause: :rewound(old.rewind) }
  }
}

// As it was saved when only a rewind could cancel a telling.
data CanceledV1 { entry: Entry, rewind: Rewind }
pub CanceledV1 is store.Row

// A telling is kept even if its listener already knew, since it may turn out to be their only one.
pub type Ledger { pub readonly standing: List<Entry>, pub readonly canceled: List<Canceled> }
  claim every method {
    if is_founded(old @standing) { is_founded(@standing) }
  }

  claim every method {
    if (old self).is_numbered() { @is_numbered() }
  }

  claim every method { (old @canceled).is_prefix_of(@canceled) }

pub Ledger is store.Row
pub Ledger is Equal

pub fn Ledger.new() -> Ledger {
  claim result.standing.is_empty() and result.canceled.is_empty()
  claim is_founded(result.standing) and result.is_numbered()

  Ledger { standing: [], canceled: [] }
}

// How many tellings have ever been entered, which is also the next one's number.
pub fn Ledger.size(self) -> Int { @standing.size + @canceled.size }

// What it means to know the fact at some time.
pub spec fn has_heard(entries: [Entry], character: CharacterId, time: Int) -> Bool {
  any entry in entries {
    entry.telling.listener == character and entry.telling.time <= time
  }
}

// A reveal needs nothing, and a share needs a teller who knew by then.
pub spec fn has_source(entries: [Entry], telling: Telling) -> Bool {
  teller = telling.teller else return true
  has_heard(entries, teller, telling.time)
}

// Every share leads back to a reveal. Its source has to come before it in the list, so characters
// who tell each other at the same story time can't be each other's only source.
pub spec fn is_founded(entries: [Entry]) -> Bool {
  every i in 0..entries.size { has_source(entries[..i], entries[i].telling) }
}

// A standing entry shares its number with no other entry, so it can't also be a canceled one.
pub spec fn Ledger.is_numbered(self) -> Bool {
  next_number = @standing.size + @canceled.size
  (every entry in @standing { entry.number < next_number })
    and (every gone in @canceled { gone.entry.number < next_number })
    and (every entry in @standing {
      every gone in @canceled { gone.entry.number != entry.number }
    })
    and every entry in @standing {
      every other in @standing { other == entry or other.number != entry.number }
    }
}

// Of all the times that the character has heard the fact, this is the earliest in the story. Of
// several at that time, it's the one that was typed first, wherever it is in the list.
pub spec fn is_first_hearing(entries: [Entry], first: Entry) -> Bool {
  entries.has(first) and every other in entries {
    if other.telling.listener == first.telling.listener {
      first.telling.time < other.telling.time
        or (first.telling.time == other.telling.time and first.number <= other.number)
    }
  }
}

// Returns how the character first learned the fact, or none if they don't know it at that time.
pub fn Ledger.first_heard(self, character: CharacterId, time: StoryTime) -> Telling? {
  claim (result is not none) == has_heard(@standing, character, time)
  claim if result is some(first) {
    first.listener == character
      and first.time <= time
      and not has_heard(@standing, character, first.time - 1)
      and any entry in @standing {
        entry.telling == first and is_first_hearing(@standing, entry)
      }
  }

  heard =
    @standing.filter(entry => entry.telling.listener == character and entry.telling.time <= time)
  heard.min_by(entry => (entry.telling.time, entry.number))?.telling
}

// The time from which each listener knows the fact.
pub fn Ledger.earliest_times(self) -> Map<CharacterId, StoryTime> {
  claim every character, time in result {
    has_heard(@standing, character, time) and not has_heard(@standing, character, time - 1)
  }

  claim every entry in @standing {
    result.get(entry.telling.listener) is some(time) and time <= entry.telling.time
  }

  var times = Map<CharacterId, StoryTime>()
  for entry in @standing {
    edit earliest = times.get_or_insert(entry.telling.listener, entry.telling.time)
    earliest = min(earliest, entry.telling.time)
  }

  times
}

// Returns false, and records none of them, if a teller doesn't know the fact at that story time.
pub fn Ledger.record(edit self, tellings: [Telling]) -> Bool {
  claim result == every telling in tellings { has_source(old @standing, telling) }
  claim @canceled == old @canceled
  claim if result {
    @standing.size == (old @standing).size + tellings.size
      and @standing[..(old @standing).size] == old @standing
      and every i, telling in tellings {
        entry = @standing[(old @standing).size + i]
        entry.telling == telling and entry.number == (old @standing).size + @canceled.size + i
      }
  } else {
    @standing == old @standing
  }

  times = @earliest_times()
  if not tellings.all(telling => telling.is_possible(times)) { return false }

  first_number = @size()
  @standing.append(List.filled_by(tellings.size, i => Entry {
    number: first_number + i,
    telling: tellings[i],
  }))

  true
}

fn Telling.is_possible(self, known_since: Map<CharacterId, StoryTime>) -> Bool {
  teller = @teller else return true
  known_since.get(teller) is some(since) and since <= @time
}

pub fn Telling.is_reveal_in(self, scene: SceneId) -> Bool { @teller is none and @scene == scene }
