// Who learned one fact, from whom and when. This is the whole rule of knowledge, as plain values.
import ./ids { CharacterId, SceneId }

// A time on the story's own clock, in whatever unit the game master likes. It has at most 15
// digits, so that any JSON reader keeps it exact.
pub type StoryTime = Int where -999_999_999_999_999 <= it <= 999_999_999_999_999

// One character hears the fact in a scene. With no teller it's the game master's reveal, and with
// one it's a share.
pub data Telling { scene: SceneId, time: StoryTime, teller: CharacterId?, listener: CharacterId }

// `number` is the order in which tellings were typed in. It never decides who knows the fact.
pub data Entry { number: Size, telling: Telling }

// A telling is kept even if its listener already knew, since it may turn out to be their only one.
pub type Ledger { pub readonly standing: List<Entry> }
  claim every method {
    if is_founded(old @standing) { is_founded(@standing) }
  }

pub fn Ledger.new() -> Ledger {
  claim result.standing.is_empty() and is_founded(result.standing)

  Ledger { standing: [] }
}

// What it means to know the fact at some time.
pub spec fn has_heard(entries: [Entry], character: CharacterId, time: Int) -> Bool {
  any entry in entries {
    entry.telling.listener == character and entry.telling.time <= time
  }
}

// A reveal needs nothing, and a share needs a teller who knew by then.
spec fn has_source(entries: [Entry], telling: Telling) -> Bool {
  teller = telling.teller else return true
  has_heard(entries, teller, telling.time)
}

// Every share leads back to a reveal. Its source has to come before it in the list, so characters
// who tell each other at the same story time can't be each other's only source.
pub spec fn is_founded(entries: [Entry]) -> Bool {
  every i in 0..entries.size { has_source(entries[..i], entries[i].telling) }
}

// Returns how the character first learned the fact, or none if they don't know it at that time.
pub fn Ledger.first_heard(self, character: CharacterId, time: StoryTime) -> Telling? {
  claim (result is not none) == has_heard(@standing, character, time)
  claim if result is some(first) {
    first.listener == character
      and first.time <= time
      and @standing.any(entry => entry.telling == first)
      and not has_heard(@standing, character, first.time - 1)
  }

  heard =
    @standing.filter(entry => entry.telling.listener == character and entry.telling.time <= time)
  heard.min_by(entry => (entry.telling.time, entry.number))?.telling
}

// Returns false, and records nothing, if the teller doesn't know the fact at that story time.
pub fn Ledger.record(edit self, telling: Telling) -> Bool {
  claim result == has_source(old @standing, telling)
  claim if result {
    @standing.last()?.telling == telling and @standing[..@standing.size - 1] == old @standing
  } else {
    identical(self, old self)
  }

  if telling.teller is some(teller) and @first_heard(teller, telling.time) is none { return false }
  @standing.push(Entry { number: @standing.size, telling })
  true
}
