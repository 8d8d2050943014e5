// Moving a scene's tellings to another story time, for a correction.
part of ledger

// The number of a share that would have no way back to a reveal.
pub data Stranded { number: Size }

// Whether moving the scene would change anything here. A correction and its cost both go by this.
pub fn Ledger.is_touched_by_move(self, scene: SceneId) -> Bool {
  @standing.any(entry => entry.telling.scene == scene)
}

// Gives the scene's standing tellings a new time, unless that would strand a share. A share may now
// rest on another source than it did, so they're all traced afresh.
pub fn Ledger.move_scene(edit self, scene: SceneId, time: StoryTime) {
  claim succeeds == can_move(old @standing, scene, time)
  claim if succeeds { @is_moved_from(old self, scene, time) } else { self == old self }

  moved = @standing.map(entry => entry.after_move(scene, time))
  (founded, unfounded) = split_founded(sources_first(moved))
  if unfounded.first() is some(share) {
    proof no_other_way(@standing, scene, time, founded, unfounded)
    fail Stranded { number: share.number }
  }

  prove is_founded(founded) and are_moved(@standing, scene, time, founded)
  @standing = founded
}

fn Entry.after_move(self, scene: SceneId, time: StoryTime) -> Entry {
  claim result == as_moved(self, scene, time)

  if @telling.scene != scene { return self }
  Entry { number: @number, telling: Telling { ..@telling, time } }
}

pub spec fn at_time(entry: Entry, time: StoryTime) -> Entry {
  Entry { ..entry, telling: Telling { ..entry.telling, time } }
}

spec fn as_moved(entry: Entry, scene: SceneId, time: StoryTime) -> Entry {
  if entry.telling.scene == scene { at_time(entry, time) } else { entry }
}

// They're the same tellings with the same numbers, in any order, and only the scene's have moved.
spec fn are_moved(before: [Entry], scene: SceneId, time: StoryTime, after: [Entry]) -> Bool {
  (every entry in before { after.has(as_moved(entry, scene, time)) }) and every entry in after {
    any was in before { entry == as_moved(was, scene, time) }
  }
}

// With the scene at that time, there's still some way to trace every share back to a reveal.
pub spec fn can_move(entries: [Entry], scene: SceneId, time: StoryTime) -> Bool {
  any after: List<Entry> { is_founded(after) and are_moved(entries, scene, time, after) }
}

// Moving added no telling, canceled none and brought none back, and left no share without a source.
pub spec fn Ledger.is_moved_from(self, was: Ledger, scene: SceneId, time: StoryTime) -> Bool {
  are_moved(was.standing, scene, time, @standing)
    and @standing.size == was.standing.size
    and @canceled == was.canceled
    and is_founded(@standing)
}

// If tracing leaves a share over, no other order would have found it a source, since any founded
// order is a chain that tracing has to keep.
proof fn no_other_way(
  before: [Entry],
  scene: SceneId,
  time: StoryTime,
  founded: [Entry],
  unfounded: [Entry],
) {
  require unfounded.size > 0, is_founded(founded)
  require any was in before { unfounded[0] == as_moved(was, scene, time) }
  require every entry in unfounded { not has_source(founded, entry.telling) }
  require every entry in before {
    founded.has(as_moved(entry, scene, time)) or unfounded.has(as_moved(entry, scene, time))
  }

  claim not can_move(before, scene, time)

  prove every after: List<Entry> {
    not (is_founded(after) and are_moved(before, scene, time, after))
  } by {
    chain_is_traced(founded, after)
  }
}

proof fn chain_is_traced(founded: [Entry], chain: [Entry]) {
  claim if is_founded(chain)
      and (every entry in chain { founded.has(entry) or not has_source(founded, entry.telling) }) {
    every entry in chain { founded.has(entry) }
  }

  if chain.size > 0 { chain_is_traced(founded, chain[..chain.size - 1]) }
}
