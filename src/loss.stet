// What one fact would lose by a rewind or a retraction, as plain values.
import json { Json }
import ./ids { CharacterId }
import ./ledger { Choice, Entry, has_heard, Ledger, StoryTime }

// A character who would first learn the fact later than they did, or never.
pub data Setback { character: CharacterId, knew_from: StoryTime, knows_from: StoryTime? }

// Both lists are sorted, so two losses that mean the same are equal, however the ledger is ordered.
pub data Loss { numbers: List<Size>, setbacks: List<Setback> }
pub Loss is Json

// This does the real thing to a copy, so there's no second rule to keep in step.
pub fn Loss.of(row: Ledger, choice: Choice) -> Loss {
  claim result.foretells(row.standing, choice)

  var after = copy row
  after.cancel(choice, Moment.epoch())
  lost = Loss { numbers: numbers_between(row, after), setbacks: setbacks_between(row, after) }
  proof one_outcome(lost, row.standing, choice, after.standing)
  lost
}

fn numbers_between(before: Ledger, after: Ledger) -> List<Size> {
  claim are_numbers(result, before.standing, after.standing)

  left = Set.of(after.standing)
  var numbers = List<Size>()
  for entry in before.standing {
    if not left.has(entry) { numbers.push(entry.number) }
  }

  numbers.sorted()
}

fn setbacks_between(before: Ledger, after: Ledger) -> List<Setback> {
  claim are_setbacks(result, before.standing, after.standing)

  times_after = after.earliest_times()
  var setbacks = List<Setback>()
  for character, knew_from in before.earliest_times() {
    knows_from = times_after.get(character)
    if knows_from != knew_from { setbacks.push(Setback { character, knew_from, knows_from }) }
  }

  setbacks.sorted_by(setback => setback.character)
}

// Whatever canceling these may leave, by the claims of `Ledger.cancel`, this is what has been lost.
pub spec fn Loss.foretells(self, before: [Entry], choice: Choice) -> Bool {
  every after: List<Entry> {
    if ledger.is_left_by(before, choice, after) { @is_between(before, after) }
  }
}

// Two lists that canceling may leave have the same entries, since each is a chain that the other
// has to keep.
proof fn one_outcome(lost: Loss, before: [Entry], choice: Choice, after: [Entry]) {
  require ledger.is_left_by(before, choice, after), lost.is_between(before, after)
  claim lost.foretells(before, choice)

  prove every other: List<Entry> {
    if ledger.is_left_by(before, choice, other) { lost.is_between(before, other) }
  } by {
    same_outcome(lost, before, choice, after, other)
  }
}

proof fn same_outcome(lost: Loss, before: [Entry], choice: Choice, after: [Entry], other: [Entry]) {
  require ledger.is_left_by(before, choice, after), lost.is_between(before, after)
  claim if ledger.is_left_by(before, choice, other) { lost.is_between(before, other) }

  if ledger.is_left_by(before, choice, other) {
    ledger.independent_chain_is_kept(before, after, choice, other)
    ledger.independent_chain_is_kept(before, other, choice, after)
  }
}

pub spec fn Loss.is_between(self, before: [Entry], after: [Entry]) -> Bool {
  are_numbers(@numbers, before, after) and are_setbacks(@setbacks, before, after)
}

// They're the numbers of just the tellings that no longer stand.
spec fn are_numbers(numbers: [Size], before: [Entry], after: [Entry]) -> Bool {
  (every entry in before { after.has(entry) or numbers.has(entry.number) })
    and every number in numbers {
      any entry in before { entry.number == number and not after.has(entry) }
    }
}

// Each one is true and is a change, and anyone who isn't listed still knows all that they did.
spec fn are_setbacks(setbacks: [Setback], before: [Entry], after: [Entry]) -> Bool {
  (every setback in setbacks {
    setback.knows_from != setback.knew_from
      and learns_at(before, setback.character, setback.knew_from)
      and learns_at(after, setback.character, setback.knows_from)
  })
    and every entry in before {
      has_heard(after, entry.telling.listener, entry.telling.time)
        or any setback in setbacks { setback.character == entry.telling.listener }
    }
}

// With none, the character never learns it.
spec fn learns_at(entries: [Entry], character: CharacterId, time: StoryTime?) -> Bool {
  first = time else return every entry in entries { entry.telling.listener != character }
  has_heard(entries, character, first) and not has_heard(entries, character, first - 1)
}
