// Canceling tellings and all that depended on them, for a rewind or a retraction.
part of ledger

// The tellings that the game master asks to cancel, by a rewind or by a retraction.
pub type Choice = reveals_in(SceneId) | numbered(Set<Int>)

pub spec fn is_chosen(entry: Entry, choice: Choice) -> Bool {
  match choice {
    :reveals_in(scene) => entry.telling.teller is none and entry.telling.scene == scene
    :numbered(numbers) => numbers.has(entry.number)
  }
}

fn Choice.has(self, entry: Entry) -> Bool {
  claim result == is_chosen(entry, self)

  match self {
    :reveals_in(scene) => entry.telling.is_reveal_in(scene)
    :numbered(numbers) => numbers.has(entry.number)
  }
}

fn Choice.cause(self, at: Moment, chosen: Bool) -> Cause {
  match self {
    :reveals_in(scene) => :rewound(Rewind { scene, at })
    :numbered(_) => :retracted(Retraction { at, chosen })
  }
}

// What the history has to say of an entry that was canceled by this choice.
pub spec fn record_of(entry: Entry, choice: Choice, at: Moment) -> Canceled {
  match choice {
    :reveals_in(scene) => Canceled { entry, cause: :rewound(Rewind { scene, at }) }
    :numbered(numbers) => {
      Canceled { entry, cause: :retracted(Retraction { at, chosen: numbers.has(entry.number) }) }
    }
  }
}

// Whether rewinding the scene would cancel anything here. A rewind, its preview and its cost all
// go by this.
pub fn Ledger.is_touched_by_rewind(self, scene: SceneId) -> Bool {
  @standing.any(entry => entry.telling.is_reveal_in(scene))
}

// Cancels the chosen tellings, and every share that's left with no way back to another reveal.
pub fn Ledger.cancel(edit self, choice: Choice, at: Moment) {
  claim is_left_by(old @standing, choice, @standing)
  claim @is_canceled_from(old self, choice, at)

  (chosen, others) = split_chosen(@standing, choice)
  (founded, unfounded) = split_founded(sources_first(others))
  @standing = founded
  mark_canceled(edit @canceled, chosen, choice.cause(at, chosen: true))
  mark_canceled(edit @canceled, unfounded, choice.cause(at, chosen: false))
  prove every entry in chosen { @canceled.has(record_of(entry, choice, at)) }
  prove every entry in unfounded { @canceled.has(record_of(entry, choice, at)) }
}

// Returns the entries that are chosen, and then the others.
fn split_chosen(entries: [Entry], choice: Choice) -> (List<Entry>, List<Entry>) {
  claim every entry in result.0 { entries.has(entry) and is_chosen(entry, choice) }
  claim every entry in result.1 { entries.has(entry) and not is_chosen(entry, choice) }
  claim every entry in entries { result.0.has(entry) or result.1.has(entry) }
  claim result.0.size + result.1.size == entries.size

  var chosen = List<Entry>(), others = List<Entry>()
  for entry in entries {
    if choice.has(entry) { chosen.push(entry) } else { others.push(entry) }
  }

  (chosen, others)
}

// Canceling took only what it had to, added nothing, and recorded just what it took.
pub spec fn Ledger.is_canceled_from(self, was: Ledger, choice: Choice, at: Moment) -> Bool {
  loses_only_dependents(was.standing, @standing, choice)
    and (every entry in @standing { was.standing.has(entry) })
    and was.canceled.is_prefix_of(@canceled)
    and (every entry in was.standing {
      @standing.has(entry) or @canceled.has(record_of(entry, choice, at))
    })
    and (every gone in @canceled[was.canceled.size..] {
      gone == record_of(gone.entry, choice, at)
        and was.standing.has(gone.entry)
        and not @standing.has(gone.entry)
    })
    and @standing.size + @canceled.size == was.standing.size + was.canceled.size
}

fn mark_canceled(edit canceled: List<Canceled>, entries: [Entry], cause: Cause) {
  claim canceled == old canceled + entries.map(entry => Canceled { entry, cause })
  claim every earlier in old canceled { canceled.has(earlier) }
  claim every entry in entries { canceled.has(Canceled { entry, cause }) }

  for entry in entries { canceled.push(Canceled { entry, cause }) }
}

// Each entry that's lost was chosen, or has a teller who no longer knew by then.
pub spec fn loses_only_dependents(before: [Entry], after: [Entry], choice: Choice) -> Bool {
  every entry in before {
    after.has(entry) or is_chosen(entry, choice) or not has_source(after, entry.telling)
  }
}

// What stands after canceling: all that still leads back to a reveal without the chosen entries.
pub spec fn is_left_by(before: [Entry], choice: Choice, after: [Entry]) -> Bool {
  is_founded(after)
    and (every entry in after { before.has(entry) and not is_chosen(entry, choice) })
    and loses_only_dependents(before, after, choice)
}

// A chain of tellings that owes nothing to the chosen ones is kept whole, whatever its length and
// whatever order it was typed in.
pub proof fn independent_chain_is_kept(
  before: [Entry],
  after: [Entry],
  choice: Choice,
  chain: [Entry],
) {
  require loses_only_dependents(before, after, choice), is_founded(chain)
  require every entry in chain { before.has(entry) and not is_chosen(entry, choice) }
  claim every entry in chain { after.has(entry) }

  if chain.size > 0 {
    independent_chain_is_kept(before, after, choice, chain[..chain.size - 1])
  }
}
