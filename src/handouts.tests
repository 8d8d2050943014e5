// Draws a story, and then builds the barest one that leaves Bram with the same handouts. Whatever
// his player asks, the two have to answer alike, down to their cursors and errors.
//
// secrecy.tests does this through every route, which is too slow for more than a few stories.
import ./model { Hour, Model, Secret, Told, When, Who }
import ./samples { ravenmoor }

// Some reveals of one fact, some tries at sharing it, and perhaps a move, a retraction or a rewind.
data Episode {
  secret: Secret,
  reveals: [(When, Who); 2],
  shares: [(When, Who, Who); 6],
  moved: (When, Hour)?,
  taken_back: [u8; 2]?,
  rewound: When?,
}

type Event = told(Told) | moved(When, Hour) | taken_back(Secret, Numbers) | rewound(When)

// Returns the events that are possible, and where they leave the model.
fn plot(episodes: [Episode]) -> (List<Event>, Model) {
  var events = List<Event>(), model = Model {}
  for Episode { secret: fact, reveals, shares, moved, taken_back, rewound } in episodes {
    tries = reveals.map(((when, to)) => Told { secret: fact, when, from: none, to })
      + shares.map(((when, from, to)) => Told { secret: fact, when, from, to })
    for told in tries {
      if told.from is some(teller)
          and (teller == told.to or not model.knows(teller, fact, model.time_of(told.when))) {
        continue
      }

      events.push(:told(told))
      model.log.push(told)
    }

    if moved is some((when, hour)) and model.move_scene(when, hour) {
      events.push(:moved(when, hour))
    }

    if taken_back is some(picks)
        and Numbers.of(model.standing_numbers(fact, picks)) is some(numbers) {
      model.take_back(fact, numbers)
      events.push(:taken_back(fact, numbers))
    }

    if rewound is some(when) {
      events.push(:rewound(when))
      model.rewind(when)
    }
  }

  (events, model)
}

// The least that has to happen for Bram to have first heard the same things from the same people.
fn bare_plot(model: Model, now: When) -> List<Event> {
  var events = model.moved_to.map((when, hour) => Event.moved(when, hour))
  for told in Secret.all.filter_map(fact => model.source(:bram, fact, now)) {
    if told.from is some(teller) { events.push(:told(Told { ..told, from: none, to: teller })) }
    events.push(:told(told))
  }

  events
}

// The game master enters all of the events, and writes only the facts that they need.
fn acted_out(events: [Event]) -> State {
  var state = State {}
  master = GameMaster { user_id: "gail", campaign_id: ravenmoor }
  state.campaigns.put(ravenmoor, Campaign { name: "Ravenmoor", game_master: "gail" })
  for name in ["gail", "bo"] { state.seats.put((ravenmoor, name), Seat { name }) }
  for who in Who.all {
    state.add_character(master, who.id(), Character { name: who.name, player: none })
  }

  for when in When.all {
    state.add_scene(master, when.id(), Scene { title: when.name, time: when.first_time })
  }

  for event in events {
    match event {
      :told(Told { secret: fact, when, from, to, .. }) => {
        if not state.facts.has((ravenmoor, fact.id())) {
          state.add_fact(master, fact.id(), Fact { title: fact.name, text: "About the {fact}" })
        }

        match from {
          none => state.reveal_fact(master, when.id(), fact.id(), [to.id()])
          some(teller) =>
            state.share_fact(state.seen_by("gail", teller, when), fact.id(), [to.id()])
        }
      }
      :moved(when, hour) => {
        state.correct_scene(master, when.id(), Scene { title: when.name, time: hour.time })
      }
      :taken_back(fact, numbers) => _ = state.retract(master, fact.id(), numbers, Moment.epoch())
      :rewound(when) => {
        _ = state.rewind_scene(master, Rewind { scene: when.id(), at: Moment.epoch() })
      }
    }
  }

  state
}

fn State.seen_by(self, user_id: Str, who: Who, when: When) -> Viewpoint {
  Viewpoint {
    user_id,
    campaign_id: ravenmoor,
    character: who.id(),
    scene: when.id(),
    time: @stored_scene(ravenmoor, when.id()).time,
  }
}

// Bram's player reads pages, and tries to tell each fact to each character, now and then in each
// flashback. He also tries the cursors that he was given earlier, and some that he shouldn't have.
fn answers_to_bram(take state: State, now: When, leaked_cursors: [Text]) -> List<Text> {
  var answers = List<Text>(), cursors = Set.of(leaked_cursors)
  present = state.seen_by("bo", :bram, now).time
  viewpoints = When.all.map(when => state.seen_by("bo", :bram, when))
  for bram in viewpoints.filter(it => it.time <= present).sorted_by(it => it.time).reversed() {
    for limit in [paging.PageSize(1), paging.PageSize(2)] {
      for from in [""] + cursors.keys() {
        page = state.handouts(bram, Paging { from, limit })
        answers.push("{json.encode(page.items)} {page.next else "end"}")
        if page.next is some(next) { _ = cursors.add(next) }
      }
    }

    for fact in Secret.all {
      for listener in Who.all {
        state.share_fact(bram, fact.id(), [listener.id()]) catch refusal {
          answers.push("{refusal.status} {refusal.code} {refusal.public_message()}")
        }

        // This is what his quota goes by.
        answers.push("{state.seats.get((ravenmoor, "bo"))?.tellings_entered else 0} entered")
      }
    }
  }

  answers
}

test "a player can't tell a story from the barest one with the same handouts" (
  episodes: [Episode; 4],
  now: When,
) {
  (events, model) = plot(episodes)
  (full, bare) = (acted_out(events), acted_out(bare_plot(model, now)))
  leaked_cursors = Who.all.filter_map(
    who => full.handouts(full.seen_by("gail", who, :dusk), Paging { limit: 1 }).next
  )
  expect answers_to_bram(full, now, leaked_cursors) == answers_to_bram(bare, now, leaked_cursors)
}
