// Plays random stories on the real code and on a slow model that's written from the spec's words.
import json { Json }
import uuid { Uuid }
import server/scenarios { kill, start }
import ./helpers { all_pages, counts_by_fact }
import ./ids { CharacterId, FactId, SceneId }
import ./ledger { Choice, Ledger, Telling }
import ./loss { Loss, Setback }
import ./main { with_server }
import ./party { Party }

pub type Who = ada | bram | cleo
pub type Secret = duke | well

// Two scenes start out with the same time, so that ties are tried.
pub table When | first_time: Int {
  dawn         | 6
  noon         | 12
  lunch        | 12
  dusk         | 18
}

// Where a scene may be moved to: before, between, after or onto the others.
pub table Hour | time: Int {
  three        | 3
  six          | 6
  nine         | 9
  twelve       | 12
  eighteen     | 18
  twenty       | 20
}

// `chosen` and `dependent` are the two ways that a retraction cancels a telling.
pub type Fate = stands | rewound | chosen | dependent

pub data Told { secret: Secret, when: When, from: Who?, to: Who, fate: Fate = :stands }

fn Told.is_canceled(self) -> Bool { @fate != :stands }

// A telling has no time of its own here, so it can't be left behind by its scene.
pub data Model { log: List<Told> = [], moved_to: Map<When, Hour> = Map() }

pub fn Model.time_of(self, when: When) -> Int { @moved_to.get(when)?.time else when.first_time }

// Searches backward for a chain that ends in a reveal, and that passes through nobody twice.
pub fn Model.knows(self, who: Who, secret: Secret, time: Int, asked: [Who] = []) -> Bool {
  not asked.has(who) and @log.any(told => {
    if told.is_canceled() or told.secret != secret or told.to != who or @time_of(told.when) > time {
      return false
    }

    teller = told.from else return true
    @knows(teller, secret, @time_of(told.when), asked + [who])
  })
}

fn Model.known_since(self, who: Who, secret: Secret) -> Int? {
  When.all.map(when => @time_of(when)).filter(time => @knows(who, secret, time)).min()
}

// The earliest telling that stands, and of several at that time, the one that was typed first.
pub fn Model.source(self, who: Who, secret: Secret, now: When) -> Told? {
  since = try @known_since(who, secret)
  if since > @time_of(now) { return none }
  @log.first_where(told => {
    not told.is_canceled()
      and told.secret == secret
      and told.to == who
      and @time_of(told.when) == since
  })
}

fn Model.canceled_count(self, secret: Secret) -> Int {
  @log.count(told => told.secret == secret and told.is_canceled())
}

pub fn Model.rewind(edit self, when: When) {
  for edit told in @log {
    if told.from is none and told.when == when and not told.is_canceled() { told.fate = :rewound }
  }

  @cancel_unfounded(:rewound)
}

// Where each line of the fact's history is in the log.
fn Model.history(self, secret: Secret) -> List<Int> {
  List.filled_by(@log.size, i => i).filter(i => @log[i].secret == secret)
}

// Turns drawn picks into the numbers of tellings that stand, perhaps with repeats.
pub fn Model.standing_numbers(self, secret: Secret, picks: [u8]) -> List<Int> {
  history = @history(secret)
  standing =
    List.filled_by(history.size, i => i).filter(number => not @log[history[number]].is_canceled())
  if standing.is_empty() { [] } else { picks.map(pick => standing[Int(pick) % standing.size]) }
}

pub fn Model.take_back(edit self, secret: Secret, numbers: [Int]) {
  history = @history(secret)
  for number in numbers { @log[history[number]].fate = :chosen }
  @cancel_unfounded(:dependent)
}

// Cancels every share that's left with no way back to a standing reveal.
fn Model.cancel_unfounded(edit self, fate: Fate) {
  for i in 0..@log.size {
    if @log[i].is_canceled() { continue }
    if @log[i].from is some(teller) and not @knows(teller, @log[i].secret, @time_of(@log[i].when)) {
      @log[i].fate = fate
    }
  }
}

// Returns false, and changes nothing, if someone would then have passed on what they didn't know.
pub fn Model.move_scene(edit self, when: When, hour: Hour) -> Bool {
  var after = copy self
  after.moved_to[when] = hour
  for told in @log {
    teller = told.from else continue
    if not told.is_canceled() and not after.knows(teller, told.secret, after.time_of(told.when)) {
      return false
    }
  }

  self = after
  true
}

// The tellings that have been canceled, and the times of first learning that have changed.
fn Model.loss_since(self, before: Model, secret: Secret) -> Loss {
  var lost = Loss { numbers: [], setbacks: [] }
  for number, i in @history(secret) {
    if @log[i].is_canceled() and not before.log[i].is_canceled() { lost.numbers.push(number) }
  }

  for who in Who.all {
    knew_from = before.known_since(who, secret) else continue
    knows_from = @known_since(who, secret)
    if knows_from != knew_from {
      lost.setbacks.push(Setback { character: who.id(), knew_from, knows_from })
    }
  }

  lost
}

data SceneShown { id: Text, time: Int }
data HandoutShown { fact: Text, learned_in: SceneShown, told_by: Text? }
data HandoutPage is Json { items: List<HandoutShown> }

fn handouts_in(page: scenarios.Reply) -> List<HandoutShown> {
  json.decode<HandoutPage>(page.body).items catch _ { panic("that isn't a page of handouts") }
}

// In `gossip`, the scene is played, and each pair tries a share.
type Step =
  | tell(When, Secret, Who)
  | gossip(When, Secret, [(Who, Who); 3])
  | take_back(Secret, [u8; 2])
  | rewind(When)
  | correct(When, Hour)
  | crash

test "the server agrees with the model" (steps: [Step; 24]) with scenarios {
  set_time_limit(5m)
  with_server(() => {
    Party { game, ada, bram, cleo, duke, well, .. } = Party()
    (heroes, facts) = ([ada, bram, cleo], [duke, well])
    scenes = When.all.map(when => game.add_scene(when.name, when.first_time))
    game.play(scenes[Int(When.dawn)])
    var model = Model {}, now = When.dawn

    for step in steps {
      match step {
        :tell(when, secret, to) => {
          game.reveal_to(scenes[Int(when)], facts[Int(secret)], [heroes[Int(to)]])
          model.log.push(Told { secret, when, from: none, to })
        }
        :gossip(when, secret, pairs) => {
          game.play(scenes[Int(when)])
          now = when
          for (from, to) in pairs {
            status = if from == to {
              400
            } else if model.knows(from, secret, model.time_of(when)) {
              204
            } else {
              404
            }

            reply = game.share(scenes[Int(when)], facts[Int(secret)], heroes[Int(from)], [
              heroes[Int(to)],
            ])
            expect reply.status() == status
            if status == 204 { model.log.push(Told { secret, when, from, to }) }
          }
        }
        :take_back(secret, picks) => {
          numbers = model.standing_numbers(secret, picks)
          if numbers.is_empty() { continue }
          before = copy model
          model.take_back(secret, numbers)
          expect game.retract(facts[Int(secret)], numbers).int_at("canceled")
            == model.canceled_count(secret) - before.canceled_count(secret)
        }
        :rewind(when) => {
          reply = game.rewind(scenes[Int(when)])
          expect reply.status() == 200
          before = copy model
          model.rewind(when)
          lost = Secret.all.map(secret => {
            (copy facts[Int(secret)], model.canceled_count(secret) - before.canceled_count(secret))
          })

          expect counts_by_fact(reply) == lost.filter(((_, count)) => count > 0).sorted()
        }
        :correct(when, hour) => {
          status = if model.move_scene(when, hour) { 200 } else { 409 }
          expect game.correct(scenes[Int(when)], "Moved", hour.time).status() == status
        }
        :crash => {
          kill()
          start([])
        }
      }

      for who in Who.all {
        sources = Secret.all.filter_map(secret => model.source(who, secret, now))
        expected = sources.map(told => HandoutShown {
          fact: facts[Int(told.secret)],
          learned_in: SceneShown { id: scenes[Int(told.when)], time: model.time_of(told.when) },
          told_by: told.from.map(teller => copy heroes[Int(teller)].id),
        })

        // They're read one to a page, so that every cursor is followed.
        hero = heroes[Int(who)]
        shown = all_pages(hero.client, game.handouts_path(hero), 1).flat_map(handouts_in)
        expect shown.size == expected.size and expected.all(handout => shown.has(handout))
        expect shown.map(handout => handout.learned_in.time).is_sorted()
      }
    }

    for secret in Secret.all {
      history = game.history(facts[Int(secret)])
      log = model.log.filter(told => told.secret == secret)
      expect game.fates(facts[Int(secret)]) == log.map(told => "{told.fate}")
      for i, told in log {
        from = told.from.map(teller => json.quote(heroes[Int(teller)].id)) else "null"
        expect history.int_at("items.{i}.number") == i
        expect history.text_at("items.{i}.scene.id") == scenes[Int(told.when)]
        expect history.int_at("items.{i}.scene.time") == model.time_of(told.when)
        expect history.json_at("items.{i}.from") == from
        expect history.text_at("items.{i}.to") == heroes[Int(told.to)].id
      }
    }
  })
}

pub fn Who.id(self) -> CharacterId { CharacterId(Uuid { high: 0, low: u64(Int(self)) }) }
pub fn When.id(self) -> SceneId { SceneId(Uuid { high: 1, low: u64(Int(self)) }) }
pub fn Secret.id(self) -> FactId { FactId(Uuid { high: 2, low: u64(Int(self)) }) }

fn Told.telling(self, model: Model) -> Telling {
  Telling { scene: @when.id(), time: model.time_of(@when), teller: @from?.id(), listener: @to.id() }
}

// Two reveals, many tries at sharing, a third reveal, some tries at moving a scene, and then a
// rewind, perhaps after a retraction.
data Session {
  reveals: [(When, Who); 3],
  shares: [(When, Who, Who); 8],
  moves: [(When, Hour)?; 3],
  taken_back: [u8; 2]?,
  rewound: When,
}

// With no server, this can play far more stories than the test above.
test "a ledger agrees with the model" (sessions: [Session; 3]) {
  var real = Ledger(), model = Model {}
  for session in sessions {
    reveals = session.reveals.map(((when, to)) => Told { secret: :duke, when, from: none, to })
    shares = session.shares.map(((when, from, to)) => Told { secret: :duke, when, from, to })
    for told in reveals[..2] + shares + reveals[2..] {
      Told { when, from, .. } = told
      is_possible = from.map(teller => model.knows(teller, :duke, model.time_of(when))) else true
      expect real.record([told.telling(model)]) == is_possible
      if is_possible { model.log.push(told) }
    }

    for drawn in session.moves {
      (when, hour) = drawn else continue
      if model.move_scene(when, hour) {
        real.move_scene(when.id(), hour.time)
      } else {
        expect real.move_scene(when.id(), hour.time) fails ledger.Stranded { .. }
      }

      expect_same_knowledge(real, model)
    }

    if session.taken_back is some(picks) {
      numbers = model.standing_numbers(:duke, picks)
      expect_agreement(
        edit real,
        :numbered(Set.of(numbers)),
        edit model,
        it => it.take_back(:duke, numbers),
      )
    }

    expect_agreement(
      edit real,
      :reveals_in(session.rewound.id()),
      edit model,
      it => it.rewind(session.rewound),
    )
  }
}

// Cancels the same thing in both, and compares what was foretold and what's left.
fn expect_agreement(edit real: Ledger, choice: Choice, edit model: Model, act: fn(edit Model)) {
  before = copy model
  act(edit model)
  expect Loss.of(real, choice) == model.loss_since(before, :duke)

  real.cancel(choice, Moment.epoch())
  expect_same_knowledge(real, model)
}

fn expect_same_knowledge(real: Ledger, model: Model) {
  expect real.standing.size + real.canceled.size == model.log.size
  for number, told in model.log {
    expect real.standing.any(entry => entry.number == number) == not told.is_canceled()
  }

  for who in Who.all {
    expect real.earliest_times().get(who.id()) == model.known_since(who, :duke)
    for now in When.all {
      expect real.first_heard(who.id(), model.time_of(now))
        == model.source(who, :duke, now)?.telling(model)
    }
  }
}
