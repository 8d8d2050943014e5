// Plays random stories on the real code and on a slow model that's written from the spec's words.
import json { Json }
import uuid { Uuid }
import server/scenarios { kill, start }
import ./helpers { counts_by_fact, Game, Hero, Party }
import ./ids { CharacterId, FactId, SceneId }
import ./ledger { Choice, Ledger, Telling }
import ./loss { Loss, Setback }
import ./main { with_server }

pub type Who = ada | bram | cleo
pub type Secret = duke | well

// Two scenes share a time, so that ties are tried.
pub table When | time: Int {
  dawn         | 6
  noon         | 12
  lunch        | 12
  dusk         | 18
}

// `chosen` and `dependent` are the two ways that a retraction cancels a telling.
pub type Fate = stands | rewound | chosen | dependent

pub data Told { secret: Secret, when: When, from: Who?, to: Who, fate: Fate = :stands }

fn Told.is_canceled(self) -> Bool { @fate != :stands }

pub data Model { log: List<Told> = [] }

// Searches backward for a chain that ends in a reveal, and that passes through nobody twice.
pub fn Model.knows(self, who: Who, secret: Secret, time: Int, asked: [Who] = []) -> Bool {
  not asked.has(who) and @log.any(told => {
    if told.is_canceled() or told.secret != secret or told.to != who or told.when.time > time {
      return false
    }

    teller = told.from else return true
    @knows(teller, secret, told.when.time, asked + [who])
  })
}

fn Model.known_since(self, who: Who, secret: Secret, now: When) -> Int? {
  When.all
    .map(when => when.time)
    .filter(time => time <= now.time and @knows(who, secret, time))
    .min()
}

// The earliest telling that stands, and of several at that time, the one that was typed first.
pub fn Model.source(self, who: Who, secret: Secret, now: When) -> Told? {
  since = try @known_since(who, secret, now)
  @log.first_where(told => {
    not told.is_canceled() and told.secret == secret and told.to == who and told.when.time == since
  })
}

fn Model.canceled_count(self, secret: Secret) -> Int {
  @log.count(told => told.secret == secret and told.is_canceled())
}

pub fn Model.rewind(edit self, when: When) {
  for edit told in @log {
    if told.from is none and told.when == when and not told.is_canceled() { told.fate = :rewound }
  }

  @cancel_unfounded(:rewound)
}

// Where each line of the fact's history is in the log.
fn Model.history(self, secret: Secret) -> List<Int> {
  List.filled_by(@log.size, i => i).filter(i => @log[i].secret == secret)
}

// Turns drawn picks into the numbers of tellings that stand, perhaps with repeats.
pub fn Model.standing_numbers(self, secret: Secret, picks: [u8]) -> List<Int> {
  history = @history(secret)
  standing =
    List.filled_by(history.size, i => i).filter(number => not @log[history[number]].is_canceled())
  if standing.is_empty() { [] } else { picks.map(pick => standing[Int(pick) % standing.size]) }
}

pub fn Model.take_back(edit self, secret: Secret, numbers: [Int]) {
  history = @history(secret)
  for number in numbers { @log[history[number]].fate = :chosen }
  @cancel_unfounded(:dependent)
}

// Cancels every share that's left with no way back to a standing reveal.
fn Model.cancel_unfounded(edit self, fate: Fate) {
  for i in 0..@log.size {
    if @log[i].is_canceled() { continue }
    if @log[i].from is some(teller) and not @knows(teller, @log[i].secret, @log[i].when.time) {
      @log[i].fate = fate
    }
  }
}

// The tellings that have been canceled, and the times of first learning that have changed.
fn Model.loss_since(self, before: Model, secret: Secret) -> Loss {
  var lost = Loss { numbers: [], setbacks: [] }
  for number, i in @history(secret) {
    if @log[i].is_canceled() and not before.log[i].is_canceled() { lost.numbers.push(number) }
  }

  for who in Who.all {
    knew_from = before.known_since(who, secret, :dusk) else continue
    knows_from = @known_since(who, secret, :dusk)
    if knows_from != knew_from {
      lost.setbacks.push(Setback { character: who.id(), knew_from, knows_from })
    }
  }

  lost
}

data SceneShown { id: Text, time: Int }
data HandoutShown { fact: Text, learned_in: SceneShown, told_by: Text? }
data HandoutPage is Json { items: List<HandoutShown>, next: Text? }

// Reads them one to a page, so that every cursor is followed.
fn all_handouts(game: Game, hero: Hero) -> List<HandoutShown> {
  var handouts = List<HandoutShown>(), cursor = ""
  loop {
    reply = hero.player.client.get("{game.handouts_path(hero)}?limit=1&from={cursor}")
    page = json.decode<HandoutPage>(reply.body) catch _ { panic("that isn't a page of handouts") }
    handouts.append(page.items)
    cursor = page.next else return handouts
  }
}

// In `gossip`, the scene is played, and each pair tries a share.
type Step =
  | tell(When, Secret, Who)
  | gossip(When, Secret, [(Who, Who); 3])
  | take_back(Secret, [u8; 2])
  | rewind(When)
  | crash

test "the server agrees with the model" (steps: [Step; 20]) with scenarios {
  set_time_limit(5m)
  with_server(() => {
    Party { game, ada, bram, cleo, secret: duke, dawn, noon, dusk } = Party("gail")
    heroes = [ada, bram, cleo]
    scenes = [dawn, noon, game.add_scene("Lunch", 12), dusk]
    facts = [duke, game.add_fact("The well is poisoned")]
    var model = Model {}, now = When.dawn

    for step in steps {
      match step {
        :tell(when, secret, to) => {
          game.reveal_to(scenes[Int(when)], facts[Int(secret)], heroes[Int(to)])
          model.log.push(Told { secret, when, from: none, to })
        }
        :gossip(when, secret, pairs) => {
          game.play(scenes[Int(when)])
          now = when
          for (from, to) in pairs {
            status = if from == to {
              400
            } else if model.knows(from, secret, when.time) {
              204
            } else {
              404
            }

            reply =
              game.share(scenes[Int(when)], facts[Int(secret)], heroes[Int(from)], heroes[Int(to)])
            expect reply.status() == status
            if status == 204 { model.log.push(Told { secret, when, from, to }) }
          }
        }
        :take_back(secret, picks) => {
          numbers = model.standing_numbers(secret, picks)
          if numbers.is_empty() { continue }
          before = copy model
          model.take_back(secret, numbers)
          expect game.retract(facts[Int(secret)], numbers).int_at("canceled")
            == model.canceled_count(secret) - before.canceled_count(secret)
        }
        :rewind(when) => {
          reply = game.rewind(scenes[Int(when)])
          expect reply.status() == 200
          before = copy model
          model.rewind(when)
          lost = Secret.all.map(secret => {
            (copy facts[Int(secret)], model.canceled_count(secret) - before.canceled_count(secret))
          })

          expect counts_by_fact(reply) == lost.filter(((_, count)) => count > 0).sorted()
        }
        :crash => {
          kill()
          start([])
        }
      }

      for who in Who.all {
        sources = Secret.all.filter_map(secret => model.source(who, secret, now))
        expected = sources.map(told => HandoutShown {
          fact: facts[Int(told.secret)],
          learned_in: SceneShown { id: scenes[Int(told.when)], time: told.when.time },
          told_by: told.from.map(teller => copy heroes[Int(teller)].id),
        })

        shown = all_handouts(game, heroes[Int(who)])
        expect shown.size == expected.size and expected.all(handout => shown.has(handout))
        expect shown.map(handout => handout.learned_in.time).is_sorted()
      }
    }

    for secret in Secret.all {
      history = game.master.get("{game.path}/facts/{facts[Int(secret)]}/history?limit=200")
      log = model.log.filter(told => told.secret == secret)
      expect game.fates(facts[Int(secret)]) == log.map(told => "{told.fate}")
      for i, told in log {
        from = told.from.map(teller => json.quote(heroes[Int(teller)].id)) else "null"
        expect history.int_at("items.{i}.number") == i
        expect history.text_at("items.{i}.scene.id") == scenes[Int(told.when)]
        expect history.json_at("items.{i}.from") == from
        expect history.text_at("items.{i}.to") == heroes[Int(told.to)].id
      }
    }
  })
}

pub fn Who.id(self) -> CharacterId { CharacterId(Uuid { high: 0, low: u64(Int(self)) }) }
pub fn When.id(self) -> SceneId { SceneId(Uuid { high: 1, low: u64(Int(self)) }) }
pub fn Secret.id(self) -> FactId { FactId(Uuid { high: 2, low: u64(Int(self)) }) }

fn Told.telling(self) -> Telling {
  Telling { scene: @when.id(), time: @when.time, teller: @from?.id(), listener: @to.id() }
}

// Two reveals, many tries at sharing, a third reveal, and then a rewind, perhaps after a
// retraction.
data Session {
  reveals: [(When, Who); 3],
  shares: [(When, Who, Who); 8],
  taken_back: [u8; 2]?,
  rewound: When,
}

// With no server, this can play far more stories than the test above.
test "a ledger agrees with the model" (sessions: [Session; 3]) {
  var real = Ledger(), model = Model {}
  for session in sessions {
    reveals = session.reveals.map(((when, to)) => Told { secret: :duke, when, from: none, to })
    shares = session.shares.map(((when, from, to)) => Told { secret: :duke, when, from, to })
    for told in reveals[..2] + shares + reveals[2..] {
      Told { when, from, .. } = told
      is_possible = from.map(teller => model.knows(teller, :duke, when.time)) else true
      expect real.record([told.telling()]) == is_possible
      if is_possible { model.log.push(told) }
    }

    if session.taken_back is some(picks) {
      numbers = model.standing_numbers(:duke, picks)
      expect_agreement(
        edit real,
        :numbered(Set.of(numbers)),
        edit model,
        it => it.take_back(:duke, numbers),
      )
    }

    expect_agreement(
      edit real,
      :reveals_in(session.rewound.id()),
      edit model,
      it => it.rewind(session.rewound),
    )
  }
}

// Cancels the same thing in both, and compares what was foretold and what's left.
fn expect_agreement(edit real: Ledger, choice: Choice, edit model: Model, act: fn(edit Model)) {
  before = copy model
  act(edit model)
  expect Loss.of(real, choice) == model.loss_since(before, :duke)

  real.cancel(choice, Moment.epoch())
  expect real.standing.size + real.canceled.size == model.log.size
  for number, told in model.log {
    expect real.standing.any(entry => entry.number == number) == not told.is_canceled()
  }

  for who in Who.all {
    expect real.earliest_times().get(who.id()) == model.known_since(who, :duke, :dusk)
    for now in When.all {
      expect real.first_heard(who.id(), now.time) == model.source(who, :duke, now)?.telling()
    }
  }
}
