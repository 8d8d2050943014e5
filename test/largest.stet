// Fills campaigns to their quotas on the built server, and then corrects, previews, takes back,
// rewinds, reads and deletes. It prints how long the heaviest requests take.
import error
import exec
import json { Json }
import unix
import web
import ./game { check_disk_use, Game, Person, Previewed, sign_up, start, Told }

const players = 25
const characters = 500
const scenes = 5_000
const facts = 2_000
const word_allowance = 25_000_000
const player_quota = 3_000
const master_quota = 25_000
const player_per_fact = 250
const master_per_fact = 2_000
const earliest_time = -999_999_999_999_999
const full_ledger = master_per_fact + players * player_per_fact
const reveals_per_fact = master_quota / facts
const shares_per_fact = players * player_quota / facts

data Setback { knew_from: Int }
data Setbacks is Json { items: List<Setback> }

// Times a move of a scene that has everyone's first source, and checks that its tellings moved too.
fn measure_move(game: Game, what: Str, scene: Str, time: Int) {
  began = Clock.monotonic()
  game.move_scene(scene, time)
  Console.print("{what}: in {Clock.monotonic() - began}")
  lines =
    game.master.api.get_json<Setbacks>("/campaigns/{game.id}/scenes/{scene}/rewind-preview").items
  if lines.count(line => line.knew_from == time) != 50 { panic("some tellings didn't move") }
}

fn measure(what: Str, expected: Int, work: fn() -> Int fails error.Error) {
  began = Clock.monotonic()
  found = work()
  Console.print("{what}: {found} in {Clock.monotonic() - began}")
  if found != expected { panic("expected {expected}, but found {found}") }
}

// Writes facts with this text in a new campaign, until one is refused. Returns the status.
fn write_until_refused(master: Person, text: Str) -> Int {
  game = Game(master)
  body = json.object().put("title", "Bats").put("text", text).finish()
  loop {
    status = game.try_add("facts", body)
    if status != 201 { return status }
  }
}

// On a small server, a stranger writes all that they can. Another game then has to go on.
fn one_wordy_stranger() {
  server = start([
    exec.EnvVar { name: "STET_MEMORY", value: "256M" },
    exec.EnvVar { name: "DATA", value: "small" },
  ])

  (game, stranger) = (Game(sign_up("hal"), [], characters), sign_up("mal"))
  for count in [10_000, 10_000, 10_000, 1] {
    status = write_until_refused(stranger, "🦇".repeat(count))
    if status != 409 {
      panic("the stranger was stopped by a {status}, and not by a quota")
    }
  }

  fact = game.add("facts", `{"title":"The well is poisoned"}`)
  game.tell(game.master, game.play_new_scene(), Told { fact, from: none, to: game.cast })
  _ = exec.stop(server, :kill, 0s)
}

// Tells one fact to as many as the server takes, and then to one at a time. The rows come to a few
// megabytes, so the data folder has no cause to be large.
fn one_busy_fact(game: Game) {
  fact = game.add("facts", `{"title":"The well is poisoned"}`)
  scene = game.play_new_scene()
  for (times, count) in [(49, characters - 1), (characters - 1, 1)] {
    told = Told { fact, from: none, to: copy game.cast[..count] }
    for _ in 0..times {
      status = game.try_reveal(scene, told)
      if status == 409 { break }
      if status != 204 { panic("a reveal got {status}") }
      check_disk_use()
    }
  }
}

// The game master uses up their tellings of one fact, on a reveal and a chain through everyone,
// four times over. The reveals are numbers 0 and 1,997 to 1,999.
fn one_long_chain(game: Game) {
  (fact, scene) = (game.add("facts", `{"title":"Chain"}`), game.play_new_scene())
  to_first = Told { fact, from: none, to: [game.cast[0]] }
  game.tell(game.master, scene, to_first)
  for _ in 0..4 {
    for i in 1..characters {
      game.tell(game.master, scene, Told { fact, from: game.cast[i - 1], to: [game.cast[i]] })
    }
  }

  for _ in 0..3 { game.tell(game.master, scene, to_first) }

  (three, last) = ([0, 1_997, 1_998], [1_999])
  measure("listing who'd forget without three reveals", 0, () => game.count_setbacks(fact, three))
  measure("taking those back", 3, () => game.retract(fact, three))
  measure("listing who'd forget without the last", 500, () => game.count_setbacks(fact, last))
  measure("previewing that", 1_997, () => game.preview_retraction<Previewed>(fact, last).canceled)
  measure("taking it back", 1_997, () => game.retract(fact, last))

  status = game.try_reveal(scene, to_first)
  if status != 409 { panic("a reveal past the quota got {status}") }
}

// Everyone tells a new fact as often as they may. Its chain is typed in backward, which is the
// slowest order to trace.
fn add_deep_fact(game: Game, party: [Person], first: Str, second: Str) -> Text {
  fact = game.add("facts", `{"title":"The duke is a vampire"}`)
  game.tell(game.master, first, Told { fact, from: none, to: game.cast })
  for i in reverse 1..characters {
    game.tell(game.master, second, Told { fact, from: game.cast[i - 1], to: [game.cast[i]] })
  }

  gossip = game.cast[characters - 1]
  told = Told { fact, from: gossip, to: copy game.cast[..player_per_fact] }
  for _ in 0..(master_per_fact - 2 * characters) / player_per_fact {
    game.tell(game.master, second, told)
  }

  for player in party {
    game.assign(gossip, player)
    game.tell(player, second, told)
  }

  game.tell(game.master, second, Told { fact, from: none, to: [game.cast[0]] })
  fact
}

// The tellings are packed into as few facts as can hold them.
fn few_deep_facts(game: Game, party: [Person]) {
  (first, second) = (game.play_new_scene(), game.play_new_scene())
  var deep = List<Text>()
  for _ in 0..player_quota / player_per_fact {
    deep.push(add_deep_fact(game, party, first, second))
  }

  // This leaves each chain resting on the reveal that was typed last.
  game.move_scene(first, 2)
  measure_move(game, "moving the deepest chains", second, earliest_time)

  // Each of these rewrites about 8 MB of ledgers, and the old ones mustn't pile up.
  for time in -30..0 {
    game.move_scene(second, time)
    check_disk_use()
  }

  measure("rewinding one of two sources", deep.size * characters, () => game.rewind(first))

  // These are gossip, and nothing depends on them.
  numbers = List.filled_by(500, i => full_ledger - 2 - i)
  stamp = game.preview_retraction<Previewed>(deep[0], numbers).stamp
  measure("taking back the most numbers", 500, () => game.retract(deep[0], numbers, stamp))

  left = deep.size * (full_ledger - characters) - 500
  measure("previewing the other source's rewind", left, () => game.preview_rewind(second).canceled)
  rewind_stamp = game.preview_rewind(second).stamp
  measure("rewinding the other", left, () => game.rewind(second, rewind_stamp))
  measure("reading the history", full_ledger, () => game.count_under("facts", deep[0], "history"))
}

// The tellings are spread over all of the facts, which take nearly all of the game master's words.
// Returns the scene that they were told in.
fn many_long_facts(game: Game, party: [Person]) -> Text {
  for _ in 1..scenes { _ = game.add("scenes", `{"title":"Later","time":2}`) }
  scene = game.play_new_scene()
  text = "🦇".repeat((word_allowance - 40_000) / facts / 4 - 200)
  body = json.object().put("title", "🦇".repeat(200)).put("text", text).finish()
  sage = game.cast[0]
  var left = List<Text>()
  for _ in 0..facts { left.push(game.add("facts", body)) }

  for player in party {
    game.assign(sage, player)
    for fact in left.split_off(left.size - facts / players) {
      game.tell(game.master, scene, Told {
        fact,
        from: none,
        to: copy game.cast[..reveals_per_fact],
      })

      game.tell(player, scene, Told {
        fact,
        from: sage,
        to: copy game.cast.last_items(shares_per_fact),
      })
    }
  }

  scene
}

fn main() {
  one_wordy_stranger()

  var server = start(), party = List<Person>()
  master = sign_up("gail")
  for i in 0..players { party.push(sign_up("player{i}")) }
  one_busy_fact(Game(master, [], characters))
  one_long_chain(Game(master, [], characters))
  few_deep_facts(Game(master, party, characters), party)

  game = Game(master, party, characters)
  scene = many_long_facts(game, party)
  measure_move(game, "moving every fact's tellings", scene, earliest_time)
  _ = exec.stop(server, :kill, 0s)
  server = start()
  measure("listing characters", characters, () => game.count("characters"))
  measure("listing scenes", scenes, () => game.count("scenes"))
  measure("listing facts", facts, () => game.count("facts"))
  measure("listing handouts", facts, () => game.count_under("characters", game.cast[0], "handouts"))
  tellings = (reveals_per_fact + shares_per_fact) * facts
  measure("previewing a rewind of every fact", tellings, () => game.preview_rewind(scene).canceled)
  stamp = game.preview_rewind(scene).stamp
  measure("rewinding every fact", tellings, () => game.rewind(scene, stamp))

  full = Game(sign_up("ivy"), party, characters)
  _ = many_long_facts(full, party)
  _ = full.master.api.request("/campaigns/{full.id}", web.Request { method: "DELETE" })

  // On Windows, :term is a kill.
  stopped = exec.stop(server, :term, 10s)
  if stopped is not :exited(0) and Process.system() is not :windows {
    panic("the server didn't stop cleanly")
  }
}
