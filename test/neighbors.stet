// Times one game master's requests on an otherwise empty server, and again once others have stored
// 300 MB. None may take longer because of them.
import error
import exec
import json
import tasks
import ./game { Game, Person, sign_up, start }

// The middle one of five tries, so that a busy machine's hiccup doesn't count.
fn usual_time(work: fn(Int) fails error.Error) -> Duration {
  var times = List<Duration>()
  for i in 0..5 {
    began = Clock.monotonic()
    work(i)
    times.push(Clock.monotonic() - began)
  }

  times.sorted()[2]
}

fn time_requests(master: Person) -> Map<Text, Duration> {
  game = Game(master, characters: 500)
  (_, scenes) = game.reveal_throughout(50, 1, game.cast[..496])
  var times = Map<Text, Duration>()
  times["a new title"] = usual_time(i => game.correct(scenes[0], "The ball {i}", 0))
  times["the same values"] = usual_time(_ => game.correct(scenes[0], "The ball 4", 0))
  times["a move"] = usual_time(i => game.move_scene(scenes[0], 1 + i))

  // In one a rewind has a few tellings to save again, and in the other about 25,000.
  for fact_count in [1, 50] {
    story = Game(master, characters: 500)
    (facts, parts) = story.reveal_throughout(fact_count, 5, story.cast[..99])
    times["a retraction among {fact_count}"] = usual_time(i => { _ = story.retract(facts[0], [i]) })
    times["a rewind of {fact_count}"] = usual_time(i => { _ = story.rewind(parts[i]) })
  }

  times
}

fn store_long_facts(name: Str) {
  game = Game(sign_up(name))
  body = json.object().put("title", "Bats").put("text", "🦇".repeat(10_000)).finish()
  for _ in 0..620 { _ = game.add("facts", body) }
}

fn main() {
  server = start()
  master = sign_up("gail")
  alone = time_requests(master)
  _ = tasks.map_index(12, max_tasks: 2, i => store_long_facts("other{i}"))
  var slowed = List<Text>()
  for what, time in time_requests(master) {
    before = alone.get(what) else panic("the same requests were timed")
    Console.print("{what}: {before} alone, and {time} with others")

    // Rewriting their data takes over a second.
    if time > before * 3 + 200ms { slowed.push(what) }
  }

  _ = exec.stop(server, :kill, 0s)
  if not slowed.is_empty() { panic("these are slowed by what others hold: {slowed}") }
}
