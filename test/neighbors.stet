// Times one game master's requests on an otherwise empty server, and again once others have stored
// 300 MB. None may take longer because of them.
import error
import exec
import json
import tasks
import ./game { Game, Made, sign_up, start }

// The middle one of five tries, so that a busy machine's hiccup doesn't count.
fn usual_time(work: fn(Int) fails error.Error) -> Duration {
  var times = List<Duration>()
  for i in 0..5 {
    began = Clock.monotonic()
    work(i)
    times.push(Clock.monotonic() - began)
  }

  times.sorted()[2]
}

fn time_requests(game: Game) -> Map<Text, Duration> {
  (_, scenes) = game.reveal_throughout(50, 1, game.cast[..496])
  var times = Map<Text, Duration>()
  times["a new title"] = usual_time(i => game.correct(scenes[0], "The ball {i}", 0))
  times["the same values"] = usual_time(_ => game.correct(scenes[0], "The ball 4", 0))
  times
}

fn store_long_facts(name: Str) {
  master = sign_up(name)
  game = Game { master, id: master.api.post_json<Made>("/campaigns", `{"name":"Ravenmoor"}`).id }
  body = json.object().put("title", "Bats").put("text", "🦇".repeat(10_000)).finish()
  for _ in 0..620 { _ = game.add("facts", body) }
}

fn main() {
  server = start()
  master = sign_up("gail")
  alone = time_requests(Game(master, []))
  _ = tasks.map_index(12, max_tasks: 2, i => store_long_facts("other{i}"))
  for what, time in time_requests(Game(master, [])) {
    before = alone.get(what) else panic("the same requests were timed")
    Console.print("{what}: {before} alone, and {time} with others")

    // Rewriting their data takes over a second.
    if time > before * 3 + 200ms { panic("{what} is slowed by what others hold") }
  }

  _ = exec.stop(server, :kill, 0s)
}
