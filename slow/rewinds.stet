// Rewinds 2,000 scenes that each revealed the same 12 facts, and watches the data folder. It takes
// a few minutes, so the gate runs the shorter test/disk.stet. README.md says how to run it.
import exec
import json { Json }
import ../test/game { Game, run_watching_disk, sign_up, start }

data Rewind { scene: Text }
data Line { rewound: Rewind? }
data History is Json { items: List<Line> }

fn count_rewound(game: Game, fact: Str) -> Int {
  var count = 0
  for from in 0..2_000 by 200 {
    page = game.master.api.get_json<History>(
      "/campaigns/{game.id}/facts/{fact}/history?limit=200&from={from}"
    )
    count += page.items.count(line => line.rewound is not none)
  }

  count
}

fn main() {
  var server = start()
  for clients in [1, 4] {
    game = Game(sign_up("gail{clients}"), characters: 1)
    (facts, scenes) = game.reveal_throughout(12, 2_000, game.cast)
    run_watching_disk(scenes.size, clients, i => {
      if game.rewind(scenes[i]) != 12 { panic("a rewind didn't cancel 12 tellings") }
    })

    _ = exec.stop(server, :kill, 0s)
    server = start()
    for fact in facts {
      if count_rewound(game, fact) != 2_000 { panic("a crash undid a rewind") }
    }
  }

  _ = exec.stop(server, :kill, 0s)
}
