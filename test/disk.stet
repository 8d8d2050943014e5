// Makes runs of each request that rewrites ledgers and uses no quota. Each campaign has about 2 MB
// of tellings, so the data folder has no cause to be large.
import exec
import ./game { Game, run_watching_disk, sign_up, start }

// Each fact is revealed to that many listeners in each scene.
table Shape | facts: Size | scenes: Size | listeners: Size | clients: Size {
  deep      | 12          | 100          | 20              | 1
  deep_rush | 12          | 100          | 20              | 50
  wide      | 100         | 20           | 12              | 4
  shallow   | 4           | 100          | 20              | 50
}

fn main() {
  server = start()
  master = sign_up("gail")
  for shape in Shape.all {
    game = Game(master, characters: 500)
    (facts, scenes) =
      game.reveal_throughout(shape.facts, shape.scenes, game.cast[..shape.listeners])
    run_watching_disk(100, shape.clients, i => game.move_scene(scenes[i % scenes.size], -1 - i))

    // Whether each of these moves the scene depends on which of the others gets in first.
    run_watching_disk(100, shape.clients, i => game.move_scene(scenes[0], i % 2))
    run_watching_disk(100, shape.clients, i => { _ = game.retract(facts[0], [2 * i]) })
    run_watching_disk(scenes.size, shape.clients, i => { _ = game.rewind(scenes[i]) })
  }

  _ = exec.stop(server, :kill, 0s)
}
