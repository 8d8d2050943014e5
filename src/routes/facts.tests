import server/scenarios
import /src/helpers { Game }
import /src/main { with_server }

with scenarios

test "only the game master writes or lists facts" {
  with_server(() => {
    game = Game("gail")
    ann = game.add_player("ann").client
    _ = game.add_fact("The duke is a vampire")
    expect game.master.get("{game.path}/facts").text_at("items.0.title") == "The duke is a vampire"
    expect ann.get("{game.path}/facts").status() == 403
    expect ann.post("{game.path}/facts", `{"title":"I'm the heir"}`).status() == 403
  })
}

test "a fact can have 10,000 characters, however they're escaped" {
  with_server(() => {
    game = Game("gail")
    for (count, status) in [(10_000, 201), (10_001, 400)] {
      body = `{"title":"Bats","text":"` + "\\ud83e\\udd87".repeat(count) + `"}`
      expect game.master.post("{game.path}/facts", body).status() == status
    }
  })
}
