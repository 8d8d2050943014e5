import server/scenarios
import /src/helpers { body_with, Game }
import /src/main { with_server }

with scenarios

test "scenes are listed by story time, whatever order they were entered in" {
  with_server(() => {
    game = Game("gail")
    for time in [20, 999_999_999_999_999, -300, 3] { _ = game.add_scene("A scene", time) }
    listed = game.master.get("{game.path}/scenes")
    expect [0, 1, 2, 3].map(i => listed.int_at("items.{i}.time"))
      == [-300, 3, 20, 999_999_999_999_999]
    expect game.master.post("{game.path}/scenes", `{"title":"Far","time":1000000000000000}`)
        .status()
      == 400
  })
}

test "a player sees the current scene, and not those that are planned" {
  with_server(() => {
    game = Game("gail")
    ann = game.add_player("ann").client
    (feast, _) = (game.add_scene("The feast", 10), game.add_scene("The betrayal", 20))
    expect ann.get(game.path).json_at("current_scene") == "null"

    game.play(feast)
    expect ann.get(game.path).text_at("current_scene.title") == "The feast"
    expect ann.get("{game.path}/scenes").status() == 403
  })
}

test "only the game master moves the story, and only to a scene of the campaign" {
  with_server(() => {
    game = Game("gail")
    ann = game.add_player("ann").client
    (own, foreign) = (game.add_scene("The feast", 10), Game("hal").add_scene("Elsewhere", 10))
    expect ann.post("{game.path}/scenes", `{"title":"Later","time":99}`).status() == 403
    expect ann.put("{game.path}/current-scene", body_with("scene", own)).status() == 403
    expect game.master.put("{game.path}/current-scene", body_with("scene", foreign)).status() == 404
  })
}
