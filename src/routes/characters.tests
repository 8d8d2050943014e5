import server/scenarios
import /src/helpers { body_with, column, Game }
import /src/main { with_server }

with scenarios

test "characters are listed by name, a page at a time" {
  with_server(() => {
    game = Game("gail")
    ann = game.add_player("ann").client
    for name in ["Cleo", "Ada", "Bram"] { _ = game.add_character(name) }

    first = ann.get("{game.path}/characters?limit=2")
    expect first.text_at("items.0.name") == "Ada" and first.text_at("items.1.name") == "Bram"
    last = ann.get("{game.path}/characters?from={first.text_at("next")}")
    expect last.text_at("items.0.name") == "Cleo" and last.json_at("next") == "null"
  })
}

test "a page has 50 items, unless a limit of 1 to 200 is asked for" {
  with_server(() => {
    game = Game("gail")
    for name in ["Ada", "Bram"] { _ = game.add_character(name) }
    for i in 0..49 { _ = game.add_character("x{i.zero_pad(2)}") }

    path = "{game.path}/characters"
    first = game.master.get(path)
    expect first.int_at("items.size") == 50
    last = game.master.get("{path}?from={first.text_at("next")}")
    expect column(last, "name") == ["x48"] and last.json_at("next") == "null"
    for (limit, status) in [(0, 400), (201, 400), (200, 200)] {
      expect game.master.get("{path}?limit={limit}").status() == status
    }
  })
}

// In the key that a cursor holds, this note takes 16 bytes, and this letter 20.
test "the longest names can be paged through" {
  with_server(() => {
    game = Game("gail")
    name = each("\u{1D160}", "ᾂ").repeat(200)
    added = List.filled_by(2, _ => game.add_character(name).id).sorted()
    first = game.master.get("{game.path}/characters?limit=1")
    last = game.master.get("{game.path}/characters?limit=1&from={first.text_at("next")}")
    expect [first, last].map(page => page.text_at("items.0.id")) == added
  })
}

test "only the game master adds or assigns a character, and only to a player of the campaign" {
  with_server(() => {
    game = Game("gail")
    (ann, outsider) = (game.add_player("ann"), Game("hal").add_player("eve"))
    ada = game.add_character("Ada")
    path = "{game.path}/characters/{ada.id}/player"
    expect ann.client.post("{game.path}/characters", `{"name":"Bram"}`).status() == 403
    expect game.master.post("{game.path}/characters", `{"name":" "}`).status() == 400
    expect ann.client.put(path, body_with("player", ann.id)).status() == 403
    expect game.assign(ada, outsider) == 400
    expect game.assign(ada, ann) == 204
    expect ann.client.get("{game.path}/characters").text_at("items.0.player") == ann.id
  })
}

test "a player who leaves gives up their characters, and nobody else's" {
  with_server(() => {
    game = Game("gail")
    (ann, bo) = (game.add_player("ann"), game.add_player("bo"))
    _ = (game.add_character("Ada", ann), game.add_character("Bram", bo))
    expect game.leave(ann) == 204

    listed = game.master.get("{game.path}/characters")
    expect listed.json_at("items.0.player") == "null" and listed.text_at("items.1.player") == bo.id
  })
}
