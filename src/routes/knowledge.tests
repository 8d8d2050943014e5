import server/scenarios
import /src/helpers { Character, Game, Party, unused_id }
import /src/main { with_server }

with scenarios

test "a reveal reaches the chosen characters, and nobody else" {
  with_server(() => {
    Party { game, ada, bram, secret, dawn, .. } = Party("gail")
    game.reveal_to(dawn, secret, [ada])

    handouts = game.handouts(ada)
    expect handouts.text_at("items.0.text") == "All about: gail's secret"
    expect handouts.text_at("items.0.learned_in.id") == dawn
    expect handouts.json_at("items.0.told_by") == "null"
    expect game.known_since(bram, secret) is none
    expect bram.client.get(game.handouts_path(ada)).status() == 403
  })
}

test "a listener who's named twice is told once, at the scene's own time" {
  with_server(() => {
    Party { game, ada, bram, cleo, secret, noon, dusk, .. } = Party("gail")
    game.reveal_to(noon, secret, [ada, bram, ada])
    game.play(dusk)
    expect [ada, bram, cleo].map(hero => game.known_since(hero, secret)) == [12, 12, none]

    expect game.share(dusk, secret, bram, [cleo, ada, cleo]).status() == 204
    expect [ada, bram, cleo].map(hero => game.known_since(hero, secret)) == [12, 12, 18]
    expect game.master.get("{game.path}/facts/{secret}/history").int_at("items.size") == 4
  })
}

test "a flashback hides what's learned later, and what's learned in it lasts" {
  with_server(() => {
    Party { game, ada, secret, dawn, noon, dusk, .. } = Party("gail")
    game.reveal_to(noon, secret, [ada])
    game.play(dusk)
    expect game.known_since(ada, secret) == 12

    childhood = game.add_scene("Childhood", -5_000)
    game.play(childhood)
    expect game.known_since(ada, secret) is none
    game.reveal_to(childhood, secret, [ada])
    game.play(dawn)
    expect game.known_since(ada, secret) == -5_000
  })
}

test "only the game master can look at another scene" {
  with_server(() => {
    Party { game, ada, secret, dusk, .. } = Party("gail")
    game.reveal_to(dusk, secret, [ada])
    path = game.handouts_path(ada)
    expect game.master.get(path).int_at("items.size") == 0
    expect game.master.get("{path}?scene={dusk}").int_at("items.size") == 1

    peek = ada.client.get("{path}?scene={dusk}")
    expect peek.status() == 409
    expect peek.body == ada.client.get("{path}?scene={unused_id}").body
  })
}

test "there are no handouts before a scene is current" {
  with_server(() => {
    game = Game("gail")
    expect game.handouts(game.add_character("Ada")).text_at("error") == "no_current_scene"
  })
}

test "handouts come in story order, and the last page doesn't hint at later ones" {
  with_server(() => {
    Party { game, ada, dawn, noon, dusk, .. } = Party("gail")
    for (scene, title) in [(dusk, "Third"), (noon, "Second"), (dawn, "First")] {
      game.reveal_to(scene, game.add_fact(title), [ada])
    }

    game.play(noon)
    first = ada.client.get("{game.handouts_path(ada)}?limit=1")
    last = ada.client.get("{game.handouts_path(ada)}?limit=1&from={first.text_at("next")}")
    expect first.text_at("items.0.title") == "First"
    expect last.text_at("items.0.title") == "Second" and last.json_at("next") == "null"
  })
}

test "a character's knowledge goes to its new player" {
  with_server(() => {
    Party { game, bo, ada, secret, dawn, .. } = Party("gail")
    game.reveal_to(dawn, secret, [ada])
    expect game.assign(ada, bo) == 204
    expect game.handouts(ada).status() == 403
    expect bo.client.get(game.handouts_path(ada)).contains(secret)
  })
}

test "a reveal that's refused tells nobody" {
  with_server(() => {
    Party { game, ada, secret, dawn, .. } = Party("gail")
    nobody = Character { ..ada, id: unused_id }
    expect game.reveal_as(ada.client, dawn, secret, [ada, ada]).status() == 403
    expect game.try_reveal(unused_id, secret, [ada, ada]).status() == 404
    expect game.try_reveal(dawn, Game("hal").add_fact("Elsewhere"), [ada, ada]).status() == 404
    expect game.try_reveal(dawn, secret, [ada, nobody]).status() == 400
    expect game.handouts(ada).int_at("items.size") == 0
  })
}

test "a fact can be shared from the story time that it was learned, and no sooner" {
  with_server(() => {
    Party { game, ada, bram, secret, dawn, noon, .. } = Party("gail")
    game.reveal_to(noon, secret, [ada])
    too_soon = game.share(dawn, secret, ada, [bram])
    expect too_soon.status() == 404
      and too_soon.body == game.share(dawn, unused_id, ada, [bram]).body

    game.play(noon)
    expect game.share(noon, secret, ada, [bram]).status() == 204
    expect game.handouts(bram).text_at("items.0.told_by") == ada.id
  })
}

test "a player shares only as their own character, in the current scene, with someone else" {
  with_server(() => {
    Party { game, ada, bram, secret, dawn, noon, dusk, .. } = Party("gail")
    game.reveal_to(dawn, secret, [ada])
    game.play(noon)
    expect game.share_as(bram.client, noon, secret, ada, [bram]).status() == 403
    for scene in [dawn, dusk, unused_id] {
      expect game.share(scene, secret, ada, [bram]).status() == 409
    }

    expect game.share(noon, secret, ada, [ada]).status() == 400
    expect game.known_since(bram, secret) is none
  })
}

test "the game master can enter a share in any scene where its teller knows the fact" {
  with_server(() => {
    Party { game, ada, bram, secret, dawn, noon, dusk, .. } = Party("gail")
    game.reveal_to(noon, secret, [ada])
    expect game.share_as(game.master, dawn, secret, ada, [bram]).status() == 404
    expect game.share_as(game.master, dusk, secret, ada, [bram]).status() == 204
    game.play(dusk)
    expect game.known_since(bram, secret) == 18
  })
}

test "each person has their own quota for each fact, which a rewind doesn't give back" {
  with_server(() => {
    Party { game, ada, bram, secret, dawn, .. } = Party("gail")
    crowd = game.add_extras(48)
    for _ in 0..40 { game.reveal_to(dawn, secret, crowd + [ada, bram]) }
    expect game.try_reveal(dawn, secret, [ada]).status() == 409

    // The game master's 2,000 take nothing from Ada's player, and hers take nothing from Bram's.
    for _ in 0..10 {
      expect game.share(dawn, secret, ada, crowd[..25]).status() == 204
    }

    expect game.share(dawn, secret, ada, [bram]).status() == 409
    expect game.share(dawn, secret, bram, [ada]).status() == 204

    rumor = game.add_fact("A rumor")
    game.reveal_to(dawn, rumor, [ada])
    expect game.share(dawn, rumor, ada, [bram]).status() == 204

    expect game.rewind(dawn).status() == 200
    expect game.try_reveal(dawn, secret, [ada]).status() == 409
    expect game.share(dawn, secret, ada, [bram]).body
      == game.share(dawn, unused_id, ada, [bram]).body
  })
}
