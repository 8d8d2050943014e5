import server/scenarios
import /src/helpers { Character, Game, unused_id }
import /src/main { with_server }
import /src/party { Party }

with scenarios

test "a reveal reaches the chosen characters, and nobody else" {
  with_server(() => {
    Party { game, ada, bram, s10, duke, .. } = Party()
    game.reveal_to(s10, duke, [ada])

    handouts = game.handouts(ada)
    expect handouts.text_at("items.0.text") == "All about: Duke"
    expect handouts.text_at("items.0.learned_in.id") == s10
    expect handouts.json_at("items.0.told_by") == "null"
    expect game.known_since(bram, duke) is none
    expect bram.client.get(game.handouts_path(ada)).status() == 403
  })
}

test "a listener who's named twice is told once, at the scene's own time" {
  with_server(() => {
    Party { game, ada, bram, cleo, s20, s30, duke, .. } = Party()
    game.reveal_to(s20, duke, [ada, bram, ada])
    game.play(s30)
    expect [ada, bram, cleo].map(who => game.known_since(who, duke)) == [20, 20, none]

    expect game.share(s30, duke, bram, [cleo, ada, cleo]).status() == 204
    expect [ada, bram, cleo].map(who => game.known_since(who, duke)) == [20, 20, 30]
    expect game.history(duke).int_at("items.size") == 4
  })
}

test "a flashback hides what's learned later, and what's learned in it lasts" {
  with_server(() => {
    Party { game, ada, s10, s20, s30, duke, .. } = Party()
    game.reveal_to(s20, duke, [ada])
    game.play(s30)
    expect game.known_since(ada, duke) == 20

    childhood = game.add_scene("Childhood", -5_000)
    game.play(childhood)
    expect game.known_since(ada, duke) is none
    game.reveal_to(childhood, duke, [ada])
    game.play(s10)
    expect game.known_since(ada, duke) == -5_000
  })
}

test "only the game master can look at another scene" {
  with_server(() => {
    Party { game, ada, s30, duke, .. } = Party()
    game.reveal_to(s30, duke, [ada])
    path = game.handouts_path(ada)
    expect game.master.get(path).int_at("items.size") == 0
    expect game.master.get("{path}?scene={s30}").int_at("items.size") == 1

    peek = ada.client.get("{path}?scene={s30}")
    expect peek.status() == 409
    expect peek.body == ada.client.get("{path}?scene={unused_id}").body
  })
}

test "there are no handouts before a scene is current" {
  with_server(() => {
    game = Game("gail")
    expect game.handouts(game.add_character("Ada")).text_at("error") == "no_current_scene"
  })
}

test "handouts come in story order, and the last page doesn't hint at later ones" {
  with_server(() => {
    Party { game, ada, s10, s20, s30, .. } = Party()
    for (scene, title) in [(s30, "Third"), (s20, "Second"), (s10, "First")] {
      game.reveal_to(scene, game.add_fact(title), [ada])
    }

    game.play(s20)
    first = ada.client.get("{game.handouts_path(ada)}?limit=1")
    last = ada.client.get("{game.handouts_path(ada)}?limit=1&from={first.text_at("next")}")
    expect first.text_at("items.0.title") == "First"
    expect last.text_at("items.0.title") == "Second" and last.json_at("next") == "null"
  })
}

test "a character's knowledge goes to its new player" {
  with_server(() => {
    Party { game, bo, ada, s10, duke, .. } = Party()
    game.reveal_to(s10, duke, [ada])
    expect game.assign(ada, bo) == 204
    expect game.handouts(ada).status() == 403
    expect bo.client.get(game.handouts_path(ada)).contains(duke)
  })
}

test "a reveal that's refused tells nobody" {
  with_server(() => {
    Party { game, ada, s10, duke, .. } = Party()
    nobody = Character { ..ada, id: unused_id }
    expect game.reveal_as(ada.client, s10, duke, [ada, ada]).status() == 403
    expect game.try_reveal(unused_id, duke, [ada, ada]).status() == 404
    expect game.try_reveal(s10, Game("hal").add_fact("Elsewhere"), [ada, ada]).status() == 404
    expect game.try_reveal(s10, duke, [ada, nobody]).status() == 400
    expect game.handouts(ada).int_at("items.size") == 0
  })
}

test "a fact needs no text, but a reveal or a share needs a listener" {
  with_server(() => {
    Party { game, ada, s10, s20, duke, .. } = Party.after_one_share()
    written = game.master.post("{game.path}/facts", `{"title":"Well"}`)
    expect written.text_at("text") == ""

    well = written.text_at("id")
    expect game.try_reveal(s10, well, []).status() == 400
    expect game.fates(well).is_empty()
    expect game.share(s20, duke, ada, []).status() == 400
  })
}

test "a fact can be shared from the story time that it was learned, and no sooner" {
  with_server(() => {
    Party { game, ada, bram, s10, s20, duke, .. } = Party()
    game.reveal_to(s20, duke, [ada])
    too_soon = game.share(s10, duke, ada, [bram])
    expect too_soon.status() == 404
      and too_soon.body == game.share(s10, unused_id, ada, [bram]).body

    game.play(s20)
    expect game.share(s20, duke, ada, [bram]).status() == 204
    expect game.handouts(bram).text_at("items.0.told_by") == ada.id
  })
}

test "a player shares only as their own character, in the current scene, with someone else" {
  with_server(() => {
    Party { game, ada, bram, s10, s20, s30, duke, .. } = Party()
    game.reveal_to(s10, duke, [ada])
    game.play(s20)
    expect game.share_as(bram.client, s20, duke, ada, [bram]).status() == 403
    for scene in [s10, s30, unused_id] {
      expect game.share(scene, duke, ada, [bram]).status() == 409
    }

    expect game.share(s20, duke, ada, [ada]).status() == 400
    expect game.known_since(bram, duke) is none
  })
}

test "the game master can enter a share in any scene where its teller knows the fact" {
  with_server(() => {
    Party { game, ada, bram, s10, s20, s30, duke, .. } = Party()
    game.reveal_to(s20, duke, [ada])
    expect game.share_as(game.master, s10, duke, ada, [bram]).status() == 404
    expect game.share_as(game.master, s30, duke, ada, [bram]).status() == 204
    game.play(s30)
    expect game.known_since(bram, duke) == 30
  })
}

test "each person has their own quota for each fact, which a rewind doesn't give back" {
  with_server(() => {
    Party { game, ada, bram, s10, duke, .. } = Party()
    crowd = game.add_extras(48)
    for _ in 0..40 { game.reveal_to(s10, duke, crowd + [ada, bram]) }
    expect game.try_reveal(s10, duke, [ada]).status() == 409

    // The game master's 2,000 take nothing from Ada's player, and hers take nothing from Bram's.
    for _ in 0..10 {
      expect game.share(s10, duke, ada, crowd[..25]).status() == 204
    }

    expect game.share(s10, duke, ada, [bram]).status() == 409
    expect game.share(s10, duke, bram, [ada]).status() == 204

    rumor = game.add_fact("A rumor")
    game.reveal_to(s10, rumor, [ada])
    expect game.share(s10, rumor, ada, [bram]).status() == 204

    expect game.rewind(s10).status() == 200
    expect game.try_reveal(s10, duke, [ada]).status() == 409
    expect game.share(s10, duke, ada, [bram]).body == game.share(s10, unused_id, ada, [bram]).body
  })
}
