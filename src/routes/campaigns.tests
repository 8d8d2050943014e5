import server/scenarios { anonymous, kill, start }
import /src/helpers { all_pages, column, Game, new_player, sign_up }
import /src/main { with_server }

with scenarios

test "a campaign is listed for its people, and is missing for anyone else" {
  with_server(() => {
    game = Game("gail")
    (ann, eve) = (game.add_player("ann").client, sign_up("eve"))
    expect game.master.get("/campaigns").text_at("items.0.role") == "game_master"
    expect ann.get("/campaigns").text_at("items.0.role") == "player"
    expect ann.get(game.path).int_at("people.size") == 2
    expect eve.get("/campaigns").int_at("items.size") == 0
    expect eve.get(game.path).status() == 404
    expect anonymous().get(game.path).status() == 401
  })
}

test "joining takes the game master's latest invitation" {
  with_server(() => {
    game = Game("gail")
    eve = new_player("eve")
    expect game.join(eve, `{"code":""}`) == 404

    (earlier, latest) = (game.invitation(), game.invitation())
    expect game.join(eve, earlier) == 404
    expect game.join(eve, latest) == 204
    expect eve.client.post("{game.path}/invitation", "").status() == 403
  })
}

test "an invitation changes nothing for someone who's already in" {
  with_server(() => {
    game = Game("gail")
    ann = game.add_player("ann")
    (ada, scene) = (game.add_character("Ada", ann), game.add_scene("S10", 10))
    game.play(scene)
    game.reveal_to(scene, game.add_fact("Duke"), [ada])

    invitation = game.invitation()
    for client in [game.master, ann.client] {
      expect client.post("{game.path}/players", invitation).status() == 204
    }

    campaign = game.master.get(game.path)
    expect column(campaign, "name", list: "people") == ["ann", "gail"]
    expect column(campaign, "role", list: "people") == ["player", "game_master"]
    expect column(game.handouts(ada), "title") == ["Duke"]
  })
}

test "a player can leave or be dismissed, and once dismissed needs a new invitation" {
  with_server(() => {
    game = Game("gail")
    (ann, bo) = (game.add_player("ann"), game.add_player("bo"))
    old_invitation = game.invitation()
    expect ann.client.delete("{game.path}/players/{bo.id}").status() == 403
    expect game.leave(ann) == 204
    expect game.dismiss(bo) == 204
    expect bo.client.get(game.path).status() == 404
    expect ann.client.get("/campaigns").int_at("items.size") == 0

    gail_id = game.master.get(game.path).text_at("people.0.id")
    expect game.master.delete("{game.path}/players/{gail_id}").status() == 409
    expect game.join(bo, old_invitation) == 404
    expect game.join(bo, game.invitation()) == 204
    expect bo.client.get(game.path).status() == 200
  })
}

test "only the game master deletes a campaign" {
  with_server(() => {
    game = Game("gail")
    ann = game.add_player("ann").client
    expect ann.delete(game.path).status() == 403
    expect game.master.delete(game.path).status() == 204
    expect ann.get("/campaigns").int_at("items.size") == 0
  })
}

test "people, characters and facts are listed in one alphabet, whatever their case and accents" {
  with_server(() => {
    game = Game("gail")
    for name in ["Zed", "Éowyn", "de Vere", "Bram"] {
      _ = (game.add_player(name), game.add_character(name), game.add_fact(name))
    }

    for (path, list, field, expected) in [
      ("", "people", "name", "Bram, de Vere, Éowyn, gail, Zed"),
      ("/characters", "items", "name", "Bram, de Vere, Éowyn, Zed"),
      ("/facts", "items", "title", "Bram, de Vere, Éowyn, Zed"),
    ] {
      expect column(game.master.get("{game.path}{path}"), field, list).join(", ") == expected
    }
  })
}

test "an accented letter is listed after its plain one, in Greek and Cyrillic as in Latin" {
  with_server(() => {
    game = Game("gail")
    in_order = each(
      "Αγάθη Αθηνά Άρης Βέρα",
      "Ева Елена Ёж Жанна Иван Ирина Йорик",
      "Eve Émile Fay Zed Øystein",
    )

    for name in in_order.words().list().reversed() {
      _ = (game.add_character(name), game.add_fact(name))
    }

    for limit in [50, 1] {
      for (list, field) in [("characters", "name"), ("facts", "title")] {
        pages = all_pages(game.master, "{game.path}/{list}", limit)
        expect pages.flat_map(page => column(page, field)).join(" ") == in_order
      }

      kill()
      start([])
    }
  })
}
