import server/scenarios
import /src/helpers { column, Game, new_player, preview_lines, unused_id }
import /src/main { with_server }
import /src/party { Party }

with scenarios

test "a retraction's preview lists whose times would change, and changes nothing" {
  with_server(() => {
    Party { game, ada, s10, duke, .. } = Party.after_gossip()
    preview = game.preview_retraction(duke, [0])
    expect preview.int_at("canceled") == 3 and preview.json_at("next") == "null"
    expect preview_lines(preview)
      == ["Duke, Ada: 10 to null", "Duke, Bram: 20 to 30", "Duke, Dov: 20 to 40"]
    expect preview.text_at("items.0.fact") == duke
      and preview.text_at("items.0.character") == ada.id
    expect game.fates(duke) == List.filled(6, "stands")

    game.play(s10)
    expect game.preview_retraction(duke, [0, 0]).body == preview.body
  })
}

test "someone who keeps their time from another source isn't listed" {
  with_server(() => {
    Party { game, bram, s20, duke, .. } = Party.after_gossip()
    later = game.preview_retraction(duke, [4])
    expect later.int_at("canceled") == 1 and preview_lines(later).is_empty()

    game.reveal_to(s20, duke, [bram])
    tied = game.preview_retraction(duke, [2])
    expect tied.int_at("canceled") == 1 and preview_lines(tied).is_empty()
  })
}

test "a rewind's preview comes in pages, which each have the whole count and stamp" {
  with_server(() => {
    Party { game, s10, s20, duke, .. } = Party.after_gossip()
    harmless = game.preview_rewind(s20)
    expect harmless.int_at("canceled") == 0 and preview_lines(harmless).is_empty()

    whole = game.preview_rewind(s10)
    expect preview_lines(whole) == [
      "Duke, Ada: 10 to null",
      "Duke, Bram: 20 to null",
      "Duke, Cleo: 10 to null",
      "Duke, Dov: 20 to null",
      "Well, Ada: 10 to null",
    ]

    first = game.preview_rewind(s10, "limit=2")
    second = game.preview_rewind(s10, "limit=2&from={first.text_at("next")}")
    third = game.preview_rewind(s10, "limit=2&from={second.text_at("next")}")
    expect preview_lines(first) + preview_lines(second) + preview_lines(third)
      == preview_lines(whole)
    expect third.json_at("next") == "null"
      and game.preview_rewind(s10, "limit=5").body == whole.body
    for page in [first, second, third] {
      expect page.int_at("canceled") == 7 and page.text_at("stamp") == whole.text_at("stamp")
    }

    expect game.fates(duke) == List.filled(6, "stands")
    for cursor in ["x", duke, "{duke}.{unused_id}"] {
      expect game.preview_rewind(s10, "from={cursor}").status() == 400
    }
  })
}

test "a preview has the order of the lists of facts and characters, even among equal names" {
  with_server(() => {
    game = Game("gail")
    scene = game.add_scene("Dawn", 6)
    names = ["Zed", "eve", "Éa", "Eve", "eve"]
    cast = names.map(name => game.add_character(name))
    for title in names { game.reveal_to(scene, game.add_fact(title), cast) }

    var cursor = ""
    for fact in column(game.master.get("{game.path}/facts"), "id") {
      for character in column(game.master.get("{game.path}/characters"), "id") {
        page = game.preview_rewind(scene, "limit=1&from={cursor}")
        expect page.text_at("items.0.fact") == fact
          and page.text_at("items.0.character") == character
        cursor = page.json_at("next").trim_chars(`"`)
      }
    }

    expect cursor == "null"
  })
}

test "play between two pages changes the stamp, but skips and repeats no line" {
  with_server(() => {
    Party { game, ada, cleo, s10, duke, .. } = Party.after_gossip()
    first = game.preview_rewind(s10, "limit=2")

    // Ada's line goes, and so do Bram's and Cleo's, at which the cursor points.
    earlier = game.add_scene("S5", 5)
    game.reveal_to(earlier, duke, [ada, cleo])
    rest = game.preview_rewind(s10, "from={first.text_at("next")}")
    expect preview_lines(rest) == ["Well, Ada: 10 to null"]
      and rest.text_at("stamp") != first.text_at("stamp")
  })
}

test "a preview refuses what its action would" {
  with_server(() => {
    Party { game, duke, .. } = Party.after_gossip()
    expect game.retract(duke, [4]).status() == 200
    refused: List<List<Int>> = [[0, 4], [0, 6], [4, 6], [-1], [], List.filled(501, 0)]
    for fact in [duke, unused_id] {
      for numbers in refused {
        (preview, real) = (game.preview_retraction(fact, numbers), game.retract(fact, numbers))
        expect real.status() >= 400 and preview.status() == real.status()
        expect preview.text_at("error") == real.text_at("error")
      }
    }

    for query in ["", "numbers=0,", "numbers=0,,1", "numbers=x", "numbers=0.5", "numbers=6,x"] {
      reply = game.master.get("{game.path}/facts/{duke}/retraction-preview?{query}")
      expect reply.status() == 400 and reply.text_at("error") == "bad_request"
    }

    expect game.preview_retraction(duke, List.filled(500, 0)).status() == 200
    expect game.preview_rewind(unused_id).status() == 404
    expect game.fates(duke)[0] == "stands"
  })
}

test "anyone but the game master is refused a preview as they are a history" {
  with_server(() => {
    Party { game, ada, s10, duke, .. } = Party.after_gossip()
    for (client, status) in [(ada.client, 403), (new_player("eve").client, 404)] {
      usual = client.get("{game.path}/facts/{duke}/history")
      paths = [s10, unused_id].map(scene => "scenes/{scene}/rewind-preview")
        + [duke, unused_id].flat_map(fact => {
          ["?numbers=0", "?numbers=0&limit=1&from={duke}.{ada.id}", "?numbers=6", ""].map(
            query => "facts/{fact}/retraction-preview{query}"
          )
        })

      for path in paths {
        reply = client.get("{game.path}/{path}")
        expect reply.status() == status and reply.body == usual.body
      }
    }
  })
}
