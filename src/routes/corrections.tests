import json
import tasks
import server/scenarios { anonymous, kill, start }
import /src/helpers { column, Game, new_player, preview_lines, start_campaign, unused_id }
import /src/main { with_server }
import /src/party { Party }

with scenarios

// S30 is current. Bram also learns about the duke there, as its telling 2, and Ada learns about the
// well in S40.
fn party_at_s30() -> Party {
  party = Party.after_one_share()
  Party { game, ada, bram, s30, s40, duke, well, .. } = party
  game.play(s30)
  game.reveal_to(s30, duke, [bram])
  game.reveal_to(s40, well, [ada])
  party
}

// It keeps its title.
fn move_scene(game: Game, scene: Str, time: Int) {
  listed = game.scenes()
  place = column(listed, "id").find(scene) else panic("there's no such scene")
  expect game.correct(scene, listed.text_at("items.{place}.title"), time).status() == 200
}

// The previews are here because they show the times that the tellings count from.
fn Party.everything(self) -> List<Text> {
  previews = [@s10, @s30, @s40].map(scene => @game.preview_rewind(scene).body)
  previews + [@game.scenes().body, @game.history(@duke).body, @game.history(@well).body]
}

test "a corrected title shows in handouts and the history, and can be sent again" {
  with_server(() => {
    Party { game, ada, s10, duke, .. } = party_at_s30()
    crypt = json.object().put("id", s10).put("title", "The crypt").put("time", 10).finish()
    for _ in 0..2 {
      reply = game.correct(s10, "The crypt", 10)
      expect reply.status() == 200 and reply.body == crypt
      expect game.handouts(ada).json_at("items.0.learned_in") == crypt
      expect game.history(duke).json_at("items.0.scene") == crypt
    }
  })
}

test "what was told in a scene counts from its new time, and that outlasts a crash" {
  with_server(() => {
    Party { game, ada, cleo, s30, s40, well, .. } = party_at_s30()
    expect column(game.handouts(ada), "title") == ["Duke"]
    move_scene(game, s40, 5)
    for _ in 0..2 {
      expect column(game.scenes(), "title") == ["S40", "S10", "S20", "S30"]
      expect column(game.handouts(ada), "title") == ["Well", "Duke"]
      expect game.share(s30, well, ada, [cleo]).status() == 204
      kill()
      start([])
    }
  })
}

test "the current scene stays current when it moves" {
  with_server(() => {
    Party { game, ada, bram, s30, duke, .. } = party_at_s30()
    move_scene(game, s30, 15)
    moved = json.object().put("id", s30).put("title", "S30").put("time", 15).finish()
    expect ada.client.get(game.path).json_at("current_scene") == moved
    handouts = game.handouts(bram)
    expect handouts.json_at("items.0.learned_in") == moved
    expect handouts.json_at("items.0.told_by") == "null"
    preview = game.preview_retraction(duke, [0])
    expect preview.int_at("canceled") == 2 and preview_lines(preview) == ["Duke, Ada: 10 to null"]
  })
}

test "moving a scene and moving it back leaves everything as it was" {
  with_server(() => {
    party = party_at_s30()
    Party { game, ada, bram, s20, duke, .. } = party
    before = party.everything()
    move_scene(game, s20, 35)
    expect game.fates(duke) == List.filled(3, "stands")
    history = game.history(duke)
    for i, title in ["S10", "S20", "S30"] {
      expect history.int_at("items.{i}.number") == i
      expect history.text_at("items.{i}.scene.title") == title
    }

    expect game.handouts(bram).text_at("items.0.learned_in.title") == "S30"

    move_scene(game, s20, 20)
    expect game.handouts(bram).text_at("items.0.learned_in.title") == "S20"
    expect game.handouts(bram).text_at("items.0.told_by") == ada.id
    expect party.everything() == before
  })
}

test "a stamp outlasts a new title, and a move that makes no difference to it" {
  with_server(() => {
    Party { game, s20, s40, duke, .. } = party_at_s30()
    preview = game.preview_retraction(duke, [0])
    expect preview_lines(preview) == ["Duke, Ada: 10 to null", "Duke, Bram: 20 to 30"]
    expect game.correct(s20, "The ball", 20).status() == 200
    move_scene(game, s40, 5)
    expect game.retract(duke, [0], preview.text_at("stamp")).int_at("canceled") == 2
  })
}

test "a stamp is stale once a move changes a time that its preview showed" {
  with_server(() => {
    Party { game, s20, duke, .. } = party_at_s30()
    stamp = game.preview_retraction(duke, [0]).text_at("stamp")
    move_scene(game, s20, 25)
    refused = game.retract(duke, [0], stamp)
    expect refused.status() == 409 and refused.text_at("error") == "stale_preview"
    expect preview_lines(game.preview_retraction(duke, [0]))
      == ["Duke, Ada: 10 to null", "Duke, Bram: 25 to 30"]
  })
}

test "a rewound telling stays rewound, and shows its scene's new time" {
  with_server(() => {
    Party { game, ada, s40, well, .. } = party_at_s30()
    expect game.rewind(s40).status() == 200
    move_scene(game, s40, 5)
    expect game.fates(well) == ["rewound"]
    expect game.history(well).int_at("items.0.scene.time") == 5
    expect column(game.handouts(ada), "title") == ["Duke"]
  })
}

test "a malformed correction, or one of another campaign's scene, changes nothing" {
  with_server(() => {
    party = party_at_s30()
    Party { game, s40, .. } = party
    before = party.everything()
    for title in ["", " ", "x".repeat(201)] { expect game.correct(s40, title, 5).status() == 400 }
    for time in [1_000_000_000_000_000, -1_000_000_000_000_000] {
      expect game.correct(s40, "Far", time).status() == 400
    }

    for body in ["", `{"title":"Then"}`, `{"time":5}`, `{"title":"Then","time":0.5}`] {
      expect game.master.put("{game.path}/scenes/{s40}", body).status() == 400
    }

    sequel = start_campaign(game.master, "The sequel")
    for scene in [sequel.add_scene("Elsewhere", 10), unused_id] {
      expect game.correct(scene, "Then", 5).status() == 404
      expect game.correct(scene, "", 5).status() == 400
    }

    expect party.everything() == before
    expect column(sequel.scenes(), "title") == ["Elsewhere"]
  })
}

test "anyone but the game master is refused a correction as they are a rewind" {
  with_server(() => {
    party = party_at_s30()
    Party { game, ada, s40, .. } = party
    before = party.everything()
    others = [(ada.client, 403), (new_player("eve").client, 404), (anonymous(), 401)]
    for (client, status) in others {
      usual = client.post("{game.path}/scenes/{s40}/rewind", "")
      for scene in [s40, unused_id] {
        for body in [`{"title":"Then","time":5}`, `{"title":""}`, ""] {
          reply = client.put("{game.path}/scenes/{scene}", body)
          expect reply.status() == status and reply.body == usual.body
        }
      }
    }

    expect party.everything() == before
  })
}

test "a move that would put a share before its source is refused, until the share is taken back" {
  with_server(() => {
    party = party_at_s30()
    Party { game, cleo, s10, s20, duke, well, .. } = party
    (scene, time) = each((s10, 21), (s20, 9))
    game.reveal_to(scene, well, [cleo])  // This could move, but mustn't by itself.
    before = party.everything()

    refused = game.correct(scene, "Another title", time)
    expect refused.status() == 409 and refused.text_at("error") == "share_without_source"
    expect refused.text_at("fact") == duke and refused.int_at("number") == 1
    expect party.everything() == before

    expect game.retract(duke, [1]).status() == 200
    move_scene(game, scene, time)
    expect game.known_since(cleo, well) == time
  })
}

// Ada learns about the well at 15 and may tell it at 30. Any two of these fit, but not all three.
test "corrections and a share that race never leave the share before its source" {
  with_server(() => {
    Party { game, ada, cleo, s30, s40, well, .. } = party_at_s30()
    move_scene(game, s40, 15)
    statuses = simulate(only: [], () => tasks.map_index(3, i => match i {
      0 => game.correct(s40, "S40", 25).status()
      1 => game.correct(s30, "S30", 20).status()
      else => game.share(s30, well, ada, [cleo]).status()
    }))

    known = [ada, cleo].map(who => game.known_since(who, well))
    expect (statuses == [200, 200, 404] and known == [none, none])
      or (statuses == [200, 409, 204] and known == [25, 30])
      or (statuses == [409, 200, 204] and known == [15, 20])
  })
}

test "whatever fails, a scene and its tellings move together, and do if it was acknowledged" {
  with_server(() => {
    party = party_at_s30()
    Party { game, ada, cleo, s40, duke, well, .. } = party
    game.reveal_to(s40, duke, [cleo])
    game.enter_share(s40, well, ada, [cleo])
    before = party.everything()

    reply = simulate(() => game.correct(s40, "A flashback", 5))
    if column(game.scenes(), "title")[0] == "A flashback" {
      preview = game.preview_rewind(s40)
      expect [0, 1, 2].map(i => preview.int_at("items.{i}.knew_from")) == [5, 5, 5]
      expect column(game.handouts(cleo), "title").sorted() == ["Duke", "Well"]
    } else {
      expect party.everything() == before and reply.end is not :status(200)
    }
  })
}
