import json
import tasks
import server/scenarios { Reply, anonymous, kill, start }
import /src/helpers {
  column, Game, Character, new_player, preview_lines, start_campaign, unused_id,
}
import /src/main { with_server }

with scenarios

// Ann plays Ada, and S30 is current. Ada learns about the well in S40, and the duke has three
// tellings.
data Tale {
  game: Game,
  ada: Character,
  bram: Character,
  cleo: Character,
  scenes: Map<Text, Text>,
  duke: Text,
  well: Text,
}

fn Tale.new() -> Tale {
  game = Game("gail")
  (ann, bo) = (game.add_player("ann"), game.add_player("bo"))
  tale = Tale {
    game,
    ada: game.add_character("Ada", ann),
    bram: game.add_character("Bram", bo),
    cleo: game.add_character("Cleo", game.add_player("cy")),
    scenes: Map.of([10, 20, 30, 40], time => ("S{time}", game.add_scene("S{time}", time))),
    duke: game.add_fact("Duke"),
    well: game.add_fact("Well"),
  }

  game.play(tale.scene("S30"))
  game.reveal_to(tale.scene("S40"), tale.well, [tale.ada])

  game.reveal_to(tale.scene("S10"), tale.duke, [tale.ada])               // 0
  game.enter_share(tale.scene("S20"), tale.duke, tale.ada, [tale.bram])  // 1
  game.reveal_to(tale.scene("S30"), tale.duke, [tale.bram])              // 2
  tale
}

fn Tale.scene(self, title: Str) -> Text { @scenes.get(title) else panic("there's no such scene") }

fn Tale.move_scene(self, title: Str, time: Int) {
  expect @game.correct(@scene(title), title, time).status() == 200
}

fn Tale.scene_list(self) -> Reply { @game.master.get("{@game.path}/scenes") }

fn Tale.history(self, fact: Str) -> Reply { @game.master.get("{@game.path}/facts/{fact}/history") }

// The previews are here because they show the times that the tellings count from.
fn Tale.everything(self) -> List<Text> {
  previews = ["S10", "S30", "S40"].map(title => @game.preview_rewind(@scene(title)).body)
  previews + [@scene_list().body, @history(@duke).body, @history(@well).body]
}

test "a corrected title shows in handouts and the history, and can be sent again" {
  with_server(() => {
    tale = Tale()
    id = tale.scene("S10")
    crypt = json.object().put("id", id).put("title", "The crypt").put("time", 10).finish()
    for _ in 0..2 {
      reply = tale.game.correct(id, "The crypt", 10)
      expect reply.status() == 200 and reply.body == crypt
      expect tale.game.handouts(tale.ada).json_at("items.0.learned_in") == crypt
      expect tale.history(tale.duke).json_at("items.0.scene") == crypt
    }
  })
}

test "what was told in a scene counts from its new time, and that outlasts a crash" {
  with_server(() => {
    tale = Tale()
    Tale { game, ada, cleo, well, .. } = tale
    expect column(game.handouts(ada), "title") == ["Duke"]
    tale.move_scene("S40", 5)
    for _ in 0..2 {
      expect column(tale.scene_list(), "title") == ["S40", "S10", "S20", "S30"]
      expect column(game.handouts(ada), "title") == ["Well", "Duke"]
      expect game.share(tale.scene("S30"), well, ada, [cleo]).status() == 204
      kill()
      start([])
    }
  })
}

test "the current scene stays current when it moves" {
  with_server(() => {
    tale = Tale()
    Tale { game, ada, bram, duke, .. } = tale
    tale.move_scene("S30", 15)
    moved = json.object().put("id", tale.scene("S30")).put("title", "S30").put("time", 15).finish()
    expect ada.client.get(game.path).json_at("current_scene") == moved
    handouts = game.handouts(bram)
    expect handouts.json_at("items.0.learned_in") == moved
    expect handouts.json_at("items.0.told_by") == "null"
    preview = game.preview_retraction(duke, [0])
    expect preview.int_at("canceled") == 2 and preview_lines(preview) == ["Duke, Ada: 10 to null"]
  })
}

test "moving a scene and moving it back leaves everything as it was" {
  with_server(() => {
    tale = Tale()
    Tale { game, ada, bram, duke, .. } = tale
    before = tale.everything()
    tale.move_scene("S20", 35)
    expect game.fates(duke) == List.filled(3, "stands")
    history = tale.history(duke)
    for i, title in ["S10", "S20", "S30"] {
      expect history.int_at("items.{i}.number") == i
      expect history.text_at("items.{i}.scene.title") == title
    }

    expect game.handouts(bram).text_at("items.0.learned_in.title") == "S30"

    tale.move_scene("S20", 20)
    expect game.handouts(bram).text_at("items.0.learned_in.title") == "S20"
    expect game.handouts(bram).text_at("items.0.told_by") == ada.id
    expect tale.everything() == before
  })
}

test "a stamp outlasts a new title, and a move that makes no difference to it" {
  with_server(() => {
    tale = Tale()
    Tale { game, duke, .. } = tale
    preview = game.preview_retraction(duke, [0])
    expect preview_lines(preview) == ["Duke, Ada: 10 to null", "Duke, Bram: 20 to 30"]
    expect game.correct(tale.scene("S20"), "The ball", 20).status() == 200
    tale.move_scene("S40", 5)
    expect game.retract(duke, [0], preview.text_at("stamp")).int_at("canceled") == 2
  })
}

test "a stamp is stale once a move changes a time that its preview showed" {
  with_server(() => {
    tale = Tale()
    Tale { game, duke, .. } = tale
    stamp = game.preview_retraction(duke, [0]).text_at("stamp")
    tale.move_scene("S20", 25)
    refused = game.retract(duke, [0], stamp)
    expect refused.status() == 409 and refused.text_at("error") == "stale_preview"
    expect preview_lines(game.preview_retraction(duke, [0]))
      == ["Duke, Ada: 10 to null", "Duke, Bram: 25 to 30"]
  })
}

test "a rewound telling stays rewound, and shows its scene's new time" {
  with_server(() => {
    tale = Tale()
    Tale { game, ada, well, .. } = tale
    expect game.rewind(tale.scene("S40")).status() == 200
    tale.move_scene("S40", 5)
    expect game.fates(well) == ["rewound"]
    expect tale.history(well).int_at("items.0.scene.time") == 5
    expect column(game.handouts(ada), "title") == ["Duke"]
  })
}

test "a malformed correction, or one of another campaign's scene, changes nothing" {
  with_server(() => {
    tale = Tale()
    (game, s40, before) = (tale.game, tale.scene("S40"), tale.everything())
    for title in ["", " ", "x".repeat(201)] { expect game.correct(s40, title, 5).status() == 400 }
    for time in [1_000_000_000_000_000, -1_000_000_000_000_000] {
      expect game.correct(s40, "Far", time).status() == 400
    }

    for body in ["", `{"title":"Then"}`, `{"time":5}`, `{"title":"Then","time":0.5}`] {
      expect game.master.put("{game.path}/scenes/{s40}", body).status() == 400
    }

    sequel = start_campaign(game.master, "The sequel")
    for scene in [sequel.add_scene("Elsewhere", 10), unused_id] {
      expect game.correct(scene, "Then", 5).status() == 404
      expect game.correct(scene, "", 5).status() == 400
    }

    expect tale.everything() == before
    expect column(game.master.get("{sequel.path}/scenes"), "title") == ["Elsewhere"]
  })
}

test "anyone but the game master is refused a correction as they are a rewind" {
  with_server(() => {
    tale = Tale()
    (path, s40, before) = (tale.game.path, tale.scene("S40"), tale.everything())
    others = [(tale.ada.client, 403), (new_player("eve").client, 404), (anonymous(), 401)]
    for (client, status) in others {
      usual = client.post("{path}/scenes/{s40}/rewind", "")
      for scene in [s40, unused_id] {
        for body in [`{"title":"Then","time":5}`, `{"title":""}`, ""] {
          reply = client.put("{path}/scenes/{scene}", body)
          expect reply.status() == status and reply.body == usual.body
        }
      }
    }

    expect tale.everything() == before
  })
}

test "a move that would put a share before its source is refused, until the share is taken back" {
  with_server(() => {
    tale = Tale()
    Tale { game, cleo, duke, well, .. } = tale
    (title, time) = each(("S10", 21), ("S20", 9))
    game.reveal_to(tale.scene(title), well, [cleo])  // This could move, but mustn't by itself.
    before = tale.everything()

    refused = game.correct(tale.scene(title), "Another title", time)
    expect refused.status() == 409 and refused.text_at("error") == "share_without_source"
    expect refused.text_at("fact") == duke and refused.int_at("number") == 1
    expect tale.everything() == before

    expect game.retract(duke, [1]).status() == 200
    tale.move_scene(title, time)
    expect game.known_since(cleo, well) == time
  })
}

// Ada learns about the well at 15 and may tell it at 30. Any two of these fit, but not all three.
test "corrections and a share that race never leave the share before its source" {
  with_server(() => {
    tale = Tale()
    Tale { game, ada, cleo, well, .. } = tale
    tale.move_scene("S40", 15)
    statuses = simulate(only: [], () => tasks.map_index(3, i => match i {
      0 => game.correct(tale.scene("S40"), "S40", 25).status()
      1 => game.correct(tale.scene("S30"), "S30", 20).status()
      else => game.share(tale.scene("S30"), well, ada, [cleo]).status()
    }))

    known = [ada, cleo].map(hero => game.known_since(hero, well))
    expect (statuses == [200, 200, 404] and known == [none, none])
      or (statuses == [200, 409, 204] and known == [25, 30])
      or (statuses == [409, 200, 204] and known == [15, 20])
  })
}

test "whatever fails, a scene and its tellings move together, and do if it was acknowledged" {
  with_server(() => {
    tale = Tale()
    Tale { game, ada, cleo, duke, well, .. } = tale
    s40 = tale.scene("S40")
    game.reveal_to(s40, duke, [cleo])
    game.enter_share(s40, well, ada, [cleo])
    before = tale.everything()

    reply = simulate(() => game.correct(s40, "A flashback", 5))
    if column(tale.scene_list(), "title")[0] == "A flashback" {
      preview = game.preview_rewind(s40)
      expect [0, 1, 2].map(i => preview.int_at("items.{i}.knew_from")) == [5, 5, 5]
      expect column(game.handouts(cleo), "title").sorted() == ["Duke", "Well"]
    } else {
      expect tale.everything() == before and reply.end is not :status(200)
    }
  })
}
