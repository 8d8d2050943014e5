// Steps for the scripts that play on the built server.
import error
import exec
import io
import json { Json }
import settings
import tasks
import web

data Joined is Json { id: Text, token: Text }
data Made is Json { id: Text }
data Invitation is Json { code: Text }
pub data Told is Json { fact: Text, from: Text?, to: List<Text> }
data Undone { tellings: Int }
data Rewound is Json { canceled: List<Undone> }
data Retracted is Json { canceled: Int }
pub data Previewed is Json { items: List<json.RawJson>, canceled: Int, stamp: Text }
pub data Page is Json { items: List<json.RawJson>, next: Text? }

pub data Person { id: Text, api: web.Client }
pub data Game { master: Person, id: Text, cast: List<Text> }

// Starts the server, and waits until it says that it's ready.
pub fn start(variables: List<exec.EnvVar> = []) -> exec.Child {
  program = settings.program("PROGRAM") else panic("PROGRAM isn't set")
  options = exec.Start { output: :pipe, settings: variables, overrides: exec.any_environment() }
  :started(server) = exec.start(program, options) else panic("the server didn't start")
  if Exec.stream(server, :output)?.next() is none { panic("the server didn't start") }
  server
}

pub fn sign_up(name: Str) -> Person {
  url = settings.url("URL") else panic("URL isn't set")
  var api = web.Client { site: web.site(url) }
  login = json.object().put("name", name).put("password", "a long password").finish()
  joined = api.post_json<Joined>("/join", login)
  api.auth = web.bearer_from_secret(copy joined.token, url)
  Person { id: joined.id, api }
}

// Starts a campaign with those players, and a cast of that many characters.
pub fn Game.new(master: Person, party: [Person] = [], characters: Size = 0) -> Game {
  id = master.api.post_json<Made>("/campaigns", `{"name":"Ravenmoor"}`).id
  invitation = master.api.post_json<Invitation>("/campaigns/{id}/invitation", `{}`)
  for player in party {
    _ = player.api.post("/campaigns/{id}/players", :json(json.encode(invitation)))
  }

  var game = Game { master, id, cast: [] }
  for _ in 0..characters { game.cast.push(game.add("characters", `{"name":"Extra"}`)) }
  game
}

pub fn Game.add(self, kind: Str, body: Text) -> Text {
  @master.api.post_json<Made>("/campaigns/{@id}/{kind}", body).id
}

// This and the next may be refused, and return the status.
pub fn Game.try_add(self, kind: Str, body: Text) -> Int {
  @master.status_of("/campaigns/{@id}/{kind}", body)
}

pub fn Game.try_reveal(self, scene: Str, told: Told) -> Int {
  @master.status_of("/campaigns/{@id}/scenes/{scene}/reveals", json.encode(told))
}

fn Person.status_of(self, path: Url, body: Text) -> Int {
  sent = @api.send(path, web.Request { method: "POST", body: :json(body) })
  :response(reply) = sent else panic("a request got no reply")
  reply.status
}

pub fn Game.play_new_scene(self) -> Text {
  scene = @add("scenes", `{"title":"The ball","time":1}`)
  body = json.object().put("scene", scene).finish()
  _ = @master.api.request("/campaigns/{@id}/current-scene", web.Request {
    method: "PUT",
    body: :json(body),
  })

  scene
}

pub fn Game.assign(self, character: Str, player: Person) {
  body = json.object().put("player", player.id).finish()
  request = web.Request { method: "PUT", body: :json(body) }
  _ = @master.api.request("/campaigns/{@id}/characters/{character}/player", request)
}

pub fn Game.tell(self, by: Person, scene: Str, told: Told) {
  kind = if told.from is none { "reveals" } else { "shares" }
  _ = by.api.post("/campaigns/{@id}/scenes/{scene}/{kind}", :json(json.encode(told)))
}

pub fn Game.move_scene(self, scene: Str, time: Int) { @correct(scene, "The ball", time) }

pub fn Game.correct(self, scene: Str, title: Str, time: Int) {
  body = json.object().put("title", title).put("time", time).finish()
  request = web.Request { method: "PUT", body: :json(body) }
  _ = @master.api.request("/campaigns/{@id}/scenes/{scene}", request)
}

// Returns how many tellings were canceled.
pub fn Game.rewind(self, scene: Str, stamp: Text? = none) -> Int {
  body = json.object().put("stamp", stamp).finish()
  rewound = @master.api.post_json<Rewound>("/campaigns/{@id}/scenes/{scene}/rewind", body)
  rewound.canceled.sum(undone => undone.tellings)
}

pub fn Game.retract(self, fact: Str, numbers: [Int], stamp: Text? = none) -> Int {
  body = json.object().put("numbers", numbers).put("stamp", stamp).finish()
  @master.api.post_json<Retracted>("/campaigns/{@id}/facts/{fact}/retractions", body).canceled
}

pub fn Game.preview_rewind(self, scene: Str) -> Previewed {
  @master.api.get_json<Previewed>("/campaigns/{@id}/scenes/{scene}/rewind-preview?limit=200")
}

pub fn Game.preview_retraction<Reply: Json + Owned>(
  self,
  fact: Str,
  numbers: [Int],
  from: Str = "",
) -> Reply {
  list = numbers.map(number => "{number}").join(",")
  @master.api.get_json<Reply>(
    "/campaigns/{@id}/facts/{fact}/retraction-preview?numbers={list}&limit=200&from={from}"
  )
}

pub fn Game.count_setbacks(self, fact: Str, numbers: [Int]) -> Int {
  count_items(from => @preview_retraction<Page>(fact, numbers, from))
}

fn count_items(page_from: fn(Str) -> Page fails error.Error) -> Int {
  var count = 0, cursor = ""
  loop {
    page = page_from(cursor)
    count += page.items.size
    cursor = page.next else return count
  }
}

pub fn Game.count(self, kind: Str) -> Int {
  count_items(from => @master.api.get_json<Page>("/campaigns/{@id}/{kind}?limit=200&from={from}"))
}

pub fn Game.count_under(self, kind: Str, id: Str, list: Str) -> Int {
  count_items(
    from => @master.api.get_json<Page>("/campaigns/{@id}/{kind}/{id}/{list}?limit=200&from={from}")
  )
}

pub fn check_disk_use() {
  megabytes = io.list("data").sum(file => file.stat.size) / 1_000_000
  if megabytes > 100 { panic("the data folder has grown to {megabytes} MB") }
}

// Adds that many facts and scenes, and reveals each fact to the listeners in each scene. Returns
// the facts, and then the scenes.
pub fn Game.reveal_throughout(
  self,
  fact_count: Size,
  scene_count: Size,
  listeners: [Text],
) -> (List<Text>, List<Text>) {
  var facts = List<Text>(), scenes = List<Text>()
  for _ in 0..fact_count {
    facts.push(@add("facts", `{"title":"The well is poisoned"}`))
  }

  for time in 0..scene_count {
    scene = @add("scenes", json.object().put("title", "The ball").put("time", time).finish())
    for fact in facts {
      @tell(@master, scene, Told { fact, from: none, to: copy listeners })
    }

    scenes.push(scene)
  }

  (facts, scenes)
}

// Takes each step, from that many clients at once, and watches the data folder.
pub fn run_watching_disk(steps: Size, clients: Size, step: concurrent fn(Int) fails error.Error) {
  _ = tasks.map_index(steps, max_tasks: clients, i => {
    step(i)
    check_disk_use()
  })
}
