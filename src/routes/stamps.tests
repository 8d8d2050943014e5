// Acting on a preview, while the others play on.
import gzip
import json
import tasks
import server/scenarios { Reply, kill, start }
import /src/helpers { body_with, counts_by_fact, unused_id }
import /src/main { with_server }
import /src/party { Party }

with scenarios

fn is_stale(reply: Reply) -> Bool {
  reply.status() == 409 and reply.text_at("error") == "stale_preview"
}

test "a rewind goes ahead with its preview's stamp, and with no other" {
  with_server(() => {
    Party { game, s10, s20, duke, well, .. } = Party.after_gossip()
    stamp = game.preview_rewind(s10).text_at("stamp")
    for wrong in ["nonsense", "", game.preview_rewind(s20).text_at("stamp")] {
      expect is_stale(game.rewind(s10, body_with("stamp", wrong)))
    }

    expect game.fates(duke) == List.filled(6, "stands") and game.fates(well) == ["stands"]
    expect counts_by_fact(game.rewind(s10, body_with("stamp", stamp)))
      == [(copy duke, 6), (copy well, 1)].sorted()
    expect is_stale(game.rewind(s10, body_with("stamp", stamp)))
  })
}

test "a stamp outlasts a restart, and play that makes no difference to it" {
  with_server(() => {
    Party { game, bram, cleo, s20, s40, duke, well, .. } = Party.after_gossip()
    stamp = game.preview_retraction(duke, [0]).text_at("stamp")
    game.reveal_to(s20, well, [bram])
    game.reveal_to(s40, duke, [cleo])
    kill()
    start([])
    expect game.retract(duke, [0], stamp).int_at("canceled") == 3
  })
}

test "a stamp outlasts a change that only reorders the ledger, and a new character and fact" {
  with_server(() => {
    Party { game, dov, s10, s40, duke, .. } = Party.after_gossip()
    stamp = game.preview_rewind(s10).text_at("stamp")
    game.reveal_to(s40, duke, [dov])
    expect game.retract(duke, [6]).int_at("canceled") == 1
    _ = game.add_character("Aaron")
    game.reveal_to(s40, game.add_fact("Abbey"), [dov])
    expect game.rewind(s10, body_with("stamp", stamp)).status() == 200
  })
}

test "a stamp is stale once another telling would go, even if nobody else would forget" {
  with_server(() => {
    Party { game, ada, cleo, s10, s40, duke, .. } = Party.after_gossip()
    (seen, seen_rewind) = (game.preview_retraction(duke, [0]), game.preview_rewind(s10))
    expect game.share(s40, duke, ada, [cleo]).status() == 204
    expect is_stale(game.retract(duke, [0], seen.text_at("stamp")))
    expect is_stale(game.rewind(s10, body_with("stamp", seen_rewind.text_at("stamp"))))
    expect game.fates(duke) == List.filled(7, "stands")

    fresh = game.preview_retraction(duke, [0])
    expect fresh.json_at("items") == seen.json_at("items") and fresh.int_at("canceled") == 4
    expect game.retract(duke, [0], fresh.text_at("stamp")).int_at("canceled") == 4
  })
}

test "a stamp is stale once a time would differ, even if the same tellings would go" {
  with_server(() => {
    Party { game, ada, s40, duke, .. } = Party.after_gossip()
    stamp = game.preview_retraction(duke, [0]).text_at("stamp")
    game.reveal_to(s40, duke, [ada])
    fresh = game.preview_retraction(duke, [0])
    expect fresh.int_at("canceled") == 3 and fresh.int_at("items.0.knows_from") == 40
    expect is_stale(game.retract(duke, [0], stamp))
  })
}

test "a stamp fits any action that would do the same, but not one that only looks alike" {
  with_server(() => {
    Party { game, ada, s10, duke, well, .. } = Party.after_gossip()
    (four, five) = (game.preview_retraction(duke, [4]), game.preview_retraction(duke, [5]))
    expect four.json_at("items") == five.json_at("items") and five.int_at("canceled") == 1
    expect is_stale(game.retract(duke, [5], four.text_at("stamp")))

    twin = game.add_fact("Well")
    game.reveal_to(s10, twin, [ada])
    expect is_stale(game.retract(twin, [0], game.preview_retraction(well, [0]).text_at("stamp")))

    stamp = game.preview_retraction(duke, [0]).text_at("stamp")
    expect game.retract(duke, [3, 0], stamp).int_at("canceled") == 3
  })
}

test "the other refusals come before a stale stamp's" {
  with_server(() => {
    Party { game, ada, s10, duke, .. } = Party.after_gossip()
    expect game.retract(duke, [4]).status() == 200
    expect game.retract(duke, [0, 4], "nonsense").text_at("error") == "already_canceled"
    expect game.retract(duke, [6], "nonsense").text_at("error") == "unknown_telling"
    expect game.retract(duke, [], "nonsense").status() == 400
    expect game.retract(unused_id, [0], "nonsense").status() == 404
    expect game.rewind(unused_id, `{"stamp":"nonsense"}`).status() == 404
    for body in [`{"stamp":"nonsense"}`, `{"stamp":5}`] {
      expect ada.client.post("{game.path}/scenes/{s10}/rewind", body).status() == 403
    }
  })
}

test "a rewind needs no stamp, but ignores nothing that it's sent" {
  with_server(() => {
    Party { game, s10, s20, duke, .. } = Party.after_gossip()
    for body in ["", `{}`, `{"stamp":null}`] {
      expect game.rewind(s20, body).body == `{"canceled":[]}`
    }

    for body in [" ", `null`, `[]`, `{"why":"a stampede"}`, "junk"] {
      expect game.rewind(s10, body).status() == 400
    }

    for body in [`{"stamp":5}`, `{"stamp":"abc"`, "stamp=abc", `{"stamp":"a","stamp":null}`] {
      expect game.rewind(s10, body).status() == 400
    }

    expect game.rewind(s10, `{"stamp":"abc","why":"a slip"}`).status() == 400
    expect game.fates(duke) == List.filled(6, "stands")
  })
}

test "a share that races with a stamped action is never canceled unseen" {
  with_server(() => {
    Party { game, ada, bram, s10, s40, well, .. } = Party.after_gossip()
    is_rewind = each(false, true)
    preview = if is_rewind { game.preview_rewind(s10) } else { game.preview_retraction(well, [0]) }
    stamp = preview.text_at("stamp")
    statuses = simulate(only: [], () => tasks.map_index(2, i => match i {
      0 => game.share(s40, well, ada, [bram]).status()
      _ if is_rewind => game.rewind(s10, body_with("stamp", stamp)).status()
      else => game.retract(well, [0], stamp).status()
    }))

    expect (statuses == [204, 409] and game.fates(well) == ["stands", "stands"])
      or (statuses == [404, 200]
        and game.fates(well) == [if is_rewind { "rewound" } else { "chosen" }])
  })
}

// Gail has previewed the rewind of Ada's reveal, and Ada has told Bram since. Returns the party,
// and that preview's stamp.
fn overtake_preview() -> (Party, Text) {
  party = Party()
  Party { game, ada, bram, s10, s20, duke, .. } = party
  game.reveal_to(s10, duke, [ada])
  game.play(s20)
  preview = game.preview_rewind(s10)
  expect preview.int_at("canceled") == 1
  expect game.share(s20, duke, ada, [bram]).status() == 204
  (party, preview.text_at("stamp"))
}

fn Party.rewind_path(self) -> Text { "{@game.path}/scenes/{@s10}/rewind" }

fn Party.retraction_path(self) -> Text { "{@game.path}/facts/{@duke}/retractions" }

fn Party.is_untouched(self) -> Bool { @game.fates(@duke) == ["stands", "stands"] }

fn utf16(text: Str) -> List<u8> {
  var bytes: List<u8> = [0xff, 0xfe]
  for unit in text.to_utf16() { bytes.put_le16(unit) }
  bytes
}

test "a rewind refuses a body that isn't just a stamp in plain JSON" {
  with_server(() => {
    (party, stale) = overtake_preview()
    Party { game, s10, .. } = party
    plain = body_with("stamp", stale)
    with_note = json.object().put("stamp", stale).put("note", "oops").finish()
    for body in [body_with("Stamp", stale), with_note, "[{plain}]", json.quote(plain), stale] {
      expect game.rewind(s10, body).status() == 400
    }

    path = party.rewind_path()
    expect game.master.call_with_bytes("POST", path, utf16(plain)).status() == 400
    zipping = game.master.with_header("content-encoding", "gzip")
    expect zipping.call_with_bytes("POST", path, gzip.compress(plain)).status() == 415
    expect is_stale(game.rewind(s10, plain))
    expect party.is_untouched()
  })
}

test "a rewind and a retraction refuse a query, once the caller is checked" {
  with_server(() => {
    (party, stale) = overtake_preview()
    Party { game, ada, .. } = party
    (rewind, retraction) = (party.rewind_path(), party.retraction_path())
    expect game.master.post("{rewind}?stamp={stale}", "").status() == 400
    expect game.master.post("{retraction}?stamp={stale}", `{"numbers":[0]}`).status() == 400

    ann = ada.client
    expect ann.post("{rewind}?stamp={stale}", "").status() == 403
    expect ann.post("{retraction}?stamp={stale}", `{"numbers":[0]}`).status() == 403
    expect ann.post(rewind, body_with("Stamp", stale)).status() == 403
    expect party.is_untouched()
  })
}

test "a question mark with nothing after it isn't a query" {
  with_server(() => {
    party = Party.after_one_share()
    Party { game, duke, .. } = party
    retracted = game.master.post("{party.retraction_path()}?", `{"numbers":[1]}`)
    expect retracted.status() == 200 and retracted.int_at("canceled") == 1
    rewound = game.master.post("{party.rewind_path()}?", "")
    expect rewound.status() == 200 and counts_by_fact(rewound) == [(copy duke, 1)]
  })
}

test "a rewind goes ahead with no stamp, or with a new one" {
  with_server(() => {
    Party { game, s10, duke, .. } = Party.after_one_share()
    fresh = body_with("stamp", game.preview_rewind(s10).text_at("stamp"))
    body = each("", `{}`, `{"stamp":null}`, fresh)
    expect counts_by_fact(game.rewind(s10, body)) == [(copy duke, 2)]
  })
}

// The parts of a request, each of which a client may get wrong.
type Action = rewind | retraction
type FieldName = stamp | capitalized | other(Text)
type FieldValue = null | fresh | stale | number | nested
type Layout = object | in_list | quoted | cut_short | twice
type Encoding = utf8 | utf16 | gzipped

data Attempt {
  fields: [(FieldName, FieldValue)?; 2],
  layout: Layout?,
  encoding: Encoding?,
  query: (FieldName, FieldValue)?,
}

fn FieldName.spelling(self) -> Text {
  match self {
    :stamp => "stamp"
    :capitalized => "Stamp"
    :other(suffix) => "stamp_{suffix}"
  }
}

fn Party.value(self, stale: Str, action: Action, value: FieldValue) -> Text {
  match value {
    :null => "null"
    :stale => json.quote(stale)
    :number => "5"
    :nested => body_with("stamp", stale)
    :fresh if action is :rewind => @game.preview_rewind(@s10).json_at("stamp")
    :fresh => @game.preview_retraction(@duke, [0]).json_at("stamp")
  }
}

fn Party.send(self, stale: Str, action: Action, attempt: Attempt) -> Reply {
  var members = attempt.fields
    .filter_map(field => field)
    .map(((name, value)) => "{json.quote(name.spelling())}:{@value(stale, action, value)}")
  if action is :retraction { members.push(`"numbers":[0]`) }
  object = "\{{members.join(",")}}"
  text = match attempt.layout else :object {
    :object => object
    :in_list => "[{object}]"
    :quoted => json.quote(object)
    :cut_short => copy object.trim_suffix("}")
    :twice => object.repeat(2)
  }

  var path = if action is :rewind { @rewind_path() } else { @retraction_path() }
  if attempt.query is some((name, value)) {
    path.add("?{name.spelling().percent_encode()}={@value(stale, action, value).percent_encode()}")
  }

  match attempt.encoding else :utf8 {
    :utf8 => @game.master.post(path, text)
    :utf16 => @game.master.call_with_bytes("POST", path, utf16(text))
    :gzipped => {
      zipping = @game.master.with_header("content-encoding", "gzip")
      zipping.call_with_bytes("POST", path, gzip.compress(text))
    }
  }
}

fn Attempt.right_status(self) -> Int {
  if @query is not none { return 400 }
  if @encoding == :gzipped { return 415 }
  if @encoding == :utf16 or (@layout else :object) != :object { return 400 }
  match @fields.filter_map(field => field) {
    [] | [(:stamp, :null | :fresh)] => 200
    [(:stamp, :stale)] => 409
    else => 400
  }
}

test "a rewind or a retraction goes ahead only on a request that it wholly understands" (
  action: Action,
  attempts: [Attempt; 12],
) {
  with_server(() => {
    (party, stale) = overtake_preview()

    // The first that goes ahead ends the story, so those come last.
    for attempt in attempts.sorted_by(attempt => attempt.right_status() == 200) {
      status = attempt.right_status()
      expect party.send(stale, action, attempt).status() == status
      expect party.is_untouched() == (status != 200)
      if status == 200 { break }
    }
  })
}
