// The bodies and queries that a rewind or a retraction takes, and those that it refuses.
import gzip
import json
import server/scenarios { Reply }
import /src/helpers { body_with, counts_by_fact }
import /src/main { with_server }
import /src/party { Party }

with scenarios

// Gail has previewed the rewind of Ada's reveal, and Ada has told Bram since. Returns the party,
// and that preview's stamp.
fn overtake_preview() -> (Party, Text) {
  party = Party()
  Party { game, ada, bram, s10, s20, duke, .. } = party
  game.reveal_to(s10, duke, [ada])
  game.play(s20)
  preview = game.preview_rewind(s10)
  expect preview.int_at("canceled") == 1
  expect game.share(s20, duke, ada, [bram]).status() == 204
  (party, preview.text_at("stamp"))
}

fn Party.rewind_path(self) -> Text { "{@game.path}/scenes/{@s10}/rewind" }

fn Party.retraction_path(self) -> Text { "{@game.path}/facts/{@duke}/retractions" }

fn Party.is_untouched(self) -> Bool { @game.fates(@duke) == ["stands", "stands"] }

fn utf16(text: Str) -> List<u8> {
  var bytes: List<u8> = [0xff, 0xfe]
  for unit in text.to_utf16() { bytes.put_le16(unit) }
  bytes
}

test "a rewind goes ahead with no stamp, or with a new one" {
  with_server(() => {
    Party { game, s10, duke, .. } = Party.after_one_share()
    fresh = body_with("stamp", game.preview_rewind(s10).text_at("stamp"))
    body = each("", `{}`, `{"stamp":null}`, fresh)
    expect counts_by_fact(game.rewind(s10, body)) == [(copy duke, 2)]
    if body != fresh { expect game.rewind(s10, body).body == `{"canceled":[]}` }
  })
}

test "a rewind refuses a body that isn't just a stamp in plain JSON" {
  with_server(() => {
    (party, stale) = overtake_preview()
    Party { game, s10, .. } = party
    plain = body_with("stamp", stale)
    with_note = json.object().put("stamp", stale).put("note", "oops").finish()
    not_objects: List<Text> = [
      " ",
      "null",
      "[]",
      "junk",
      "[{plain}]",
      json.quote(plain),
      stale,
      "stamp=abc",
    ]
    unknown_fields: List<Text> = [body_with("Stamp", stale), with_note, `{"why":"a stampede"}`]
    bad_stamps: List<Text> = [`{"stamp":5}`, `{"stamp":"abc"`, `{"stamp":"a","stamp":null}`]
    for body in not_objects + unknown_fields + bad_stamps {
      expect game.rewind(s10, body).status() == 400
    }

    path = party.rewind_path()
    expect game.master.call_with_bytes("POST", path, utf16(plain)).status() == 400
    zipping = game.master.with_header("content-encoding", "gzip")
    expect zipping.call_with_bytes("POST", path, gzip.compress(plain)).status() == 415
    understood = game.rewind(s10, plain)
    expect understood.status() == 409 and understood.text_at("error") == "stale_preview"
    expect party.is_untouched()
  })
}

test "a rewind and a retraction refuse a query, once the caller is checked" {
  with_server(() => {
    (party, stale) = overtake_preview()
    Party { game, ann, .. } = party
    (rewind, retraction) = (party.rewind_path(), party.retraction_path())
    expect game.master.post("{rewind}?stamp={stale}", "").status() == 400
    expect game.master.post("{retraction}?stamp={stale}", `{"numbers":[0]}`).status() == 400

    expect ann.client.post("{rewind}?stamp={stale}", "").status() == 403
    expect ann.client.post("{retraction}?stamp={stale}", `{"numbers":[0]}`).status() == 403
    expect ann.client.post(rewind, body_with("Stamp", stale)).status() == 403
    expect party.is_untouched()
  })
}

test "a question mark with nothing after it isn't a query" {
  with_server(() => {
    party = Party.after_one_share()
    Party { game, duke, .. } = party
    retracted = game.master.post("{party.retraction_path()}?", `{"numbers":[1]}`)
    expect retracted.status() == 200 and retracted.int_at("canceled") == 1
    rewound = game.master.post("{party.rewind_path()}?", "")
    expect rewound.status() == 200 and counts_by_fact(rewound) == [(copy duke, 1)]
  })
}

// The parts of a request, each of which a client may get wrong.
type Action = rewind | retraction
type FieldName = stamp | capitalized | other(Text)
type FieldValue = null | fresh | stale | number | nested
type Layout = object | in_list | quoted | cut_short | twice
type Encoding = utf8 | utf16 | gzipped

data Attempt {
  fields: [(FieldName, FieldValue)?; 2],
  layout: Layout?,
  encoding: Encoding?,
  query: (FieldName, FieldValue)?,
}

fn FieldName.spelling(self) -> Text {
  match self {
    :stamp => "stamp"
    :capitalized => "Stamp"
    :other(suffix) => "stamp_{suffix}"
  }
}

fn Party.value(self, stale: Str, action: Action, value: FieldValue) -> Text {
  match value {
    :null => "null"
    :stale => json.quote(stale)
    :number => "5"
    :nested => body_with("stamp", stale)
    :fresh if action is :rewind => @game.preview_rewind(@s10).json_at("stamp")
    :fresh => @game.preview_retraction(@duke, [0]).json_at("stamp")
  }
}

fn Party.send(self, stale: Str, action: Action, attempt: Attempt) -> Reply {
  var members = attempt.fields
    .filter_map(field => field)
    .map(((name, value)) => "{json.quote(name.spelling())}:{@value(stale, action, value)}")
  if action is :retraction { members.push(`"numbers":[0]`) }
  object = "\{{members.join(",")}}"
  text = match attempt.layout else :object {
    :object => object
    :in_list => "[{object}]"
    :quoted => json.quote(object)
    :cut_short => copy object.trim_suffix("}")
    :twice => object.repeat(2)
  }

  var path = if action is :rewind { @rewind_path() } else { @retraction_path() }
  if attempt.query is some((name, value)) {
    path.add("?{name.spelling().percent_encode()}={@value(stale, action, value).percent_encode()}")
  }

  match attempt.encoding else :utf8 {
    :utf8 => @game.master.post(path, text)
    :utf16 => @game.master.call_with_bytes("POST", path, utf16(text))
    :gzipped => {
      zipping = @game.master.with_header("content-encoding", "gzip")
      zipping.call_with_bytes("POST", path, gzip.compress(text))
    }
  }
}

fn Attempt.right_status(self) -> Int {
  if @query is not none { return 400 }
  if @encoding == :gzipped { return 415 }
  if @encoding == :utf16 or (@layout else :object) != :object { return 400 }
  match @fields.filter_map(field => field) {
    [] | [(:stamp, :null | :fresh)] => 200
    [(:stamp, :stale)] => 409
    else => 400
  }
}

test "a rewind or a retraction goes ahead only on a request that it wholly understands" (
  action: Action,
  attempts: [Attempt; 12],
) {
  with_server(() => {
    (party, stale) = overtake_preview()

    // The first that goes ahead ends the story, so those come last.
    for attempt in attempts.sorted_by(attempt => attempt.right_status() == 200) {
      status = attempt.right_status()
      expect party.send(stale, action, attempt).status() == status
      expect party.is_untouched() == (status != 200)
      if status == 200 { break }
    }
  })
}
