// Rewinds and retractions, their previews and their history, which only the game master sees. For a
// player, what's canceled is gone.
import error
import json { Json }
import server/http { Request, Response, SignedIn }
import server/verbs { Verbs }
import /src/ids { CampaignId, FactId, SceneId }
import /src/ledger { Rewind }
import /src/paging { Listing, Paging }
import /src/state { database, HistoryLine, Numbers, Preview, PreviewLine, State, Undone }

pub fn add_routes(edit router: http.Router<Text>) {
  router.read("GET /campaigns/:campaign/facts/:fact/history", list)

  // A rewind may have to trace every telling in a full campaign. So may a retraction, since one
  // fact can have them all if they're older than its quota.
  router.with(http.Options { cpu: 5s }, group => {
    group.write("POST /campaigns/:campaign/scenes/:scene/rewind", rewind)
    group.write("POST /campaigns/:campaign/facts/:fact/retractions", retract)
    group.read("GET /campaigns/:campaign/scenes/:scene/rewind-preview", preview_rewind)
    group.read("GET /campaigns/:campaign/facts/:fact/retraction-preview", preview_retraction)
  })
}

data RewindView is Json { canceled: List<Undone> }

// A rewind takes any body, or none. But it's final, so a stamp that can't be read has to stop it.
fn stamp_in(body: [u8]) -> Text? {
  sent = json.parse(body) catch _ {
    if body.contains("stamp") {
      fail error.bad_request("A body with a stamp has to be JSON.")
    }

    return none
  }

  stamp = sent.at("stamp")
  if not stamp.has_value() { return none }
  some(error.check_field("stamp", stamp.as_text(), "must be text"))
}

fn rewind(
  caller: SignedIn<Text>,
  request: Request,
  campaign: CampaignId,
  scene: SceneId,
  body: http.Body,
) -> Response {
  database.write(request, caller, (state, tx) => {
    master = state.game_master(caller, campaign)
    if stamp_in(body.bytes) is some(seen) { state.preview_rewind(master, scene).check_stamp(seen) }
    canceled = state.rewind_scene(master, Rewind { scene, at: tx.now })
    http.json_of(200, RewindView { canceled })
  })
}

data NewRetraction is Json { numbers: Numbers, stamp: Text? }
data RetractionView is Json { canceled: Int }

// The body is read after the caller is checked, so that others get one refusal whatever they send.
fn retract(
  caller: SignedIn<Text>,
  request: Request,
  campaign: CampaignId,
  fact: FactId,
  body: http.Later<NewRetraction>,
) -> Response {
  database.write(request, caller, (state, tx) => {
    master = state.game_master(caller, campaign)
    new = body.read()
    if new.stamp is some(seen) {
      state.preview_retraction(master, fact, new.numbers).check_stamp(seen)
    }

    http.json_of(200, RetractionView { canceled: state.retract(master, fact, new.numbers, tx.now) })
  })
}

data PreviewPage { items: List<PreviewLine>, next: Text?, canceled: Int, stamp: Text }
PreviewPage is Json { writes_null = true }

fn PreviewPage.new(state: State, preview: Preview, wanted: Paging) -> PreviewPage {
  page = state.preview_lines(preview, wanted)
  PreviewPage {
    items: page.items,
    next: page.next,
    canceled: preview.canceled(),
    stamp: preview.stamp(),
  }
}

fn preview_rewind(
  caller: SignedIn<Text>,
  request: Request,
  campaign: CampaignId,
  scene: SceneId,
  wanted: Paging,
) -> PreviewPage {
  database.read(request, state => {
    PreviewPage(state, state.preview_rewind(state.game_master(caller, campaign), scene), wanted)
  })
}

// As in ?numbers=0,3. The default puts off refusing a missing list until the caller is checked.
data Chosen is http.Query { numbers: Text = "" }

fn parse_numbers(text: Str) -> Numbers? {
  var numbers = List<Int>()
  for part in text.split(',') { numbers.push(try part.to_int()) }
  Numbers.of(numbers)
}

fn preview_retraction(
  caller: SignedIn<Text>,
  request: Request,
  campaign: CampaignId,
  fact: FactId,
  chosen: Chosen,
  wanted: Paging,
) -> PreviewPage {
  database.read(request, state => {
    master = state.game_master(caller, campaign)
    numbers = error.check_field(
      "numbers",
      parse_numbers(chosen.numbers),
      "must have 1 to 500 numbers, with commas between",
    )
    PreviewPage(state, state.preview_retraction(master, fact, numbers), wanted)
  })
}

fn list(
  caller: SignedIn<Text>,
  request: Request,
  campaign: CampaignId,
  fact: FactId,
  wanted: Paging,
) -> Listing<HistoryLine> {
  database.read(request, state => {
    page = state.history(state.game_master(caller, campaign), fact, wanted)
    Listing { items: page.items, next: page.next }
  })
}
