// Rewinds and retractions, their previews and their history, which only the game master sees. For a
// player, what's canceled is gone.
import error
import json { Json }
import server/http { Request, Response, SignedIn }
import server/verbs { Verbs }
import /src/disk
import /src/ids { CampaignId, FactId, SceneId }
import /src/ledger { Rewind }
import /src/paging { Listing, Paging }
import /src/state { database, HistoryLine, Numbers, Preview, PreviewLine, State, Undone }

pub fn add_routes(edit router: http.Router<Text>) {
  router.read("GET /campaigns/:campaign/facts/:fact/history", list)

  // A rewind may have to trace every telling in a full campaign. So may a retraction, since one
  // fact can have them all if they're older than its quota.
  router.with(http.Options { cpu: 5s }, group => {
    group.write("POST /campaigns/:campaign/scenes/:scene/rewind", rewind)
    group.write("POST /campaigns/:campaign/facts/:fact/retractions", retract)
    group.read("GET /campaigns/:campaign/scenes/:scene/rewind-preview", preview_rewind)
    group.read("GET /campaigns/:campaign/facts/:fact/retraction-preview", preview_retraction)
  })
}

// Canceling is final, so a stamp that was sent in the wrong place has to stop it. The library
// refuses a body's unknown fields, but ignores a query's.
fn refuse_query(request: Request) {
  if request.target().cut('?').1 is some(query) and not query.is_empty() {
    fail error.bad_request("This takes no query. A stamp goes in the body.")
  }
}

data NewRewind is Json { stamp: Text? }
data RewindView is Json { canceled: List<Undone> }

// The body is read after the caller is checked, so that others get one refusal whatever they send.
fn rewind(
  caller: SignedIn<Text>,
  request: Request,
  campaign: CampaignId,
  scene: SceneId,
  raw: http.Body,
  body: http.Later<NewRewind>,
) -> Response {
  disk.write(
    request,
    caller,
    cost: state => state.rewind_bytes(state.game_master(caller, campaign), scene),
    (state, tx) => {
      master = state.game_master(caller, campaign)
      refuse_query(request)
      if not raw.bytes.is_empty() and body.read().stamp is some(seen) {
        state.preview_rewind(master, scene).check_stamp(seen)
      }

      canceled = state.rewind_scene(master, Rewind { scene, at: tx.now })
      http.json_of(200, RewindView { canceled })
    },
  )
}

data NewRetraction is Json { numbers: Numbers, stamp: Text? }
data RetractionView is Json { canceled: Int }

// The body is read after the caller is checked, so that others get one refusal whatever they send.
fn retract(
  caller: SignedIn<Text>,
  request: Request,
  campaign: CampaignId,
  fact: FactId,
  body: http.Later<NewRetraction>,
) -> Response {
  disk.write(
    request,
    caller,
    cost: state => state.retraction_bytes(state.game_master(caller, campaign), fact),
    (state, tx) => {
      master = state.game_master(caller, campaign)
      refuse_query(request)
      new = body.read()
      if new.stamp is some(seen) {
        state.preview_retraction(master, fact, new.numbers).check_stamp(seen)
      }

      http.json_of(200, RetractionView {
        canceled: state.retract(master, fact, new.numbers, tx.now),
      })
    },
  )
}

data PreviewPage { items: List<PreviewLine>, next: Text?, canceled: Int, stamp: Text }
PreviewPage is Json { writes_null = true }

fn PreviewPage.new(state: State, preview: Preview, wanted: Paging) -> PreviewPage {
  page = state.preview_lines(preview, wanted)
  PreviewPage {
    items: page.items,
    next: page.next,
    canceled: preview.canceled(),
    stamp: preview.stamp(),
  }
}

fn preview_rewind(
  caller: SignedIn<Text>,
  request: Request,
  campaign: CampaignId,
  scene: SceneId,
  wanted: Paging,
) -> PreviewPage {
  database.read(request, state => {
    PreviewPage(state, state.preview_rewind(state.game_master(caller, campaign), scene), wanted)
  })
}

// As in ?numbers=0,3. The default puts off refusing a missing list until the caller is checked.
data Chosen is http.Query { numbers: Text = "" }

fn parse_numbers(text: Str) -> Numbers? {
  var numbers = List<Int>()
  for part in text.split(',') { numbers.push(try part.to_int()) }
  Numbers.of(numbers)
}

fn preview_retraction(
  caller: SignedIn<Text>,
  request: Request,
  campaign: CampaignId,
  fact: FactId,
  chosen: Chosen,
  wanted: Paging,
) -> PreviewPage {
  database.read(request, state => {
    master = state.game_master(caller, campaign)
    numbers = error.check_field(
      "numbers",
      parse_numbers(chosen.numbers),
      "must have 1 to 500 numbers, with commas between",
    )
    PreviewPage(state, state.preview_retraction(master, fact, numbers), wanted)
  })
}

fn list(
  caller: SignedIn<Text>,
  request: Request,
  campaign: CampaignId,
  fact: FactId,
  wanted: Paging,
) -> Listing<HistoryLine> {
  database.read(request, state => {
    page = state.history(state.game_master(caller, campaign), fact, wanted)
    Listing { items: page.items, next: page.next }
  })
}
