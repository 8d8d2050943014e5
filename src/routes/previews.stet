// Showing the game master what a rewind or a retraction would do.
import error
import json { Json }
import server/http { Request, SignedIn }
import server/verbs { Verbs }
import /src/ids { CampaignId, FactId, SceneId }
import /src/paging { Paging }
import /src/state { database, Numbers, Preview, PreviewLine, State }

pub fn add_routes(edit router: http.Router<Text>) {
  // Each traces as many tellings as its action would.
  router.with(http.Options { cpu: 5s }, group => {
    group.read("GET /campaigns/:campaign/scenes/:scene/rewind-preview", preview_rewind)
    group.read("GET /campaigns/:campaign/facts/:fact/retraction-preview", preview_retraction)
  })
}

data PreviewPage { items: List<PreviewLine>, next: Text?, canceled: Int, stamp: Text }
PreviewPage is Json { writes_null = true }

fn PreviewPage.new(state: State, preview: Preview, wanted: Paging) -> PreviewPage {
  page = state.preview_lines(preview, wanted)
  PreviewPage {
    items: page.items,
    next: page.next,
    canceled: preview.canceled(),
    stamp: preview.stamp(),
  }
}

fn preview_rewind(
  caller: SignedIn<Text>,
  request: Request,
  campaign: CampaignId,
  scene: SceneId,
  wanted: Paging,
) -> PreviewPage {
  database.read(request, state => {
    PreviewPage(state, state.preview_rewind(state.game_master(caller, campaign), scene), wanted)
  })
}

// As in ?numbers=0,3. The default puts off refusing a missing list until the caller is checked.
data Chosen is http.Query { numbers: Text = "" }

fn parse_numbers(text: Str) -> Numbers? {
  var numbers = List<Int>()
  for part in text.split(',') { numbers.push(try part.to_int()) }
  Numbers.of(numbers)
}

fn preview_retraction(
  caller: SignedIn<Text>,
  request: Request,
  campaign: CampaignId,
  fact: FactId,
  chosen: Chosen,
  wanted: Paging,
) -> PreviewPage {
  database.read(request, state => {
    master = state.game_master(caller, campaign)
    numbers = error.check_field(
      "numbers",
      parse_numbers(chosen.numbers),
      "must have 1 to 500 numbers, with commas between",
    )
    PreviewPage(state, state.preview_retraction(master, fact, numbers), wanted)
  })
}
