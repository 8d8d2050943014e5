# Campaign Secret Handouts

An HTTP service that tracks which characters in a role-playing campaign know which secrets, by the
story's own clock. The game master reveals facts in scenes, players pass them on, and rewinding a
scene undoes everything that followed from its reveals. One slip can be taken back by itself, and
the game master can see what either would cost first. A scene's title or time can be corrected, and
what was told in it moves with it.

## Running it

    stet build
    tmp/main

It listens on `HOST` (127.0.0.1) and `PORT` (8080), and keeps its data in the folder `DATA` (data/).

To check it, run `stet prove --thorough` and `stet test --thorough --scripts`. slow/rewinds.stet
takes a few minutes more. Build it, and run it in an empty folder with `PROGRAM` set to the server's
path, `PORT` to a free port, and `URL` to `http://127.0.0.1:$PORT`.

Data from before retractions is converted when it's first opened. An earlier release can't open it
after that, so take a backup first if you may want to go back.

Anyone who can reach it can sign up, unless `SIGNUP_CODE` is set. Then `POST /join` needs that code
in its body, as `code`, and otherwise gets 403 `signup_closed`. Logging in needs no code. The server
doesn't start if the code has fewer than 16 characters, even if it's empty. Choose one that can't be
guessed, since wrong tries aren't slowed down.

Two accounts' names can look alike, such as `gail` and `gаil` with a Cyrillic а. So before you give
someone a character, ask them for their account's `id`.

A password can't be changed. Whoever learns a game master's can read their secrets from then on.

## A short session

```sh
api() { curl -s -X "$2" "127.0.0.1:8080$3" -H "Authorization: Bearer $1" ${4:+--json "$4"}; }
get() { python3 -c "import json, sys; print(json.load(sys.stdin)['$1'])"; }
join() { curl -s 127.0.0.1:8080/join --json '{"name":"'$1'","password":"a long password"}'; }

gail=$(join gail | get token)
account=$(join ann); ann=$(echo "$account" | get token); ann_id=$(echo "$account" | get id)

c=/campaigns/$(api $gail POST /campaigns '{"name":"Ravenmoor"}' | get id)
api $ann POST $c/players "$(api $gail POST $c/invitation)"
ada=$(api $gail POST $c/characters '{"name":"Ada","player":"'$ann_id'"}' | get id)
butler=$(api $gail POST $c/characters '{"name":"The butler"}' | get id)
crypt=$(api $gail POST $c/scenes '{"title":"The crypt","time":100}' | get id)
fact=$(api $gail POST $c/facts '{"title":"The duke","text":"He is a vampire."}' | get id)

api $gail PUT $c/current-scene '{"scene":"'$crypt'"}'
api $gail POST $c/scenes/$crypt/reveals '{"fact":"'$fact'","to":["'$ada'"]}'
api $ann POST $c/scenes/$crypt/shares '{"fact":"'$fact'","from":"'$ada'","to":["'$butler'"]}'
api $ann GET $c/characters/$ada/handouts   # Ada knows about the duke.

api $gail POST $c/scenes/$crypt/rewind
api $ann GET $c/characters/$ada/handouts   # {"items":[],"next":null}
api $gail GET $c/facts/$fact/history       # The reveal and the share, both marked as rewound.
```

## Putting a slip right

Going on from there, Gail means to reveal the heir to the butler, but reveals it to Ada. She passes
it on to the cook before Gail notices.

```sh
cook=$(api $gail POST $c/characters '{"name":"The cook"}' | get id)
heir=$(api $gail POST $c/facts '{"title":"The heir","text":"She lives."}' | get id)
api $gail POST $c/scenes/$crypt/reveals '{"fact":"'$heir'","to":["'$ada'"]}'
api $ann POST $c/scenes/$crypt/shares '{"fact":"'$heir'","from":"'$ada'","to":["'$cook'"]}'

api $gail GET $c/facts/$heir/history       # The slip is number 0, and Ada's share is 1.
preview=$(api $gail GET "$c/facts/$heir/retraction-preview?numbers=0")
echo "$preview"                            # Two tellings would go, and Ada and the cook would forget.

stamp=$(echo "$preview" | get stamp)
api $gail POST $c/facts/$heir/retractions '{"numbers":[0],"stamp":"'$stamp'"}'   # {"canceled":2}
api $gail POST $c/scenes/$crypt/reveals '{"fact":"'$heir'","to":["'$butler'"]}'
```

If Ada had told someone else after the preview, the retraction would have got 409 `stale_preview`
and changed nothing. The server doesn't tell Ann, so Gail asks her to forget the heir.

## Routes

`POST /join` and `POST /login` take `{name, password}`, and return the account's `id` and a bearer
`token`, which `POST /logout` ends. `POST /campaigns` takes `{name}` and makes you its game master
(GM). `GET /campaigns` lists yours. The rest are under `/campaigns/:campaign`:

| Route | Who | Body | What it does |
|-|-|-|-|
| `GET` | GM, player | | Shows the campaign, its people and its current scene |
| `DELETE` | GM | | Deletes all of it |
| `POST /invitation` | GM | | Returns a new `{code}`, and withdraws the last |
| `POST /players` | Anyone signed in | `{code}` | Joins as a player |
| `DELETE /players/:id` | GM, that player | | Dismisses, or leaves |
| `POST /characters` | GM | `{name, player?}` | Adds a character |
| `GET /characters` | GM, player | | Lists them by name |
| `PUT /characters/:id/player` | GM | `{player?}` | Gives it to a player, or to none |
| `POST /scenes` | GM | `{title, time}` | Adds a scene, at any story time |
| `GET /scenes` | GM | | Lists them by story time |
| `PUT /scenes/:id` | GM | `{title, time}` | Corrects a scene, moves what was told in it, and returns `{id, title, time}` |
| `PUT /current-scene` | GM | `{scene}` | Moves the story forward or back |
| `POST /facts` | GM | `{title, text?}` | Writes a fact |
| `GET /facts` | GM | | Lists them by title |
| `POST /scenes/:id/reveals` | GM | `{fact, to: […]}` | Reveals a fact to characters |
| `POST /scenes/:id/shares` | GM, the teller's player | `{fact, from, to: […]}` | Passes a fact on. A player can only in the current scene |
| `GET /characters/:id/handouts` | GM, its player | | Lists what it knows as of the current scene, and how it first learned each. The GM may add `?scene=` |
| `POST /scenes/:id/rewind` | GM | `{stamp?}`, or none | Cancels the scene's reveals and what depended on them, and counts those for each fact |
| `GET /scenes/:id/rewind-preview` | GM | | Lists whose knowledge that would change |
| `GET /facts/:id/history` | GM | | Lists every reveal and share by `number`, with the rewind or the retraction that canceled it, if any |
| `POST /facts/:id/retractions` | GM | `{numbers: […], stamp?}` | Cancels 1 to 500 tellings of that history and what depended on them, and counts them all |
| `GET /facts/:id/retraction-preview?numbers=0,3` | GM | | Lists whose knowledge that would change |

A story `time` is an integer of up to 15 digits, in any unit, and may be negative. A list is
`{items, next}`, and takes `?limit=` (up to 200) and `?from=` (the last page's `next`). An error is
`{error, message}`.

Names and titles are sorted without regard to case, and in every alphabet an accented letter comes
just after its plain one: Eve, Émile, Fay. That leaves out letters that Unicode doesn't split into a
plain letter and a mark, such as Ł, Ø and Æ, which come after Z.

Names and titles have 1 to 200 characters. Facts and characters' names can't be edited, and scenes,
facts and characters are deleted only with their campaign.

For a share in a flashback, the GM makes that scene current, or enters the share for the player.

A handout names the source that the character heard first, and in a tie the one typed first. So at
one story time, two handouts can name each other: if two characters told each other a fact, and a
rewind or a correction leaves only a source that was typed after that, each is shown as the other's
teller.

A correction never adds a telling, cancels one or brings one back. So if the new time would put a
standing share before its teller knew the fact, it changes nothing, not even the title, and gets 409
`share_without_source`. That error also has the `fact` and the history's `number` of one such share.
Take the share back, give its teller another source or move the other scene, and then try again.

A retraction is all or nothing. A number that isn't in the history gets 400 `unknown_telling`, and
one that's already canceled gets 409 `already_canceled`. In the history, `retracted` is then
`{at, chosen}`, where `chosen` is false for a share that only depended on the ones that were named.
No quota or allowance stops a retraction, and what it cancels still counts toward the quotas.

A preview refuses what its action would. It has `{fact, title, character, name, knew_from,
knows_from}` for each fact and character whose story time of first learning would change, and
`knows_from` is null if they'd never know it. Every page also has `canceled` and `stamp`, for the
whole action. With that stamp, the action goes ahead only if it would still cancel the same tellings
and change the same times, and otherwise gets 409 `stale_preview`.

A rewind takes an empty body, or a JSON object in UTF-8 with no field but `stamp`. Any other body
gets 400, or 415 if it's compressed, as with gzip. A rewind or a retraction with any query parameter
gets 400. These refusals change nothing.

A GM can run 50 campaigns. Each holds 25 players, 500 characters, 5,000 scenes and 2,000 facts of
10,000 characters. A *telling* is a reveal or a share to one listener, and in each campaign the GM
can enter 25,000 and each player 3,000. Of those, 2,000 and 250 can be of any one fact. Going over a
quota gets 409.

Someone who leaves or is dismissed frees their place, unless they've ever had a character in that
campaign. Then they keep it, with their counts toward the quotas, and an invitation lets them back
in even when the campaign is full.

A dismissal withdraws the invitation, even if the player has already gone but keeps a place. Leaving
never withdraws it. Dismissing someone who has gone and keeps no place gets 404 and changes nothing,
so to keep them out, replace the invitation with `POST /invitation`.

A GM also has an allowance of 25,000,000 bytes of words, across all their campaigns. It counts the
UTF-8 bytes of campaigns' and characters' names, scenes' titles, and facts' titles and texts. A
request that would add words past it gets 409, and deleting a campaign gives its bytes back.

A rewind, a retraction or a move of a scene is *large* if the facts that it touches have over about
4,000 tellings between them, since it saves all of those again. Large ones wait in one line for
the whole server, even one that's then refused, as for a stale stamp, and
once they've saved half as much as the server holds, it compacts its data files in the background.
One by itself doesn't wait for that. A fast run of them may, and one that has waited 30 s gets 503
and changes nothing. A correction that leaves the time as it is never waits for it.

## Memory

All the data is in memory. Once three quarters of `STET_MEMORY` (or of the machine's memory) is in
use, every campaign gets 507 for a write that adds data. One account can still take about:

| What it stores | Memory, as measured |
|-|-|
| Its whole allowance, in long facts | 30 MB |
| That many words over 50 campaigns, with every character, scene, fact and telling that a GM may enter | 220 MB |
| The same, with 25 players in each who enter all of their tellings too | 750 MB |
| Its tellings as a player, for each campaign of someone else's that it plays in | 0.4 MB |

On top of that, the reply to a write that has an `idempotency-key` is kept for a day, even once its
campaign is deleted, and doesn't count toward the allowance. Repeating the request with its key gets
that reply again, even one that has a fact's words. An account can have 100,000 of those.
Long ones, such as a fact's 40 KB, are kept until memory is half full, and those under 2 KB until
it's 70% full.

So one determined account can still fill a small server, such as one of 256 MB. **With open sign-up,
several accounts can still fill any server.** If strangers can reach yours, set `SIGNUP_CODE`.

A full server may also refuse a large rewind with 507, which leaves its secrets revealed. Its reveals
can then be taken back a fact at a time, with `POST /facts/:id/retractions`.

## How sure it is

The proofs trust the library's store and sign-in, and don't rule out a panic or a request that's
stopped at one of the server's limits. Below, a telling *stands* until it's canceled.

**Proved of every route,** including any that's added later:
- Every standing share leads back to a standing reveal, and every standing telling has its scene's
  story time.
- While its campaign lasts, a canceled telling stays on record and never stands again.
- While its campaign lasts, a telling is canceled only by a rewind or a retraction that the history
  records. It has to be a reveal in the rewound scene, be marked as `chosen`, or be a share whose
  teller no longer knew the fact in time.
- All that can change of a standing telling is its time, along with its scene's.
- While a campaign lasts, nobody's counts toward the quotas of tellings go down, and someone who has
  had a character there keeps their place.

These are proved for a server that began with no data. What an earlier release saved isn't rechecked.

**Proved of sign-up:** no route signs someone up by name and password until that request has passed
the check of the code, and a closed check passes only a `code` that has the right SHA-256 hash. That
the check gets the server's setting, that the right code works, and that no reply or log has the
code are only tested.

**Proved of the functions that the routes call.** That a route reads its request rightly, calls the
right function and sends its answer is only tested.
- Only a campaign's people get in, only its GM acts as the GM, and a player sees and speaks as just
  their own characters, in the current scene. These checks go by what's on record. But for the next
  point, keeping that right is only tested: joining, leaving, dismissing, giving a character to a
  player, and setting the current scene.
- The GM can dismiss anyone else who holds a place, whether or not they've left. Whoever leaves or is
  dismissed is no longer one of the campaign's people. A dismissal leaves no invitation, leaving
  doesn't change it, and a refusal changes nothing. Joining takes the code of the invitation that's
  on record, so with none, no code works.
- Quotas aside, a reveal is accepted just when its scene, fact and listeners are in the campaign,
  and a share just when its teller knew the fact by then and its listeners are other characters
  there. Each chosen listener gets one telling, in that scene and at its time. Nothing else changes
  but the caller's counts toward their quotas, and a refusal changes nothing.
- A rewind leaves none of the scene's reveals standing, keeps every chain that's independent of
  them, adds nothing, and records and counts what it cancels. It changes nothing but the tellings of
  facts that had a reveal in that scene.
- A retraction is accepted just when each number is that of a standing telling of the fact. It
  leaves none of those standing, keeps every chain that's independent of them, adds nothing, and
  records and counts what it cancels, and which of those were chosen. It changes nothing but that
  fact's tellings, and a refusal changes nothing.
- A preview is refused just when its action would be, stamps aside. It has just the tellings that the
  action would cancel, and just the characters whose times would change, with the right times. Its
  count, its pages and its stamp are only tested.
- The allowance aside, a correction is accepted just when its scene is in the campaign and every
  standing share would still lead back to a reveal. It changes that scene's title and time, the
  times of its standing tellings, and nothing else. So no telling is added, canceled, brought back
  or renumbered, and no quota of tellings is used. A refusal changes nothing. Which share it names
  is only tested.
- A handout is of a fact that the character heard at or before the scene's story time. It has that
  fact's words, and the scene and teller of their earliest hearing, or in a tie the one typed first.
- Every fact that a character knows has a handout, which is filed under the time that they learned
  it. That the pages then hold them all is only tested.
- Facts, and who knows them, make no difference to who's let in, the current scene, or the lists of
  campaigns, people and characters. The answer to a share gives away only whether its teller knows
  the fact. That a refusal by a quota gives away nothing more, and that a player can't learn how many
  tellings others have entered, are only tested. The time that a reply takes isn't covered.
- Deleting a campaign removes its facts and their tellings, and no other campaign's. It doesn't erase
  them at once: their words can stay for a day in the data files, and in replies kept for retries.

**Checked on every write,** and not proved: the quotas and the allowance of words, that only the GM
changes the campaign, its scenes and its facts, and that a player adds only their own characters'
shares. It's also checked, as well as proved, that no fact's history shrinks or loses a canceled
telling, that a new telling has its scene's time, and that a scene's standing tellings move with it.

**Only tested:**
- That hidden facts leave no trace in the pages of handouts, their cursors, or anything else that a
  player is sent. Drawn stories are compared with the barest ones that give a player the same
  handouts, and ten fixed ones are played through every route with and without a secret. Timing
  isn't compared.
- That the handouts leave nothing out and come in story order, and that the history is right. Random
  stories are played through the routes, and compared with a model of the spec.
- That a preview's pages hold all of its lines in order, and that a stamp is accepted just when the
  action would do what the preview showed. A stamp is 128 bits of a SHA-256 hash of those tellings
  and times. Previews are read routes, which the compiler keeps from saving anything.
- That a rewind or a retraction refuses a body or a query that it doesn't wholly understand. Requests
  are drawn with wrong fields, layouts and encodings.
- That a player can't tell a retraction from a rewind. One story is played through every route with
  each, and the drawn stories have both.
- That the allowance counts the right bytes, and only the GM's own. Drawn changes near the limit are
  compared with a count of what was typed.
- Making an invitation, freeing a place, the rest of keeping campaigns apart, crashes, races, campaigns that
  are filled to their quotas, and that neither one fact's tellings nor a run of rewinds,
  retractions or corrections fills the disk. One of those by itself is timed with and without 300 MB
  of other campaigns.
