# Campaign Secret Handouts

This is an HTTP service that tracks which characters in a role-playing campaign know which secrets.
The game master (GM) reveals a fact to some characters in a scene, and their players may pass it on.
Each scene has a time on the story's own clock, so flashbacks can be entered in any order, and a
player sees just what their characters know as of the current scene. Rewinding a scene undoes its
reveals, and everything that followed from them.

A *telling* is one character hearing one fact. It's a *reveal* if it comes from the GM, and a *share*
if it comes from another character. A telling *stands* until the GM cancels it, and a character knows
a fact from the story time of their earliest telling that stands. A *handout* is what their player is
shown of that fact.

## A first secret

You need `stet`, `curl` 7.82 or later, `jq`, and nothing else on port 8080. Run these blocks in one
bash shell, from the top of this project. The first builds the server, which can take a few minutes,
and starts it with an empty data folder.

```sh
stet build
demo=$(mktemp -d)
DATA=$demo/data tmp/main > $demo/log 2>&1 &
server=$!
curl -s --retry 10 --retry-connrefused -o /dev/null 127.0.0.1:8080/healthz
```

Gail and Ann sign up. Gail starts a campaign, invites Ann to play Ada, and writes a scene and a
secret. This prints nothing.

```sh
api() { curl -s -X "$2" "127.0.0.1:8080$3" -H "Authorization: Bearer $1" ${4:+--json "$4"}; }
sign_up() { curl -s 127.0.0.1:8080/join --json '{"name":"'$1'","password":"a long password"}'; }

gail=$(sign_up gail | jq -r .token)
account=$(sign_up ann)
ann=$(echo "$account" | jq -r .token)
ann_id=$(echo "$account" | jq -r .id)

c=/campaigns/$(api $gail POST /campaigns '{"name":"Ravenmoor"}' | jq -r .id)
api $ann POST $c/players "$(api $gail POST $c/invitation)"
ada=$(api $gail POST $c/characters '{"name":"Ada","player":"'$ann_id'"}' | jq -r .id)
butler=$(api $gail POST $c/characters '{"name":"The butler"}' | jq -r .id)
crypt=$(api $gail POST $c/scenes '{"title":"The crypt","time":100}' | jq -r .id)
duke=$(api $gail POST $c/facts '{"title":"The duke","text":"He is a vampire."}' | jq -r .id)
api $gail PUT $c/current-scene '{"scene":"'$crypt'"}'
```

Gail reveals the secret to Ada, and Ann has Ada tell the butler. Ann then reads Ada's handouts.

```sh
api $gail POST $c/scenes/$crypt/reveals '{"fact":"'$duke'","to":["'$ada'"]}'
api $ann POST $c/scenes/$crypt/shares '{"fact":"'$duke'","from":"'$ada'","to":["'$butler'"]}'
api $ann GET $c/characters/$ada/handouts | jq -c '.items[] | {title, text, scene: .learned_in.title}'
```
```text
{"title":"The duke","text":"He is a vampire.","scene":"The crypt"}
```

Gail rewinds the scene. That cancels both tellings and empties Ada's handouts, but Gail can still see
the two in the fact's history.

```sh
api $gail POST $c/scenes/$crypt/rewind | jq -c '.canceled[] | {tellings}'
api $ann GET $c/characters/$ada/handouts | jq -c .
api $gail GET $c/facts/$duke/history | jq -c '.items[] | {number, is_rewound: (.rewound != null)}'
```
```text
{"tellings":2}
{"items":[],"next":null}
{"number":0,"is_rewound":true}
{"number":1,"is_rewound":true}
```

### Putting a slip right

A *retraction* takes back chosen tellings, and leaves the rest of their scene alone. Going on from
above, Gail means to reveal the heir to the butler, but reveals it to Ada, who tells the cook. The
slip is number 0 in the heir's history, and Gail previews what taking it back would cost.

```sh
cook=$(api $gail POST $c/characters '{"name":"The cook"}' | jq -r .id)
heir=$(api $gail POST $c/facts '{"title":"The heir","text":"She lives."}' | jq -r .id)
api $gail POST $c/scenes/$crypt/reveals '{"fact":"'$heir'","to":["'$ada'"]}'
api $ann POST $c/scenes/$crypt/shares '{"fact":"'$heir'","from":"'$ada'","to":["'$cook'"]}'

preview=$(api $gail GET "$c/facts/$heir/retraction-preview?numbers=0")
echo "$preview" | jq -c '.items[] | {name, knew_from, knows_from}'
```
```text
{"name":"Ada","knew_from":100,"knows_from":null}
{"name":"The cook","knew_from":100,"knows_from":null}
```

Both would forget. Gail goes ahead with the preview's *stamp*, reveals the heir to the butler, and
stops the server.

```sh
stamp=$(echo "$preview" | jq -r .stamp)
api $gail POST $c/facts/$heir/retractions '{"numbers":[0],"stamp":"'$stamp'"}' | jq -c .
api $gail POST $c/scenes/$crypt/reveals '{"fact":"'$heir'","to":["'$butler'"]}'
kill $server
```
```text
{"canceled":2}
```

If Ada had told someone else after the preview, the stamp would have been stale, and the retraction
would have changed nothing. The server doesn't tell Ann, so Gail asks her to forget the heir.

## Reference

### Routes

`POST /join` and `POST /login` take `{name, password}`, and return the account's `id` and a bearer
`token`, which `POST /logout` ends. `POST /campaigns` takes `{name}` and makes you its GM.
`GET /campaigns` lists yours. The rest are under `/campaigns/:campaign`:

| Route | Who | Body | What it does |
|-|-|-|-|
| `GET` | GM, player | | Shows the campaign, its people and its current scene |
| `DELETE` | GM | | Deletes all of it |
| `POST /invitation` | GM | | Returns a new `{code}`, and withdraws the last |
| `POST /players` | Anyone signed in | `{code}` | Joins as a player |
| `DELETE /players/:id` | GM, that player | | Dismisses, or leaves |
| `POST /characters` | GM | `{name, player?}` | Adds a character |
| `GET /characters` | GM, player | | Lists them by name |
| `PUT /characters/:id/player` | GM | `{player?}` | Gives it to a player, or to none |
| `POST /scenes` | GM | `{title, time}` | Adds a scene, at any story time |
| `GET /scenes` | GM | | Lists them by story time |
| `PUT /scenes/:id` | GM | `{title, time}` | Corrects a scene, moves what was told in it, and returns `{id, title, time}` |
| `PUT /current-scene` | GM | `{scene}` | Moves the story forward or back |
| `POST /facts` | GM | `{title, text?}` | Writes a fact |
| `GET /facts` | GM | | Lists them by title |
| `POST /scenes/:id/reveals` | GM | `{fact, to: […]}` | Reveals a fact to characters |
| `POST /scenes/:id/shares` | GM, the teller's player | `{fact, from, to: […]}` | Passes a fact on. A player can only in the current scene |
| `GET /characters/:id/handouts` | GM, its player | | Lists what it knows as of the current scene, and how it first learned each. The GM may add `?scene=` |
| `POST /scenes/:id/rewind` | GM | `{stamp?}`, or none | Cancels the scene's reveals and what depended on them, and counts those for each fact |
| `GET /scenes/:id/rewind-preview` | GM | | Lists whose knowledge that would change |
| `GET /facts/:id/history` | GM | | Lists every reveal and share by `number`, with the rewind or the retraction that canceled it, if any |
| `POST /facts/:id/retractions` | GM | `{numbers: […], stamp?}` | Cancels 1 to 500 tellings of that history and what depended on them, and counts them all |
| `GET /facts/:id/retraction-preview?numbers=0,3` | GM | | Lists whose knowledge that would change |

An error is `{error, message}`. Facts and characters' names can't be edited, and scenes, facts and
characters are deleted only with their campaign.

### Lists

A list is `{items, next}`. It takes `?limit=`, and `?from=` with the last page's `next`.

Names and titles are sorted without regard to case, and in every alphabet an accented letter comes
just after its plain one: Eve, Émile, Fay. That leaves out letters that Unicode doesn't split into a
plain letter and a mark, such as Ł, Ø and Æ, which come after Z.

### Joining and leaving

Someone who leaves or is dismissed frees their place, unless they've ever had a character in that
campaign. Then they keep it, with their counts toward the quotas, and an invitation lets them back
in even when the campaign is full.

A dismissal withdraws the invitation, even if the player has already gone but keeps a place. Leaving
never withdraws it. Dismissing someone who has gone and keeps no place gets 404 and changes nothing,
so to keep them out, replace the invitation with `POST /invitation`.

### Shares and handouts

A player shares only in the current scene. For a share in a flashback, the GM makes that scene
current, or enters the share for them.

A handout names the source that the character heard first, and in a tie the one typed first. So at
one story time, two handouts can name each other: if two characters told each other a fact, and a
rewind or a correction leaves only a source that was typed after that, each is shown as the other's
teller.

### Rewinds and retractions

A rewind takes an empty body, or a JSON object in UTF-8 with no field but `stamp`. Any other body
gets 400, or 415 if it's compressed, as with gzip. A rewind or a retraction with any query parameter
gets 400. These refusals change nothing.

A retraction is all or nothing. A number that isn't in the history gets 400 `unknown_telling`, and
one that's already canceled gets 409 `already_canceled`. In the history, a telling that was taken
back has `retracted` as `{at, chosen}`, where `chosen` is false for a share that only depended on the
ones that were named.

### Previews and stamps

A preview refuses what its action would. It has `{fact, title, character, name, knew_from,
knows_from}` for each fact and character whose story time of first learning would change, and
`knows_from` is null if they'd never know it. Every page also has `canceled` and `stamp`, for the
whole action. With that stamp, the action goes ahead only if it would still cancel the same tellings
and change the same times, and otherwise gets 409 `stale_preview`.

### Correcting a scene

A *correction* changes a scene's title or time, and what was told in the scene moves with it. It
never adds a telling, cancels one or brings one back. So if the new time would put a standing share
before its teller knew the fact, it changes nothing, not even the title, and gets 409
`share_without_source`. That error also has the `fact` and the history's `number` of one such share.
Take the share back, give its teller another source or move the other scene, and then try again.

A correction has no preview. Moving the current scene later at once shows players any reveals that
were planned up to its new time.

### Limits

A request with a value outside these gets 400.

| Value | Limit |
|-|-|
| A name or a title | 1 to 200 characters |
| A fact's text | 10,000 characters |
| A story time | An integer of up to 15 digits, in any unit, which may be negative |
| A retraction's `numbers` | 1 to 500 |
| A list's `limit` | 1 to 200, and 50 if it's left out |

A request that would go over one of these *quotas* gets 409.

| What's counted | Quota |
|-|-|
| The campaigns that a GM runs | 50 |
| A campaign's players | 25 |
| A campaign's characters | 500 |
| A campaign's scenes | 5,000 |
| A campaign's facts | 2,000 |
| The tellings that one person enters in a campaign | 25,000 for the GM, and 3,000 for each player |
| Those of any one fact | 2,000 for the GM, and 250 for each player |

A GM also has an *allowance* of 25,000,000 bytes of words, across all their campaigns. It counts the
UTF-8 bytes of campaigns' and characters' names, scenes' titles, and facts' titles and texts. A
request that would add words past it gets 409, and deleting a campaign gives its bytes back.

No quota or allowance stops a retraction, and canceled tellings still count toward the quotas.

A rewind, a retraction or a move of a scene is *large* if the facts that it touches have over about
4,000 tellings between them, since it saves all of those again. **Large changes wait in one line for
the whole server, so another game master's run of them can delay yours.** With 64 clients moving a
large scene, another GM's large rewind waited 11 s. One that has waited 30 s gets 503 and changes
nothing, and one may wait and then be refused, as for a stale stamp. Small changes don't join the
line, and nor does a correction that leaves the time as it is.

Once large changes have saved half as much as the server holds, it compacts its data files in the
background. One by itself doesn't wait for that, but a fast run of them may.

## Running a server

`stet build` writes the server to tmp/main. It listens on `HOST` (127.0.0.1) and `PORT` (8080), and
keeps its data in the folder `DATA` (data/).

Anyone who can reach it can sign up, unless `SIGNUP_CODE` is set. Then `POST /join` needs that code
in its body, as `code`, and otherwise gets 403 `signup_closed`. Logging in needs no code. The server
doesn't start if the code has fewer than 16 characters, even if it's empty.

### Warnings

- **With open sign-up, several accounts can fill any server,** and one determined account can fill a
  small one, such as one of 256 MB. If strangers can reach yours, set `SIGNUP_CODE`. Choose a code
  that can't be guessed, since wrong tries aren't slowed down.
- A full server may refuse a large rewind with 507, which leaves its secrets revealed. Its reveals
  can then be taken back a fact at a time, with `POST /facts/:id/retractions`.
- A password can't be changed. Whoever learns a game master's can read their secrets from then on.
- Two accounts' names can look alike, such as `gail` and `gаil` with a Cyrillic а. So before you give
  someone a character, ask them for their account's `id`.
- Deleting a campaign doesn't erase its words at once. They can stay in the data files for a day, and
  for that long, repeating a request with its `idempotency-key` gets its reply again, even one that
  has a fact's words.
- Data from before retractions is converted when it's first opened. An earlier release can't open it
  after that, so take a backup first if you may want to go back.

### Memory

All the data is in memory. Once three quarters of `STET_MEMORY` (or of the machine's memory) is in
use, every campaign gets 507 for a write that adds data. One account can take about this much:

| What it stores | Memory, as measured |
|-|-|
| Its whole allowance, in long facts | 30 MB |
| That many words over 50 campaigns, with every character, scene, fact and telling that a GM may enter | 220 MB |
| The same, with 25 players in each who enter all of their tellings too | 750 MB |
| Its tellings as a player, for each campaign of someone else's that it plays in | 0.4 MB |

On top of that, the reply to a write that has an `idempotency-key` is kept for a day, even once its
campaign is deleted, and doesn't count toward the allowance. An account can have 100,000 of those.
Long ones, such as a fact's 40 KB, are kept until memory is half full, and those under 2 KB until
it's 70% full.

## How sure it is

The main rules about who knows what are proved, which means that the compiler has shown them to hold
for every story, and not just for some examples. A handout is only ever of a fact that the character
has heard by then, and every share that stands leads back to a reveal. A rewind or a retraction
cancels what you chose and what depended on it, and keeps what was learned another way.

Other things are only tested, which means that they held in the cases that were tried. Those include
that each request reaches the right rule, that a player's handouts leave nothing out, that nothing
they're sent hints at a hidden fact, and that a crash loses nothing that was saved. The limits on how
much you can store are checked each time that something is saved.

The details follow. The proofs trust the library's store and sign-in, and don't rule out a panic or a
request that's stopped at one of the server's limits.

### Proved of every route

These also cover any route that's added later.
- Every standing share leads back to a standing reveal, and every standing telling has its scene's
  story time.
- While its campaign lasts, a canceled telling stays on record and never stands again.
- While its campaign lasts, a telling is canceled only by a rewind or a retraction that the history
  records. It has to be a reveal in the rewound scene, be marked as `chosen`, or be a share whose
  teller no longer knew the fact in time.
- All that can change of a standing telling is its time, along with its scene's.
- While a campaign lasts, nobody's counts toward the quotas of tellings go down, and someone who has
  had a character there keeps their place.

These are proved for a server that began with no data. What an earlier release saved isn't rechecked.

### Proved of sign-up

No route signs someone up by name and password until that request has passed
the check of the code, and a closed check passes only a `code` that has the right SHA-256 hash. That
the check gets the server's setting, that the right code works, and that no reply or log has the
code are only tested.

### Proved of the functions that the routes call

That a route reads its request rightly, calls the
right function and sends its answer is only tested.
- Only a campaign's people get in, only its GM acts as the GM, and a player sees and speaks as just
  their own characters, in the current scene. These checks go by what's on record. But for the next
  point, keeping that right is only tested: joining, leaving, dismissing, giving a character to a
  player, and setting the current scene.
- The GM can dismiss anyone else who holds a place, whether or not they've left. Whoever leaves or is
  dismissed is no longer one of the campaign's people. A dismissal leaves no invitation, leaving
  doesn't change it, and a refusal changes nothing. Joining takes the code of the invitation that's
  on record, so with none, no code works.
- Quotas aside, a reveal is accepted just when its scene, fact and listeners are in the campaign,
  and a share just when its teller knew the fact by then and its listeners are other characters
  there. Each chosen listener gets one telling, in that scene and at its time. Nothing else changes
  but the caller's counts toward their quotas, and a refusal changes nothing.
- A rewind leaves none of the scene's reveals standing, keeps every chain that's independent of
  them, adds nothing, and records and counts what it cancels. It changes nothing but the tellings of
  facts that had a reveal in that scene.
- A retraction is accepted just when each number is that of a standing telling of the fact. It
  leaves none of those standing, keeps every chain that's independent of them, adds nothing, and
  records and counts what it cancels, and which of those were chosen. It changes nothing but that
  fact's tellings, and a refusal changes nothing.
- A preview is refused just when its action would be, stamps aside. It has just the tellings that the
  action would cancel, and just the characters whose times would change, with the right times. Its
  count, its pages and its stamp are only tested.
- The allowance aside, a correction is accepted just when its scene is in the campaign and every
  standing share would still lead back to a reveal. It changes that scene's title and time, the
  times of its standing tellings, and nothing else. So no telling is added, canceled, brought back
  or renumbered, and no quota of tellings is used. A refusal changes nothing. Which share it names
  is only tested.
- A handout is of a fact that the character heard at or before the scene's story time. It has that
  fact's words, and the scene and teller of their earliest hearing, or in a tie the one typed first.
- Every fact that a character knows has a handout, which is filed under the time that they learned
  it. That the pages then hold them all is only tested.
- Facts, and who knows them, make no difference to who's let in, the current scene, or the lists of
  campaigns, people and characters. The answer to a share gives away only whether its teller knows
  the fact. That a refusal by a quota gives away nothing more, and that a player can't learn how many
  tellings others have entered, are only tested. The time that a reply takes isn't covered.
- Deleting a campaign removes its facts and their tellings, and no other campaign's. That doesn't
  cover erasing them from the data files, or from replies that are kept for retries.

### Checked on every write

These are checked, and not proved: the quotas and the allowance of words, that only the GM
changes the campaign, its scenes and its facts, and that a player adds only their own characters'
shares. It's also checked, as well as proved, that no fact's history shrinks or loses a canceled
telling, that a new telling has its scene's time, and that a scene's standing tellings move with it.

### Only tested

- That hidden facts leave no trace in the pages of handouts, their cursors, or anything else that a
  player is sent. Drawn stories are compared with the barest ones that give a player the same
  handouts, and ten fixed ones are played through every route with and without a secret. Timing
  isn't compared.
- That the handouts leave nothing out and come in story order, and that the history is right. Random
  stories are played through the routes, and compared with a model of the spec.
- That a preview's pages hold all of its lines in order, and that a stamp is accepted just when the
  action would do what the preview showed. A stamp is 128 bits of a SHA-256 hash of those tellings
  and times. Previews are read routes, which the compiler keeps from saving anything.
- That a rewind or a retraction refuses a body or a query that it doesn't wholly understand. Requests
  are drawn with wrong fields, layouts and encodings.
- That a player can't tell a retraction from a rewind. One story is played through every route with
  each, and the drawn stories have both.
- That the allowance counts the right bytes, and only the GM's own. Drawn changes near the limit are
  compared with a count of what was typed.
- That neither one fact's tellings nor a run of rewinds, retractions or corrections fills the disk.
  A single rewind, retraction or correction is also timed with and without 300 MB of other campaigns.
- Making an invitation, freeing a place, the rest of keeping campaigns apart, crashes, races, and
  campaigns that are filled to their quotas.

### Running the checks

Run `stet prove --thorough`, and then `stet test --thorough --scripts`. They leave out
slow/rewinds.stet, which takes a few minutes more. Build that script, and run it in an empty folder
with `PROGRAM` set to the server's path, `PORT` to a free port, and `URL` to `http://127.0.0.1:$PORT`.
