# Campaign Secret Handouts

An HTTP service that tracks which characters in a role-playing campaign know which secrets, by the
story's own clock. The game master reveals facts in scenes, players pass them on, and rewinding a
scene undoes everything that followed from its reveals.

## Running it

    stet build
    tmp/main

It listens on `HOST` (127.0.0.1) and `PORT` (8080), and keeps its data in the folder `DATA` (data/).
Anyone who can reach it can sign up.

## A short session

```sh
api() { curl -s -X "$2" "127.0.0.1:8080$3" -H "Authorization: Bearer $1" ${4:+--json "$4"}; }
get() { python3 -c "import json, sys; print(json.load(sys.stdin)['$1'])"; }
join() { curl -s 127.0.0.1:8080/join --json '{"name":"'$1'","password":"a long password"}'; }

gail=$(join gail | get token)
account=$(join ann); ann=$(echo "$account" | get token); ann_id=$(echo "$account" | get id)

c=/campaigns/$(api $gail POST /campaigns '{"name":"Ravenmoor"}' | get id)
api $ann POST $c/players "$(api $gail POST $c/invitation)"
ada=$(api $gail POST $c/characters '{"name":"Ada","player":"'$ann_id'"}' | get id)
butler=$(api $gail POST $c/characters '{"name":"The butler"}' | get id)
crypt=$(api $gail POST $c/scenes '{"title":"The crypt","time":100}' | get id)
fact=$(api $gail POST $c/facts '{"title":"The duke","text":"He is a vampire."}' | get id)

api $gail PUT $c/current-scene '{"scene":"'$crypt'"}'
api $gail POST $c/scenes/$crypt/reveals '{"fact":"'$fact'","to":["'$ada'"]}'
api $ann POST $c/scenes/$crypt/shares '{"fact":"'$fact'","from":"'$ada'","to":["'$butler'"]}'
api $ann GET $c/characters/$ada/handouts   # Ada knows about the duke.

api $gail POST $c/scenes/$crypt/rewind
api $ann GET $c/characters/$ada/handouts   # {"items":[],"next":null}
api $gail GET $c/facts/$fact/history       # The reveal and the share, both marked as rewound.
```

## Routes

`POST /join` and `POST /login` take `{name, password}`, and return the account's `id` and a bearer
`token`, which `POST /logout` ends. `POST /campaigns` takes `{name}` and makes you its game master
(GM). `GET /campaigns` lists yours. The rest are under `/campaigns/:campaign`:

| Route | Who | Body | What it does |
|-|-|-|-|
| `GET` | GM, player | | Shows the campaign, its people and its current scene |
| `DELETE` | GM | | Deletes all of it |
| `POST /invitation` | GM | | Returns a new `{code}`, and withdraws the last |
| `POST /players` | Anyone signed in | `{code}` | Joins as a player |
| `DELETE /players/:id` | GM, that player | | Dismisses, or leaves |
| `POST /characters` | GM | `{name, player?}` | Adds a character |
| `GET /characters` | GM, player | | Lists them by name |
| `PUT /characters/:id/player` | GM | `{player?}` | Gives it to a player, or to none |
| `POST /scenes` | GM | `{title, time}` | Adds a scene, at any story time |
| `GET /scenes` | GM | | Lists them by story time |
| `PUT /current-scene` | GM | `{scene}` | Moves the story forward or back |
| `POST /facts` | GM | `{title, text?}` | Writes a fact |
| `GET /facts` | GM | | Lists them by title |
| `POST /scenes/:id/reveals` | GM | `{fact, to: […]}` | Reveals a fact to characters |
| `POST /scenes/:id/shares` | GM, the teller's player | `{fact, from, to: […]}` | Passes a fact on. A player can only in the current scene |
| `GET /characters/:id/handouts` | GM, its player | | Lists what it knows as of the current scene, and how it first learned each. The GM may add `?scene=` |
| `POST /scenes/:id/rewind` | GM | | Cancels the scene's reveals and what depended on them, and counts those for each fact |
| `GET /facts/:id/history` | GM | | Lists every reveal and share, with the rewind that canceled it, if any |

A story `time` is an integer of up to 15 digits, in any unit, and may be negative. A list is
`{items, next}`, and takes `?limit=` (up to 200) and `?from=` (the last page's `next`). An error is
`{error, message}`.

A GM can run 50 campaigns. Each holds 25 players, 500 characters, 5,000 scenes and 2,000 facts of
10,000 characters. A *telling* is a reveal or a share to one listener, and in each campaign the GM
can enter 25,000 and each player 3,000. Going over a quota gets 409.

## How sure it is

**Proved,** for calls that return, and trusting the library's store and sign-in:
- A fact is among a character's handouts only if they heard it at or before the scene's story time.
- A share is accepted only if its teller knew the fact by then, and a fact's ledger never holds a
  standing share that doesn't lead back to a standing reveal.
- A rewind leaves none of the scene's reveals standing, for any fact of the campaign.
- Rewinding a fact's ledger keeps every chain that's independent of those reveals, adds nothing, and
  records all that it cancels.
- The access checks let in only the campaign's people, pass only its GM as the GM, and give a player
  only their own characters in the current scene.

**Checked on every write:** the quotas, that only the GM changes the campaign, its scenes and its
facts, and that a player adds only their own characters' shares.

**Only tested:**
- That hidden facts leave no other trace, in a status, a cursor or an error. Stories are played with
  and without a secret, and a player's responses are compared. Their timing isn't.
- That the handouts and the history leave nothing out, and that routes pass the right values to the
  proved code and save its result. Random stories are compared with a model of the spec.
- Invitations, keeping campaigns apart, crashes, races, and campaigns that are filled to their quotas.
