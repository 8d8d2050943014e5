# Reviews

## 2027-01-07, of 44a68c6

One narrow bug. I found no wrong answer about who knows what, and no trace of a hidden fact.

### Bug: a rewind ignores a stale stamp if its body is UTF-16 or gzipped

**Input.** Reveal a fact to Ada in scene S10. Preview S10's rewind, which has `canceled` 1, and keep
its stamp. Have Ada tell Bram in S20, so that the stamp is stale. Then send either of these, with
`$gail` and `$c` as in README.md:

```sh
url=127.0.0.1:8080$c/scenes/$s10/rewind; auth="Authorization: Bearer $gail"
echo '{"stamp":"'$stamp'"}' | iconv -t UTF-16 | curl $url -H "$auth" --json @-
echo '{"stamp":"'$stamp'"}' | gzip | curl $url -H "$auth" -H 'Content-Encoding: gzip' --json @-
```

**Right answer.** A refusal that changes nothing. By rule 12 of NOTES.md, an action with its stamp
does exactly what its preview showed, or nothing, and NOTES.md gives 400 for a body that has the word
`stamp` and isn't JSON. In plain UTF-8 this body gets 409 `stale_preview`. A retraction gets 400 for
UTF-16 and 415 for gzip.

**What it did.** It replied 200 with `"tellings":2`, and canceled for good the share that the
preview never showed. It takes an unusual client, or a body that was saved in a UTF-16 file.

### For the owner to decide

Each was tried, and is as README.md, NOTES.md or the ticket has it.

1. **Should a rewind refuse a body that it doesn't understand?** It also goes ahead unchecked, and
   can't be undone, if the field is spelled `Stamp`, or if the JSON is encoded twice or wrapped in
   a list. A retraction gives 400 for a misspelled field. Both ignore `?stamp=` in the URL.
2. **A slip in correcting the current scene shows planned secrets at once.** With a reveal to Ada
   planned at 90, I moved the current scene from 20 to 200. Her player read the fact and passed it
   on, and moving the scene back then got 409 because of that share. A correction has no preview.
3. **Two scenes can pin each other** (NOTES.md's open question). If both are at one time, and each
   has a share of a fact that's revealed in the other, every move of either gets 409. So README's
   "move the other scene" doesn't help, and the game master has to cancel or add a telling.
4. **One game master's corrections slow every campaign, and no quota limits them.** With 8 at once
   on a scene of 98,000 tellings, another campaign's writes waited up to 4.6 s, and with 16, on a
   256 MB server, 11 s. With 1 GB of data, correcting a scene of 8,500 tellings took 3 s and rewrote
   the whole store, even when it sent the values that the scene already had.
5. **Two handouts can name each other as the teller** after a correction, as README.md says. Who
   knows the fact is still right.
6. **A deleted campaign's words linger.** Just after deleting one, its facts' texts were still in the
   data files, which the store may take a day to erase. Repeating a request with its
   `idempotency-key` returned one too.

### What I tried, on the built server

- 300 random stories of 90 steps, against a model of my own, with tied and extreme times and 50
  kills. They had about 4,800 corrections and 1,900 stamped rewinds and retractions. Every status,
  handout, history and preview agreed, in pages as short as one item.
- Malformed bodies, ids and cursors, as the game master, a player and an outsider. A player with the
  game master's cursors. Titles of 200 characters that grow when they're sorted. Repeated
  idempotency keys, corrections at the last byte of the allowance, and odd sign-up codes.
- 450 races: a share against a move, a share against a stamped rewind, and two moves that are each
  allowed alone. Just one of each pair won.
- Campaigns of about 99,000 tellings, in 12 facts and in 2,000. Over 24 kills in the middle of
  corrections, none was half done, and none that was acknowledged was lost.
- Runs of corrections on both sides of the 8,250 tellings at which the route compacts, and from
  clients that hang up. The data folder stayed bounded: at most 255 MB for about 25 MB of data, and
  6.4 GB for 1 GB.
- Data from the build before retractions, which opened, took a correction and kept its history. Both
  sessions in README.md.

I didn't try a full disk, or compare the times that refusals take.

## 2027-01-07, of 8b38286

A second review of the same code, which looks where the first didn't. It found two more bugs, and
the one above is still open. Again I found no wrong answer about who knows what, and no lost data.

### Bug: a run of rewinds takes gigabytes of the disk that all campaigns share

**Input.** One account, within every quota. Make a campaign with one character, 12 facts and 2,000
scenes, and reveal each fact to that character in each scene. Then rewind the scenes one after
another, and watch the size of the `DATA` folder.

**Right answer.** A folder that stays in proportion to its 3 MB of data. It does for a run of
corrections or of one fact's tellings, where the same growth was taken for a bug and mended (b4b1536
and 98abdf8). README.md warns only of the memory that one account can take.

**What it did.** Every rewind got 200, and the folder grew by 3 to 4 MB with each.

| Run | Time | Size of the folder |
|-|-|-|
| As above | 29 s | 7.1 GB, and 3 MB again within 10 s |
| The same in four campaigns of that account | 136 s | 11.3 GB, and still 10.9 GB after 150 s of rest |
| 600 rewinds of 12 facts that 25 players had also shared 250 times each | 35 s | 6.9 GB |

After the second run a kill and restart took 29 s, and the folder then shrank to 10 MB. The peak
varies with when the store compacts, and a repeat of the first run ended at 3.6 GB. I didn't fill a
real disk. With each file limited to 500 MB, the 360th rewind got 507 after 5 s, and the store
compacted itself 21 s later. It takes a script: at one rewind a second, the peak was 147 MB.

### Bug: in Greek and Cyrillic, an accented letter sorts before its plain one

**Input.** Add characters or facts named Αγάθη, Αθηνά and Άρης, and list them. Or use Ева, Елена,
Ёж, Иван, Ирина and Йорик.

**Right answer.** The order given here. NOTES.md has "an accented letter just after its plain one",
and Eve does come before Émile.

**What it did.** It listed Άρης, Αγάθη, Αθηνά, and Ёж, Ева, Елена, Йорик, Иван, Ирина. Nothing is
left out, so the harm is small.

### For the owner to decide

Each was tried, and none is plainly against README.md or NOTES.md.

1. **Should a full server still let a game master rewind?** With a 256 MB server's memory full,
   rewinds and corrections of a scene of 25,000 reveals got 507, so its secrets stay revealed. Small
   ones worked, and so did dismissing a player and deleting a campaign.
2. **A player who leaves first can't be dismissed, and can come back.** The dismissal gets 404 and
   doesn't withdraw the invitation, so their code still works until the game master replaces it.
3. **A player can pose as someone else.** With `gail` taken, `gаil` with a Cyrillic а can sign up.
   The list of people is all that a game master has to go by when giving out a character.
4. **A password can't be changed, and an account can't be closed.** So whoever learns a game
   master's password can read their secrets for good. A logout ends only its own token.
5. **Should Ł, Ø and Æ count as accented letters?** Łucja and Øystein are listed after Zed.
6. **A refusal's time does depend on a hidden fact,** which NOTES.md allows. Over 1,000 tries each,
   a player's share got its 404 in a median of 243 µs for a hidden fact with 1,996 tellings, 195 µs
   for one with a single telling, and 202 µs for no fact. They'd need its id, as after a rewind.

### What I tried, on the built server

- 20,000 random requests by 32 people in pairs of campaigns, against a model of my own, with 46
  kills: inviting, joining, leaving, dismissing, giving out characters, setting the current scene,
  handouts and shares, with old codes, full tables and the other campaign's ids. All agreed.
- 27 corrections, retractions and rewinds under a limit on file size, or with writes or syncs made
  to fail. Each was saved or changed nothing, as its reply said, and a restart showed the same.
- A data file that was cut in half, emptied, removed or had a bit flipped, and a second server on
  the same folder. Each was refused at startup. A folder reached through a link worked.
- A 256 MB server filled with words, and again with tellings. It restarted, let people log in and
  took writes again once a campaign was deleted.
- Runs of 6,249 retractions from one full fact, and of small corrections across 2,000 facts, from
  one client and from eight. The folder stayed at about 20 MB or less.
- Data from the first release (73b5017), with 98,811 tellings of one fact. Its history was the same,
  and a share, a correction, a retraction and a stamped rewind each took under 0.2 s.
- Odd names, numbers and query strings, a join repeated with its idempotency key after a dismissal,
  and a logout across a kill. The log had no fact's words and no invitation code.
