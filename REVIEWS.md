# Reviews

## 2027-01-07, of 44a68c6

One narrow bug. I found no wrong answer about who knows what, and no trace of a hidden fact.

### Bug: a rewind ignores a stale stamp if its body is UTF-16 or gzipped

**Input.** Reveal a fact to Ada in scene S10. Preview S10's rewind, which has `canceled` 1, and keep
its stamp. Have Ada tell Bram in S20, so that the stamp is stale. Then send either of these, with
`$gail` and `$c` as in README.md:

```sh
url=127.0.0.1:8080$c/scenes/$s10/rewind; auth="Authorization: Bearer $gail"
echo '{"stamp":"'$stamp'"}' | iconv -t UTF-16 | curl $url -H "$auth" --json @-
echo '{"stamp":"'$stamp'"}' | gzip | curl $url -H "$auth" -H 'Content-Encoding: gzip' --json @-
```

**Right answer.** A refusal that changes nothing. By rule 12 of NOTES.md, an action with its stamp
does exactly what its preview showed, or nothing, and NOTES.md gives 400 for a body that has the word
`stamp` and isn't JSON. In plain UTF-8 this body gets 409 `stale_preview`. A retraction gets 400 for
UTF-16 and 415 for gzip.

**What it did.** It replied 200 with `"tellings":2`, and canceled for good the share that the
preview never showed. It takes an unusual client, or a body that was saved in a UTF-16 file.

### For the owner to decide

Each was tried, and is as README.md, NOTES.md or the ticket has it.

1. **Should a rewind refuse a body that it doesn't understand?** It also goes ahead unchecked, and
   can't be undone, if the field is spelled `Stamp`, or if the JSON is encoded twice or wrapped in
   a list. A retraction gives 400 for a misspelled field. Both ignore `?stamp=` in the URL.
2. **A slip in correcting the current scene shows planned secrets at once.** With a reveal to Ada
   planned at 90, I moved the current scene from 20 to 200. Her player read the fact and passed it
   on, and moving the scene back then got 409 because of that share. A correction has no preview.
3. **Two scenes can pin each other** (NOTES.md's open question). If both are at one time, and each
   has a share of a fact that's revealed in the other, every move of either gets 409. So README's
   "move the other scene" doesn't help, and the game master has to cancel or add a telling.
4. **One game master's corrections slow every campaign, and no quota limits them.** With 8 at once
   on a scene of 98,000 tellings, another campaign's writes waited up to 4.6 s, and with 16, on a
   256 MB server, 11 s. With 1 GB of data, correcting a scene of 8,500 tellings took 3 s and rewrote
   the whole store, even when it sent the values that the scene already had.
5. **Two handouts can name each other as the teller** after a correction, as README.md says. Who
   knows the fact is still right.
6. **A deleted campaign's words linger.** Just after deleting one, its facts' texts were still in the
   data files, which the store may take a day to erase. Repeating a request with its
   `idempotency-key` returned one too.

### What I tried, on the built server

- 300 random stories of 90 steps, against a model of my own, with tied and extreme times and 50
  kills. They had about 4,800 corrections and 1,900 stamped rewinds and retractions. Every status,
  handout, history and preview agreed, in pages as short as one item.
- Malformed bodies, ids and cursors, as the game master, a player and an outsider. A player with the
  game master's cursors. Titles of 200 characters that grow when they're sorted. Repeated
  idempotency keys, corrections at the last byte of the allowance, and odd sign-up codes.
- 450 races: a share against a move, a share against a stamped rewind, and two moves that are each
  allowed alone. Just one of each pair won.
- Campaigns of about 99,000 tellings, in 12 facts and in 2,000. Over 24 kills in the middle of
  corrections, none was half done, and none that was acknowledged was lost.
- Runs of corrections on both sides of the 8,250 tellings at which the route compacts, and from
  clients that hang up. The data folder stayed bounded: at most 255 MB for about 25 MB of data, and
  6.4 GB for 1 GB.
- Data from the build before retractions, which opened, took a correction and kept its history. Both
  sessions in README.md.

I didn't try a full disk, or compare the times that refusals take.
