// Keeps the data folder in proportion to the data.
//
// A change saves the whole of each ledger that it touches, and the store's own compaction falls
// behind a run of changes of over 1 MB. So large ones are counted here, and the store is compacted
// once they add up to half of what it holds. Compacting then costs in proportion to what they did.
import error
import semaphore { Semaphore }
import tasks
import server/http { Request, Response, SignedIn }
import server/marks
import ./state { database, State }

const small_change = 500_000
const first_limit = 8_000_000
const backlog_changed = tasks.Notify.new()

// The bytes that large changes have saved since the last compaction began. Past `limit`
// it's time to see about another, and one that would then go past twice that has to wait for it.
pub type Backlog { turn: Semaphore, bytes: Int = 0, limit: Int = first_limit }

pub locked port Rewrites = Backlog { handle_turn, has_room, add, overdue_bytes, raise_limit, clear }

pub fn Backlog.new() -> Backlog { Backlog { turn: Semaphore(1) } }

fn Backlog.handle_turn(edit self, request: semaphore.Request) -> semaphore.Response {
  @turn.handle(request)
}

fn Backlog.has_room(self, bytes: Int) -> Bool { @bytes <= @limit or @bytes + bytes <= 2 * @limit }

fn Backlog.add(edit self, bytes: Int) {
  @bytes += bytes
  backlog_changed.wake_all()
}

fn Backlog.overdue_bytes(self) -> Int? {
  if @bytes > @limit { @bytes } else { none }
}

fn Backlog.raise_limit(edit self, limit: Int) {
  @limit = limit
  backlog_changed.wake_all()
}

fn Backlog.clear(edit self, compacted: Int) {
  @bytes -= compacted
  @limit = first_limit
  backlog_changed.wake_all()
}

// A route's change. Once it has checked its caller, and before anything else, it has to call
// `will_save`.
pub type Change =
  pure fn(edit State, Attempt) -> Response fails error.Error | TooLarge allowing marks.InTx

// One try at a change. `now` is the time on the real clock.
pub type Attempt { pub readonly now: Moment, most_bytes: Int }

pub data TooLarge { bytes: Int }

// Says how many bytes of ledgers the change will save, and stops it if this try allows fewer.
pub fn Attempt.will_save(self, bytes: Int) {
  if bytes > @most_bytes { fail TooLarge { bytes } }
}

// Use this in place of `database.write` for a change that rewrites ledgers.
pub fn write(request: Request, caller: SignedIn<Text>, change: Change) -> Response {
  // Its size is found in the write itself, since another could make it large after an earlier look.
  response = try_write(request, caller, change, most_bytes: small_change)
  if response.status != too_early { return response }

  // Large ones go one at a time, or any number could find room before the first was counted.
  semaphore.with_permit_from(
    turn => Rewrites.handle_turn(turn),
    () => write_large(request, caller, change),
  ) catch tasks.CancelReason(_) {
    fail busy()
  }
}

// How `try_write` says that a change was too large. Only a response or an error can come out of
// `database.write`, and a request may write again only if its first try was rolled back and
// rejected. So this has to be an error's status, and no route uses 425 (Too Early). It's never
// sent.
const too_early = 425

fn try_write(
  request: Request,
  caller: SignedIn<Text>,
  change: Change,
  most_bytes: Int,
) -> Response {
  database.write(request, caller, (state, tx) => {
    change(edit state, Attempt { now: tx.now, most_bytes }) catch TooLarge(_) {
      tx.rollback()
      http.empty(too_early)
    }
  })
}

fn write_large(request: Request, caller: SignedIn<Text>, change: Change) -> Response {
  // It's measured again, since those that were ahead of it may have changed its size.
  bytes = database.read(request, state => size_of(change, state))
  if not backlog_changed.wait_until(forever, () => Rewrites.has_room(bytes)) { fail busy() }
  response = try_write(request, caller, change, most_bytes: Int.max_value())
  if response.status < 400 { Rewrites.add(bytes) }
  response
}

// Runs the change on a copy, just as far as its `will_save`, where any size stops it.
fn size_of(change: Change, state: State) -> Int {
  var scratch = copy state

  // allow(lost-edit): it stops before it edits anything.
  _ = change(edit scratch, Attempt { now: Moment.epoch(), most_bytes: -1 }) catch TooLarge(it) {
    return it.bytes
  }

  panic("every change calls will_save")
}

fn busy() -> error.Error {
  error.unavailable("a large change didn't get its turn in time")
}

// This runs in the background, so that a large change by itself never waits for it.
pub fn compact_when_due() {
  while backlog_changed.wait_for_item(() => Rewrites.overdue_bytes()) is :ok(bytes) {
    allowed = database.state().stored_bytes() / 2
    if bytes <= allowed {
      // It rises in steps, so that it doesn't stay high once campaigns are deleted.
      Rewrites.raise_limit(min(2 * bytes, allowed))
    } else {
      database.erase_removed_data()
      Rewrites.clear(bytes)
    }
  }
}
