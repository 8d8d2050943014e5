// Keeps the data folder in proportion to the data.
//
// A change saves the whole of each ledger that it touches, and the store's own compaction falls
// behind a run of large ones. So those go one at a time, and are counted in a backlog. Once that
// comes to half of what the server holds, the store is compacted in the background, which then
// costs in proportion to what they did. They wait only if they get too far ahead of it.
import error
import semaphore { Semaphore }
import tasks
import server/http { Request, Response, SignedIn }
import server/marks
import ./state { database, State }

// The store doesn't document when it falls behind, so this was found by watching the data folder
// during long runs of changes of one size. It kept up until each saved about 1 MB, and this is half
// of that, for a margin. It's about 4,000 tellings. test/disk.stet watches the folder.
const small_change = 500_000

// A backlog of up to this is left alone however little the server holds, so that a small server
// isn't compacted after every large change. It's a round figure, and isn't critical: in a 12 s run
// of moves of 24,000 tellings, 1 MB was a little slower, and 64 MB was no faster and took more
// disk.
const first_limit = 8_000_000

const backlog_changed = tasks.Notify.new()

pub type Backlog {
  // The line that large changes wait in. There's one for the whole server.
  turn: Semaphore,

  // What large changes have saved since the last compaction began.
  bytes: Int = 0,

  // Past this many bytes, `compact_when_due` either compacts or raises it.
  due_after: Int = first_limit,
}

pub locked port Rewrites = Backlog { handle_turn, has_room, add, overdue_bytes, postpone, clear }

pub fn Backlog.new() -> Backlog { Backlog { turn: Semaphore(1) } }

fn Backlog.handle_turn(edit self, request: semaphore.Request) -> semaphore.Response {
  @turn.handle(request)
}

fn Backlog.is_due(self) -> Bool { @bytes > @due_after }

// How far the backlog may grow while the store is being compacted.
fn Backlog.ceiling(self) -> Int { 2 * @due_after }

// Whether a large change may go ahead now. With no compaction due there's nothing to wait for, so
// one of any size may. Otherwise it has to fit under the ceiling.
fn Backlog.has_room(self, bytes: Int) -> Bool { not @is_due() or @bytes + bytes <= @ceiling() }

fn Backlog.add(edit self, bytes: Int) {
  @bytes += bytes
  backlog_changed.wake_all()
}

fn Backlog.overdue_bytes(self) -> Int? {
  if @is_due() { @bytes } else { none }
}

fn Backlog.postpone(edit self, due_after: Int) {
  @due_after = due_after
  backlog_changed.wake_all()
}

fn Backlog.clear(edit self, compacted: Int) {
  @bytes -= compacted
  @due_after = first_limit
  backlog_changed.wake_all()
}

// A route's change. Once it has checked its caller, and before it edits anything, it has to call
// `will_save`. What comes before that call runs three times for a large change.
pub type Change =
  pure fn(edit State, Attempt) -> Response fails error.Error | TooLarge allowing marks.InTx

// One try at a change. `now` is the time on the real clock, and `most_bytes` is none once a large
// change has its turn.
pub type Attempt { pub readonly now: Moment, most_bytes: Int? }

pub data TooLarge { bytes: Int }

// Stops the change if it will save more bytes of ledgers than this try allows. Finding its size can
// take a pass over the whole campaign, so that's skipped when there's no limit.
pub fn Attempt.will_save(self, size: fn() -> Int) {
  most = @most_bytes else return
  bytes = size()
  if bytes > most { fail TooLarge { bytes } }
}

// Use this in place of `database.write` for a change that rewrites ledgers.
pub fn write(request: Request, caller: SignedIn<Text>, change: Change) -> Response {
  // Its size is found in the write itself, since another could make it large after an earlier look.
  response = try_write(request, caller, change, most_bytes: small_change)
  if response.status != too_early { return response }

  // Large ones go one at a time, or any number could find room before the first was counted.
  semaphore.with_permit_from(
    turn => Rewrites.handle_turn(turn),
    () => write_large(request, caller, change),
  ) catch tasks.CancelReason(_) {
    fail busy()
  }
}

// How `try_write` says that a change was too large. Only a response or an error can come out of
// `database.write`, and a request may write again only if its first try was rolled back and
// rejected. So this has to be an error's status, and no route uses 425 (Too Early). It's never
// sent.
const too_early = 425

fn try_write(
  request: Request,
  caller: SignedIn<Text>,
  change: Change,
  most_bytes: Int?,
) -> Response {
  database.write(request, caller, (state, tx) => {
    change(edit state, Attempt { now: tx.now, most_bytes }) catch TooLarge(_) {
      tx.rollback()
      http.empty(too_early)
    }
  })
}

fn write_large(request: Request, caller: SignedIn<Text>, change: Change) -> Response {
  // It's measured again, since those that were ahead of it may have changed its size.
  bytes = database.read(request, state => size_of(change, state))
  if not backlog_changed.wait_until(forever, () => Rewrites.has_room(bytes)) { fail busy() }
  response = try_write(request, caller, change, most_bytes: none)
  if response.status < 400 { Rewrites.add(bytes) }
  response
}

// Runs the change on a copy, just as far as its `will_save`, where any size stops it.
fn size_of(change: Change, state: State) -> Int {
  var scratch = copy state

  // allow(lost-edit): it stops before it edits anything.
  _ = change(edit scratch, Attempt { now: Moment.epoch(), most_bytes: -1 }) catch TooLarge(it) {
    return it.bytes
  }

  panic("every change calls will_save")
}

fn busy() -> error.Error {
  error.unavailable("a large change didn't get its turn in time")
}

// This runs in the background, so that a large change by itself never waits for it.
pub fn compact_when_due() {
  while backlog_changed.wait_for_item(() => Rewrites.overdue_bytes()) is :ok(bytes) {
    allowed = database.state().stored_bytes() / 2
    if bytes <= allowed {
      // It's put off in steps, so that `due_after` doesn't stay high once campaigns are deleted.
      Rewrites.postpone(min(2 * bytes, allowed))
    } else {
      database.erase_removed_data()
      Rewrites.clear(bytes)
    }
  }
}
