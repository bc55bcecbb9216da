// Keeps memory free for checking a password, so that a full store locks nobody out.
//
// The library does that itself if the process may have 112 MB. With less, it lets the store grow
// until a password's hash no longer fits, so here the store is counted as full sooner.
import error
import runtime
import tasks
import server/http
import server/rules
import ./state { State, database }

const enough_for_the_library = 112 << 20

// A hash takes 7 MiB. The rest is for running requests, and for what's added before a shortage is
// noticed.
const kept_free = 14 << 20
const check_interval = 20ms

pub data Shortage {}

// Fails with 507, as the library does when it's full, if this change adds data during a shortage.
pub fn check(before: State, after: State) {
  if is_short(before) and growth(before, after) > 0 {
    fail error.new_with_cause(507, "there's no room to save it", :no_memory, code: "memory")
  }
}

fn is_short(state: State) -> Bool { state.shortages.has("memory") }

// About how many keys a change adds, less those that it removes. A row that can be long counts for
// each of its parts, and an entry for more than the waiting cell that it replaces. A rebuild or a
// search doesn't count, since it's one small row, and may be needed to free more.
fn growth(before: State, after: State) -> i128 {
  after.members.total_change(before.members, _ => 1)
    + after.releases.total_change(before.releases, _ => 1)
    + after.corrections.total_change(before.corrections, made => made.size)
    + after.feeds.total_change(before.feeds, feed => {
      feed.definition.term_count() + feed.description.size / 50
    })
    + after.picks.total_change(before.picks, picked => picked.spans.size)
    + after.addon_picks.total_change(before.addon_picks, picked => picked.spans.size)
    + after.subscriptions.total_change(before.subscriptions, _ => 1)
    + after.entries.total_change(before.entries, entry => 2 * entry.spans.size)
    + after.backlog.total_change(before.backlog, _ => 1)
}

pub fn add_jobs(edit router: http.Router<Text>) {
  limit = runtime.read(:memory_limit) else return
  if limit >= enough_for_the_library { return }

  // The library's own limit on data is three quarters.
  most = max(limit / 4 * 3 - kept_free, limit / 2)
  router.background(() => watch(most))
}

// A change can't ask how much memory is used, so this keeps the answer in the state.
fn watch(most: Int) {
  while not tasks.is_canceled() {
    is_over = (runtime.read(:memory_long_lived) else panic("the limit could be read")) > most
    if is_over != is_short(database.state()) {
      database.change(rules.no_caller(), (state, tx) => {
        tx.allow_when_full()
        if is_over {
          state.shortages.put("memory", Shortage {})
        } else {
          state.shortages.remove("memory")
        }
      })
    }

    _ = tasks.sleep(check_interval)
  }
}
