// Limits what one read of entries or of an explanation may cost, and says which feed to blame.
import error
import runtime
import tasks
import server/http { Request, Response }
import server/saved_state
import ./names { FeedId }
import ./refusal { Refusal, refuse }
import ./state { State }
import ./suspects

const read_limits = tasks.Limits { cpu: :total(4s), memory: 256 << 20 }
const guess_limits = tasks.Limits { ..read_limits, cpu: :total(1s) }

// The search for the feed to blame ends this long after the read began. On a busy server that time
// may be gone already, and the search still gets a little.
const time_to_refuse = 8s
const shortest_search = 1s

// For the routes that call `answer`. These are well above its own limits, so that only those end a
// read. `slow` wouldn't do, since it doesn't cover a request whose CPU time runs out just after the
// read returns.
pub const may_be_slow = http.Options { cpu: 60s, memory: 1 << 30 }

// Returns the reply that `read` makes for all of these feeds, or else a refusal that names one.
pub fn answer(
  request: Request,
  state: Frozen<State>,
  asked: [FeedId],
  read: pure fn(State, [FeedId]) -> Response fails error.Error,
) -> Response {
  claim before refuse(_, body) { body.feeds is some([named]) and asked.has(named) }

  began = Clock.monotonic()
  if attempt(request, state, read_limits, it => read(it, asked)) is some(reply) { return reply }
  if asked.is_empty() {
    fail error.unavailable("there's no memory for even an empty read")
  }

  blamed = if asked.size == 1 {
    copy asked[0]
  } else {
    guesses = attempt(request, state, guess_limits, it => suspects.guess_work(it, asked)) else Map()
    deadline = max(began + time_to_refuse, Clock.monotonic() + shortest_search)
    suspects.costliest(asked, guesses, feed => {
      try_alone(request, state, deadline, it => read(it, [feed]))
    })
  }

  message = "{blamed} costs too much to work out"
  refuse(503, Refusal { error: "too_expensive", message, feeds: [blamed] })
}

fn try_alone(
  request: Request,
  state: Frozen<State>,
  deadline: MonotonicTime,
  read: pure fn(State) -> Response fails error.Error,
) -> suspects.Trial {
  left = deadline - Clock.monotonic()
  if left <= 0s { return :took(0s) }

  before = cpu_time()

  // A read that reaches the deadline fails with 503, and counts for the time that it had.
  may_fit = tasks.limit_waits(
    left,
    () => attempt(request, state, read_limits, read) is not none,
  ) catch error.Error { status: 503, .. } {
    true
  }

  if may_fit { :took(cpu_time() - before) } else { :too_much }
}

fn cpu_time() -> Duration {
  (runtime.read(:cpu_micros) else panic("a native program can read its CPU time")) * 1us
}

// Returns none if the work goes past its limits.
fn attempt<T: Copy + Owned>(
  request: Request,
  state: Frozen<State>,
  limits: tasks.Limits,
  work: pure fn(State) -> T fails error.Error,
) -> T? {
  tasks.isolated(
    limits: limits,
    () => some(saved_state.read(request, state, work)),
  ) catch tasks.StopReport(stop) {
    match stop.reason {
      :cpu => none
      :memory if not stop.out_of_shared_memory or store_is_most_of_memory() => none
      :memory => fail error.unavailable("other requests are using the memory")
      :canceled | :shutdown => fail error.unavailable("the read was canceled")
      :panic => fail error.new(500, "the read panicked")
    }
  }
}

// If it is, a read that ran out of memory wouldn't fit on an idle server either.
fn store_is_most_of_memory() -> Bool {
  (runtime.read(:memory_long_lived) else return false)
    > (runtime.read(:memory_limit) else return false) / 2
}
