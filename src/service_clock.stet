// The service's clock, which stands still while the machine's is behind it.
//
// A delay ends without any change being saved. So if time only kept up with the last change,
// setting the machine's clock back would take a release out of an inbox that had already shown it.
import tasks
import server/http
import server/rules
import ./state { database }

// Only `read` makes one, so a route can't use the machine's clock by mistake.
pub type Reading { pub readonly time: Moment }

pub fn read() -> Reading { Reading { time: Latest.advance(Clock.now()) } }

// The latest reading on any core.
pub locked port Latest = Mark { advance, get }

pub type Mark { time: Moment = Moment.epoch() }

pub fn Mark.new() -> Mark { Mark {} }

const advanced = tasks.Notify.new()

fn Mark.advance(edit self, clock: Moment) -> Moment {
  claim result == @time and result == max(old @time, clock)

  @time = max(@time, clock)
  advanced.wake_all()
  @time
}

fn Mark.get(self) -> Moment { @time }

const save_interval = 1s

pub fn add_jobs(edit router: http.Router<Text>) { router.background(() => keep_saved()) }

// Saves the latest reading if no change has, so that it also outlasts a restart.
fn keep_saved() {
  while not tasks.is_canceled() and advanced.wait_until(forever, is_unsaved) {
    _ = tasks.sleep(save_interval)
    if not is_unsaved() { continue }

    reading = read()
    tasks.uncanceled(10s, () => {
      _ = database.change(rules.no_caller(), (state, tx) => state.date_change(tx, reading))
    })
  }
}

fn is_unsaved() -> Bool { Latest.get() > database.state().last_change }
