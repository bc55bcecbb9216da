// However feeds are built, a change takes no more than a fixed multiple of its budget. These tests
// count the steps that it really takes, and not the effort that it thinks it has spent.
import random
import ../definition { Definition, Delay, Minus, Tagged }
import ../helpers { steps }
import ../model { feed_id }
import ../picks
import ../release { Release }
import ../releases
import ../state { Feed, State }
import ../timeline
import ../world { World, release_id, time_of }

// A twentieth of the real one, to keep the tests quick.
const budget = Budget { effort: 10_000, batch: 25, max_effort: 200_000 }
const steps_per_effort = 400

const tower = feed_id(4)

fn eds_release(version: Int) -> Release {
  Release {
    author: "ed",
    addon: "rails",
    version: "{version}",
    tags: ["trains"],
    posted_at: time_of(0),
  }
}

// Ed's versions each have many stays in the feeds 0 to 3, which overlap the next version's.
fn with_many_stays(edit rng: random.Rng) -> State {
  (versions, stays) = (1 + rng.below(60), 1 << rng.below(7))
  var state = State {}
  for number in 0..versions {
    state.releases.insert(release_id(number), eds_release(number))
    for input in 0..4 {
      var entry = timeline.empty()
      for stay in 0..stays {
        from = time_of(stay) + (input * versions + number) * 1s
        entry.append(from, from + 10s)
      }

      state.entries.put((feed_id(input), release_id(number)), entry)
    }
  }

  state
}

// A definition over those feeds that may be deep and wide, and that every change concerns.
fn random_tower(edit rng: random.Rng) -> Definition {
  var rule = Definition.feed(feed_id(0))
  kinds = 1 + rng.below(5)
  for _ in 0..rng.below(14) {
    rule = match rng.below(kinds) {
      0 => :newest(rule)
      1 => :any_of([rule, :feed(feed_id(rng.below(4)))])
      2 => :delay(Delay { seconds: 1 + rng.below(3), of: rule })
      3 => :minus(Minus { from: :author("ed"), without: rule })
      else => :tagged(Tagged { tag: "trains", of: rule })
    }
  }

  concerned = Definition.tagged(Tagged { tag: "maps", of: :any_of([:picks, :author("ed")]) })
  :any_of([concerned] + List.filled(1 + rng.below(95 / rule.term_count()), rule))
}

fn check_cost(effort: Int, began: Int) { expect steps() - began <= steps_per_effort * effort }

fn check_changes(seed: u32) {
  var rng = random.new(seed)
  var run = World { budget, state: with_many_stays(edit rng) }
  for change in 0..5 {
    run.model.now += 1
    var began = 0
    run.change(it => {
      match change {
        0 | 4 => it.state.feeds.put(tower, Feed { definition: random_tower(edit rng) })
        1 => it.state.releases.insert("new", eds_release(100))
        2 => _ = releases.correct(edit it.state, "r0", ["maps"], it.now())
        else => picks.pick(edit it.state, tower, :release("r0"), it.now())
      }

      began = steps()  // What's counted is passing the edit on.
    })

    check_cost(budget.effort, began)
    for _ in 0..3 {
      began = steps()
      _ = run.run_job(edit rng)
      check_cost(budget.max_effort, began)
    }
  }
}

test "whatever anyone builds, a route's change is quick, and a job's isn't long" (seed: u32) {
  check_changes(seed)
}

test "a pass over a long timeline is charged for its searches" { check_changes(2_962_751) }
