// Delays, as time passes and as the machine's clock is set back.
import server/scenarios { TestClient, day, kill, move_clock, power_loss, start, wait }
import ../main { with_server }
import ./client {
  curator_with_picks, define, entries_of, inbox_of, pick, post_release, subscribe, take_back,
  two_of_three,
}

// Ann subscribes to "ann/late", which has her picks after an hour's delay.
fn waiting_for_own_picks() -> TestClient {
  ann = curator_with_picks("ann")
  expect define(ann, "late", `{"delay":{"seconds":3600,"of":{"feed":"ann/picks"}}}`).status() == 201
  subscribe(ann, "ann/late")
  ann
}

test "two of these three, minus that one, after a week's delay" with scenarios {
  with_server(() => {
    (ann, bo) = (curator_with_picks("ann"), curator_with_picks("bo"))
    (cy, di) = (curator_with_picks("cy"), curator_with_picks("di"))
    expect define(ann, "safe", two_of_three).status() == 201
    id = post_release(ann, "1")
    expect pick(ann, "picks", id).status() == 204
    wait(day)
    expect pick(bo, "picks", id).status() == 204

    // It keeps two votes throughout, though they aren't the same two.
    wait(day)
    expect pick(cy, "picks", id).status() == 204 and take_back(ann, "picks", id).status() == 204
    wait(6 * day - 1m)
    expect entries_of("ann/safe").is_empty()

    // The delay ends while the server is down.
    kill()
    wait(1m)
    start([])
    expect entries_of("ann/safe") == [id]

    // A feed that's defined later agrees at once.
    expect define(bo, "safe", two_of_three).status() == 201
    expect entries_of("bo/safe") == [id]

    expect pick(di, "picks", id).status() == 204
    expect entries_of("ann/safe").is_empty() and entries_of("bo/safe").is_empty()
  })
}

test "a release whose delay has ended stays, even if the clock is set back" with scenarios {
  with_server(() => {
    ann = waiting_for_own_picks()
    id = post_release(ann, "1")
    expect pick(ann, "picks", id).status() == 204
    wait(2h)
    expect inbox_of(ann) == [id]
    move_clock(-90m)
    expect inbox_of(ann) == [id] and entries_of("ann/late") == [id]
    for path in ["/inbox/why/{id}", "/feeds/ann/late/why/{id}"] {
      expect ann.get(path).json_at("present") == "true"
    }

    wait(2s)
    power_loss()
    start([])
    expect inbox_of(ann) == [id]
  })
}

test "a delay stands still while the clock catches up, and isn't cut short" with scenarios {
  with_server(() => {
    ann = waiting_for_own_picks()
    id = post_release(ann, "1")
    wait(5h)
    expect inbox_of(ann).is_empty()
    move_clock(-3h)
    expect pick(ann, "picks", id).status() == 204
    expect entries_of("ann/picks") == [id] and inbox_of(ann).is_empty()

    wait(3h + 59m)
    expect inbox_of(ann).is_empty()
    wait(2m)
    expect inbox_of(ann) == [id]
  })
}

test "taking a pick back restarts its delay, even while the clock is catching up" with scenarios {
  with_server(() => {
    ann = waiting_for_own_picks()
    id = post_release(ann, "1")
    expect pick(ann, "picks", id).status() == 204
    wait(2h)
    expect inbox_of(ann) == [id]
    move_clock(-30m)
    expect take_back(ann, "picks", id).status() == 204 and inbox_of(ann).is_empty()
    wait(10m)
    expect pick(ann, "picks", id).status() == 204
    expect inbox_of(ann).is_empty()

    wait(20m + 59m)
    expect inbox_of(ann).is_empty()
    wait(2m)
    expect inbox_of(ann) == [id]
  })
}
