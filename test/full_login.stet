// Runs the built server with a full store, and an author who has to log in to withdraw a release.
import tasks
import ./helpers/costly_feeds { define_doubling }
import ./helpers/full_store { join_fillers, longest_tags, post_until_full }
import ./helpers/members { join, log_in }
import ./helpers/server { start_small }
import ./helpers/terms { any_of, author, feed }

// What takes most of the room, before posts take the rest.
type Filling = posts | entries | definitions | corrections

// Goes on until it's refused, or until there's more than enough.
fn fill(filling: Filling) {
  vandal = join("vandal")
  match filling {
    :posts => {}
    :entries => {
      // The background saves 64 stays of each of these for every feed.
      define_doubling(vandal, author("vandal"), 6)
      _ = tasks.map_index(100, max_tasks: 16, version => vandal.post(version))
      for number in 7..100 { _ = vandal.try_define("{number}", feed("vandal/f6")) }
    }
    :definitions => {
      long = join("l".repeat(40))
      long.define(long.name, `"picks"`)
      widest = any_of(List.filled(99, feed("{long.name}/{long.name}")))
      curators = List.filled_by(60, number => join("curator{number}"))
      _ = tasks.map(
        curators,
        max_tasks: 4,
        curator => for number in 0..100 {
          if curator.try_define("{number}", widest).status != 201 { break }
        },
      )
    }
    :corrections => {
      releases = tasks.map_index(4_000, max_tasks: 16, version => vandal.post(version))
      _ = tasks.map(
        releases,
        max_tasks: 16,
        release => for round in 0..20 {
          if vandal.correct(release, longest_tags(round)) != 200 { break }
        },
      )
    }
  }
}

fn log_in_when_full(data: Setting, memory: Setting, filling: Filling) {
  var server = start_small(data, memory)
  ed = join("ed")
  release = ed.post(1)
  ed.log_out()

  fillers = join_fillers()
  fill(filling)
  post_until_full(fillers)
  log_in("ed").withdraw(release)
  server.kill_and_restart()
  _ = log_in("ed")
  server.stop()
}

fn main() {
  log_in_when_full("posts", "64M", :posts)
  log_in_when_full("entries", "64M", :entries)
  log_in_when_full("definitions", "64M", :definitions)
  log_in_when_full("corrections", "64M", :corrections)

  // These are on either side of the size from which the library keeps memory for a login.
  log_in_when_full("below", "111M", :posts)
  log_in_when_full("above", "112M", :posts)
}
