// Runs the built server with a full store, against a member who tries to use up its reserve.
import tasks
import ./helpers/check { check }
import ./helpers/full_store { fill_the_store }
import ./helpers/members { join }
import ./helpers/server { start_small }
import ./helpers/terms { author, minus }

// Each pick that the vandal takes back would add an entry, so none can be passed on.
fn main() {
  server = start_small("taken-back")
  (ann, vandal) = (join("ann"), join("vandal"))
  releases = tasks.map_index(5_000, max_tasks: 16, version => ann.post(version))
  for number in 0..6 { vandal.define("{number}", minus(author("ann"), `"picks"`)) }

  picks = List.filled_by(30_000, at => ("{at % 6}", copy releases[at / 6]))
  _ = tasks.map(picks, max_tasks: 16, ((name, id)) => vandal.pick(name, id))

  bo = join("bo")
  own = bo.post(1)
  bo.define("rest", minus(author("bo"), `"picks"`))
  bo.pick("rest", own)

  fill_the_store()

  // A development build's code takes most of what a full store leaves, so only a few requests fit.
  _ = tasks.map(picks, max_tasks: 3, ((name, id)) => vandal.take_back(name, id))
  bo.take_back("rest", own)
  check(bo.entries("rest").map(entry => copy entry.release.id) == [own], "Bo's feed shows it")
  server.stop()
}
