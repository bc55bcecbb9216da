// Runs the built server with a full store, and an author who has to log in to withdraw a release.
import exec
import ./full_store { fill_the_store, kill_and_restart, start_small }
import ./members { check, join, log_in }

fn main() {
  server = start_small("posts")
  ed = join("ed")
  release = ed.post(1)
  ed.log_out()

  fill_the_store()
  log_in("ed").withdraw(release)
  restarted = kill_and_restart(server, "posts")
  _ = log_in("ed")
  check(exec.stop(restarted, :term, 20s) is :exited(0), "the server stops cleanly")
}
