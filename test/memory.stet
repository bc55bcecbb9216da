// Runs the built server with little memory.
import exec
import tasks
import ./members { author, check, feed, join, start }

// The vandal's feeds have 64 stays for each of 5,000 releases, which would take gigabytes to save.
fn withstand_hoarding() {
  server = start([
    exec.EnvVar { name: "STET_MEMORY", value: "512M" },
    exec.EnvVar { name: "DATA", value: "small" },
  ])

  (victim, vandal) = (join("victim"), join("vandal"))
  _ = tasks.map_index(4_999, max_tasks: 16, version => victim.post(version))
  vandal.define_doubling(author(victim.name), 6)
  for number in 7..100 { _ = vandal.try_define("{number}", feed("vandal/6")) }
  _ = tasks.sleep(8s)  // for the background work

  release = victim.post(5_000)
  join("newcomer").define("all", author(victim.name))
  check(vandal.entries("99")[0].release.id == release, "the vandal's last feed is up to date")
  check(exec.stop(server, :term, 20s) is :exited(0), "the server stops cleanly")
}

fn main() { withstand_hoarding() }
