// Runs the built server with reads that take about as long as the library's usual limit on CPU
// time. Those have to be answered, just as quicker and slower ones are.
import tasks
import web
import ./helpers/check { check }
import ./helpers/costly_feeds { define_doubling }
import ./helpers/members { Member, join }
import ./helpers/server { start }
import ./helpers/terms { author }

const usual_cpu_limit = 250ms

// Gives the reader a page of megabytes, which takes a while to send once it has been worked out.
fn fill_a_page(reader: Member) {
  ann = join("ann")
  _ = tasks.map_index(200, max_tasks: 16, version => ann.post(version))
  for curator in [join("l".repeat(40)), join("r".repeat(40))] {
    for number in 0..99 {
      name = number.zero_pad(40)
      curator.define(name, author(ann.name))
      reader.subscribe(curator, name)
    }
  }
}

fn time_a_page(reader: Member) -> Duration {
  began = Clock.monotonic()
  sent = reader.api.send("/inbox?limit=200", web.Request {})
  took = Clock.monotonic() - began
  check(sent.status() == some(200), "a read that takes {took} is answered")
  took
}

fn main() {
  server = start()
  (reader, bo) = (join("reader"), join("bo"))
  fill_a_page(reader)

  // This feed is too long to save, so each of Bo's releases makes every read a little slower.
  define_doubling(bo, author(bo.name), 12)
  reader.subscribe(bo, "f12")

  // Bo posts and withdraws so as to keep the reads near the limit, however fast the machine is.
  var releases = List<Text>(), version = 0, slower_reads = 0
  while slower_reads < 30 {
    if time_a_page(reader) < usual_cpu_limit + 5ms {
      version += 1
      releases.push(bo.post(version))
    } else {
      slower_reads += 1
      if releases.pop() is some(release) { bo.withdraw(release) }
    }
  }

  server.stop()
}
