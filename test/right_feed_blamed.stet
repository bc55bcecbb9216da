// Runs the built server with each kind of feed that costs too much, among others that are harmless.
// The costly one has to be blamed, wherever it comes among the subscriptions.
import random
import tasks
import ./helpers/blame { check_refused }
import ./helpers/costly_feeds { define_doubling }
import ./helpers/members { Member, join }
import ./helpers/server { start }
import ./helpers/terms { any_of, author, delay, feed, staggered }

type Kind = many_releases | only_together | slow_to_explain

// Makes the curator's feed "costly", and subscribes the reader to whatever else this kind needs.
// Returns the path that's too expensive.
fn build(kind: Kind, curator: Member, reader: Member) -> Url {
  (source, own) = (author(curator.name), curator.name)
  release = curator.post(0)
  match kind {
    :many_releases => {
      _ = tasks.map_index(2_000, max_tasks: 16, version => curator.post(version + 1))
      define_doubling(curator, source, 13)
      curator.define("costly", feed("{own}/f13"))
      "/inbox"
    }
    :only_together => {
      define_doubling(curator, source, 18)
      curator.define("costly", feed("{own}/f18"))
      for number in 0..70 {
        curator.define("{number}", staggered(12, feed("{own}/f14")))
        reader.subscribe(curator, "{number}")
      }

      "/inbox"
    }
    :slow_to_explain => {
      // These have few enough stays to be saved.
      helper = join("helper")
      define_doubling(helper, source, 6)
      for number in 0..84 {
        helper.define("{number}", delay(number + 1, feed("helper/f6")))
      }

      var nested = any_of(List.filled_by(84, number => feed("helper/{number}")))
      for _ in 0..14 { nested = delay(1, nested) }
      for number in 0..90 { curator.define("{number}", nested) }
      curator.define("costly", any_of(List.filled_by(90, number => feed("{own}/{number}"))))
      "/inbox/why/{release}"
    }
  }
}

// Makes a feed that looks far worse than it is: each of 40 levels reads the one before twice.
fn define_decoy(curator: Member) -> Text {
  _ = curator.post(0)
  define_doubling(curator, author(curator.name), 8)
  var last = "f8"
  for level in 0..40 {
    curator.define("{level}", staggered(2, feed("{curator.name}/{last}")))
    last = "{level}"
  }

  last
}

fn main() {
  server = start()
  var rng = random.new(1)
  decoy = join("m-decoy")
  decoy_feed = define_decoy(decoy)
  for kind in Kind.all {
    (reader, curator) = (join("reader-{kind}"), join("{["a", "z"][rng.below(2)]}-{kind}"))
    path = build(kind, curator, reader)

    // The reader's feed is some way downstream of the cost.
    go_between = join("{["b", "y"][rng.below(2)]}-{kind}")
    var last = "{curator.name}/costly"
    length = 1 + rng.below(20)
    for number in 1..=length {
      go_between.define("{number}", feed(last))
      last = "{go_between.name}/{number}"
    }

    reader.subscribe(go_between, "{length}")
    reader.subscribe(decoy, decoy_feed)
    check_refused(reader, path, last)
  }

  server.stop()
}
