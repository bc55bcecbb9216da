// Makes many feeds with one definition, and reads them all.
import tasks
import ./members { Member, join }

// Each of the curators has `count` feeds, named by number from 0.
pub type ManyFeeds { curators: List<Member>, count: Int }

pub fn define_many(curators: [Member], count: Int, rule: Str) -> ManyFeeds {
  _ = tasks.map(curators, curator => for number in 0..count { curator.define("{number}", rule) })
  ManyFeeds { curators, count }
}

pub fn define_2000_feeds(rule: Str) -> ManyFeeds {
  define_many(List.filled_by(20, number => join("curator{number}")), 100, rule)
}

// Whether every feed has just these releases, in this order.
pub fn ManyFeeds.all_have(self, releases: [Text]) -> Bool {
  @curators.all(curator => every number in 0..@count {
    curator.entries("{number}").map(entry => copy entry.release.id) == releases
  })
}
