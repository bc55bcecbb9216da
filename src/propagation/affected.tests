import ../definition { Definition, Tagged }
import ../model { feed_id }
import ../release { Release }
import ../state { Feed }
import ../world { time_of }

test "a correction leaves no work for feeds that have no tagged term, or never had the release" {
  var state = State {}
  state.releases.insert("r0", Release {
    author: "ed",
    addon: "rails",
    version: "1",
    posted_at: time_of(0),
  })

  for number, rule in [
    Definition.author("ed"),
    :tagged(Tagged { tag: "trains", of: :author("flo") }),
    :tagged(Tagged { tag: "trains", of: :author("ed") }),
  ] {
    state.feeds.insert(feed_id(number), Feed { definition: rule })
  }

  expect retagged(edit state, "r0", time_of(0), Budget {}) == [(feed_id(2), "r0")]
}
