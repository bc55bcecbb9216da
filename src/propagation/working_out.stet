// Works out the entries of a cell and its rivals, from the saved entries that they read.
import ../consistency
import ../definition { Facts }
import ../effort { Meter }
import ../names { FeedId }
import ../rank
import ../recipe { Recipe }
import ../release { ReleaseId }
import ../state { State }
import ../timeline { Timeline }
import ../view
import ./tracking { is_settled }

pub data Entry { release: ReleaseId, timeline: Timeline }

// Whether this is what the feed's definition makes of the saved entries that it reads.
pub spec fn is_right(state: State, feed: FeedId, found: Entry) -> Bool {
  every time: Moment {
    found.timeline.covers(time)
      == consistency.should_have(state, view.as_saved(), feed, found.release, time)
  }
}

// Returns the rivals' entries, or fails if the meter runs out.
pub fn work_out(
  state: State,
  feed: FeedId,
  known: Recipe?,
  rivals: [ReleaseId],
  edit meter: Meter,
) -> List<Entry> {
  proved require state.feeds.row(feed)?.definition == known?.definition
  proved require if known is some(it) {
    it.feed == feed and if it.definition.has_newest() { rank.is_in_order(state, rivals) }
  }

  claim if succeeds {
    (every entry in result { is_right(state, feed, entry) }) and every id in rivals {
      any entry in result { entry.release == id }
    }
  }

  meter.spend(rivals.size * effort.to_read_cell(known?.definition.term_count() else 0))

  // A feed that's been deleted has nothing.
  current = known else return rivals.map(release => Entry { release, timeline: timeline.empty() })
  var versions = List<Facts>()
  for done, id in rivals {
    invariant versions.size == done and every at in 0..done {
      consistency.are_facts_for(
        versions[at],
        state,
        view.as_saved(),
        current.definition,
        current.feed,
        rivals[at],
      )
    }

    facts = current.facts(state, view.as_saved(), id)
    var spans = facts.picked.spans.size + facts.addon_picked.spans.size
    for _, entry in facts.feeds { spans += entry.spans.size }

    meter.spend(spans + facts.corrections.size * effort.lookup)
    versions.push(facts)
  }

  proof consistency.true_facts_give_the_same(
    versions,
    state,
    view.as_saved(),
    current.definition,
    current.feed,
    rivals,
  )
  entries = current.definition.evaluate_within(versions, edit meter)
  List.filled_by(rivals.size, at => Entry { release: rivals[at], timeline: entries[at] })
}

// Those that aren't what's saved.
pub fn changes_among(state: State, feed: FeedId, found: [Entry]) -> List<Entry> {
  proved require every entry in found { is_right(state, feed, entry) }
  claim every change in result { is_right(state, feed, change) }
  claim every entry in found { is_settled(state, feed, entry.release) or result.has(entry) }

  found.filter(it => it.timeline != state.saved_entry((feed, it.release)))
}
