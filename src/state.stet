// The stored data, and the rules that every change to it has to pass.
import server/saved_state { Tx }
import server/store { InMemory, Index, Table }
import ./names { Name }
import ./release { Release, ReleaseId, Version }

pub data MemberIndexes { name: Index<Name> }

pub MemberIndexes is store.Indexes<Text, Name> {
  fn add_keys(edit self, _id: Text, name: Name) { @name.add_unique(name) }
}

pub data ReleaseIndexes { author: Index<Name>, version: Index<(Name, Name, Version)> }

pub ReleaseIndexes is store.Indexes<ReleaseId, Release> {
  fn add_keys(edit self, _id: ReleaseId, release: Release) {
    @author.add(release.author)
    @version.add_unique((release.author, release.addon, release.version))
  }
}

pub type State {
  // Each member's name, by the id that they sign in as.
  pub members: Table<Text, Name, InMemory, MemberIndexes> = Table(),
  pub releases: Table<ReleaseId, Release, InMemory, ReleaseIndexes> = Table(),
  last_change: Moment = Moment.epoch(),
}

pub State is store.Tables

pub const database = saved_state.Database<State>.new()

// The time to read or change feeds at. It's never before a saved change, so setting the machine's
// clock back can't undo a withdrawal.
pub fn State.now(self, clock: Moment) -> Moment { max(clock, @last_change) }

// The name of the member that a signed-in route's change is for.
pub fn State.writer(self, tx: Tx) -> Name {
  @members.get(tx.user_id) else panic("every member was given a name as they signed up")
}

pub State is saved_state.Stored {
  keeps_members = true

  fn add_to_change(before: State, edit after: State, edit tx: Tx) {
    after.last_change = before.now(tx.now)
  }

  fn rules(before: State, after: State, edit tx: Tx) {
    // A new table won't compile until it's listed here. Give it a rule, or write `name: _`.
    State { members, releases, last_change: _ } = after
    writer = before.members.get(tx.user_id)

    // Definitions refer to people by name, so whoever took over a name would take over its readers.
    names_are_fixed =
      members.all_changes(before.members, (id, was, _) => was is none and id == tx.user_id)
    tx.guard_rule("a member chooses their own name, once", names_are_fixed)

    only_author = releases.all_changes(before.releases, (_, _, row) => {
      row is some(release) and writer == release.author
    })

    tx.guard_rule("only its author posts or withdraws a release", only_author)

    // Curators vouch for a release as it was when they picked it.
    only_withdrawn = releases.all_changes(before.releases, (_, was, row) => match (was, row) {
      (none, _) => true
      (some(_), none) => false
      (some(earlier), some(later)) => earlier == Release { ..later, withdrawn_at: none }
    })

    tx.guard_rule("a release never changes, except to be withdrawn for good", only_withdrawn)
  }
}
