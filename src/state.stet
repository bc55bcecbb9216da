// The stored data, and the rules that every change to it has to pass.
import server/saved_state { Tx }
import server/store
import ./names { Name }

pub data MemberIndexes { name: store.Index<Name> }

pub MemberIndexes is store.Indexes<Text, Name> {
  fn add_keys(edit self, _id: Text, name: Name) { @name.add_unique(name) }
}

pub type State {
  // Each member's name, by the id that they sign in as.
  pub members: store.Table<Text, Name, store.InMemory, MemberIndexes> = store.Table(),
}

pub State is store.Tables

pub const database = saved_state.Database<State>.new()

pub State is saved_state.Stored {
  keeps_members = true

  fn rules(before: State, after: State, edit tx: Tx) {
    // A new table won't compile until it's listed here. Give it a rule, or write `name: _`.
    State { members } = after

    // Definitions refer to people by name, so whoever took over a name would take over its readers.
    names_are_fixed =
      members.all_changes(before.members, (id, was, _) => { was is none and id == tx.user_id })

    tx.guard_rule("a member chooses their own name, once", names_are_fixed)
  }
}
