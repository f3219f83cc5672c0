// The stored data, and the rules that every change to it has to follow.
import unicode
import server/saved_state { Tx }
import server/store

pub type Name = Text
  where not unicode.trim(it).is_empty() and it.char_count() <= 200, "must have 1 to 200 characters"

pub data Event { organizer: Text, name: Name }
pub data EventIndexes { organizer: store.Index<Text> }

pub EventIndexes is store.Indexes<Text, Event> {
  fn add_keys(edit self, _id: Text, event: Event) { @organizer.add(event.organizer) }
}

pub type State {
  pub events: store.Table<Text, Event, store.InMemory, EventIndexes> = store.Table(),
}

pub State is store.Tables

pub const database = saved_state.Database<State>.new()

pub State is saved_state.Stored {
  // This runs after every change, whichever route made it. If a rule is broken, nothing is saved.
  fn rules(before: State, after: State, edit tx: Tx) {
    State { events } = after  // A new table won't compile until it's listed here.

    only_own_events = events.all_old_rows(before.events, event => event.organizer == tx.user_id)
      and events.all_new_values(before.events, event => event.organizer, id => id == tx.user_id)
    tx.guard_rule("only its organizer can change an event", only_own_events)
  }
}
