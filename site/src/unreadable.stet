// A saved register that couldn't be read. It's kept until someone deletes it.
import storage
import ./store

// The store's slot moves a register that it can't read to here, before it saves over it.
const set_aside_key = "register.unread"

pub var is_set_aside = false

// This hears another tab delete it, and the task below notices this tab's own saves.
live watcher = storage.watch(set_aside_key, on.outside_change: look_for_it())

fn look_for_it() {
  @is_set_aside = Storage.get(:local, set_aside_key) is not none
}

task notice_own_saves {
  restart on store.book, store.is_unreadable

  look_for_it()
}

pub fn saved_text() -> Text? {
  Storage.get(:local, if store.is_unreadable { store.register_key } else { set_aside_key })
}

pub fn delete() {
  if Storage.set(:local, set_aside_key, none) { @is_set_aside = false }
}
