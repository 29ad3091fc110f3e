// Keeps a tab from saving over what it hasn't heard of. Each tab reads its own copy of the storage,
// which can be many seconds behind, even just after a reload. A cookie is the same in every tab at
// once. So the saves are counted in both, and a tab is behind while the storage's count is lower.
import browser

const count_key = "saves"

// `begun` is the cookie's count, which includes a save that's still being made.
data Counts { heard: Int, begun: Int }

// Every port of a host has the same cookies, but a storage of its own.
fn cookie_prefix() -> Text {
  "{count_key}-{window.location.origin.replace(":", "-").replace("/", "")}="
}

fn read_counts() -> Counts {
  (cookies, prefix) = (document.cookie, cookie_prefix())
  begun = cookies.split(';').list().filter_map(it => it.trim().strip_prefix(prefix)?.to_int())
  Counts { heard: Storage.get(:local, count_key)?.to_int() else 0, begun: begun.max() else 0 }
}

fn announce(begun: Int) {
  document.cookie = "{cookie_prefix()}{begun}; path=/; samesite=strict"
}

// While the counts are just these, the saves that are missing will never come.
var lost: Counts? = none

// A crash can lose a save that was counted, and so can clearing the storage.
task give_up_on_lost_saves {
  at_first = read_counts()
  if 0 < at_first.heard < at_first.begun {
    // One long wait could end while the tab is busy or frozen, with the saves still on their way.
    for _ in 0..20 { await sleep(100ms) }
  }

  if read_counts() == at_first { @lost = at_first }
}

fn is_behind(counts: Counts) -> Bool { counts.heard < counts.begun and @lost != counts }

// Runs `save`, which may write under `key`. If this tab is behind, it returns none instead.
pub fn take_turn<R: Owned>(key: Str, save: fn() -> R) -> R? {
  counts = read_counts()
  if is_behind(counts) { return none }

  // A large register takes long enough to save that someone could act in another tab meanwhile.
  count = max(counts.heard, counts.begun) + 1
  announce(count)
  before = Storage.get(:local, key)
  outcome = save()

  // Writes reach the other tabs in order, so one that has this count has the save too.
  if Storage.get(:local, key) == before {
    announce(counts.begun)
  } else if not Storage.set(:local, count_key, "{count}") {
    @lost = Counts { ..counts, begun: count }
  }

  outcome
}
