// Saved work that can't be read stays in its place until the next save, which sets it aside. Either
// way, it takes up room until she discards it.
part of store

// The first piece is set aside under this key, and later ones have a number after it.
const set_aside_prefix = "{saved_key}.unread"

pub live has_unreadable_work = @has_load_failed or @is_any_set_aside

// A live value can't read the storage, so this is looked up again whenever it may have changed.
var is_any_set_aside = not set_aside_keys().is_empty()

fn look_for_set_aside() { @is_any_set_aside = not set_aside_keys().is_empty() }

// Another tab may set work aside or discard it. Declaring this starts it, so it's never read.
live watch_on_other_tabs = storage.watch(set_aside_prefix, on.outside_change: look_for_set_aside())

// That watch doesn't hear this tab's own save.
task watch_this_tab {
  restart on @has_load_failed

  look_for_set_aside()
}

fn set_aside_keys() -> List<Text> {
  Storage.keys(:local).filter(it => it.starts_with(set_aside_prefix))
}

// After a failed save this tab doesn't hear of others, and one may have saved good work since.
fn is_still_in_place() -> Bool {
  @has_load_failed
    and Storage.get(:local, saved_key) is some(text)
    and json.try_decode<Workspace>(text) is none
}

fn discardable_keys() -> List<Text> {
  var keys = set_aside_keys()
  if is_still_in_place() { keys.insert(0, saved_key) }
  keys
}

// If there are several pieces, this is the first of them.
pub fn unreadable_text() -> Text? { Storage.get(:local, try discardable_keys().first()) }

// Frees the room that `shown` takes, and saves what's on the page.
pub fn discard_unreadable(shown: Str) {
  keys = discardable_keys().filter(key => Storage.get(:local, key) == shown)
  if keys.is_empty() { fail Refusal.not_deleted }
  on_the_page = copy @saved.value
  for key in keys { _ = Storage.set(:local, key, none) }
  look_for_set_aside()

  // If it had been set aside, another tab may have saved in its place, and `set` would erase that.
  // A tab that didn't hear of it can't save over that work, and trying would make a new copy.
  if keys.has(saved_key) { @saved.set(on_the_page) } else if not @has_load_failed { save_again() }
}

// The slot saves after any change, even an empty one, so this retries a save that had no room.
fn save_again() {
  @saved.change(_ => {})
}
