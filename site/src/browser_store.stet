// Writing to the browser's storage, which may refuse.
import widgets/toasts

var has_been_refused = false

// Returns false if the browser refuses, and says so the first time.
pub fn write(key: Str, text: Str) -> Bool {
  if Storage.set(:local, key, text) { return true }
  if not replace(edit @has_been_refused, true) {
    toasts.show("This browser won't store anything, so the town won't be kept.", kind: :warning)
  }

  false
}
