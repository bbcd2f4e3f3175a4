// Copies text to the clipboard, and tells the player whether that worked.
import widgets/toasts

pub fn copy_and_say(text: Str, done: Str) {
  if await Clipboard.write(text) {
    toasts.show(done, kind: :success)
  } else {
    toasts.show("This browser wouldn’t copy it.", kind: :error)
  }
}
