// The page's notices. There's room for one, so style.css shows only the newest.
import widgets/toasts

const duration = 4s

var newest: Text? = none

pub action say(text: Str) {
  restart if running

  toasts.show(text, duration: duration)
  @newest = "{text}"
  await sleep(duration)
  @newest = none
}

// This is for what may be tried again and again.
pub fn say_once(text: Str) {
  if @newest != text { say(text) }
}
