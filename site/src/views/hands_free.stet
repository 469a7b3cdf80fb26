// For someone whose hands are full, there are single keys and a screen that doesn't go to sleep.
import browser
import widgets/shortcuts { Command }
import widgets/toasts
import ../work

type Move = finish | unpick | count

live commands = [
  Command { id: Move.finish, label: "Row done", keys: "n" },
  Command { id: Move.unpick, label: "Unpick", keys: "u" },
  Command { id: Move.count, label: "Count", keys: "c" },
]

var listener = shortcuts.Listener()
var stays_awake = false

pub fn press(key: KeyEvent) {
  // A key that's held down a little too long mustn't skip rows.
  if key.repeat { return }
  move = @listener.press(key, @commands) else return
  key.prevent_default()
  match move {
    :finish => work.finish_row()
    :unpick => work.unpick_row()
    :count => Window.focus("counted")
  }
}

pub view HandsFree() {
  <div class="hands-free muted">
    <label>
      <input type="checkbox" role="switch" checked={edit @stays_awake}/>"Keep the screen on"
    </label>
    for command in @commands key command.label {
      <span class="wide-only">
        <shortcuts.KeyCaps keys={command.keys}/>" {command.label.lower_ascii()}"
      </span>
    }
  </div>
}

var lock: WakeLockSentinel? = none

// The browser drops the lock whenever the page is hidden, so it's taken again on each return.
task hold_screen {
  restart on @stays_awake

  if @lock.take() is some(held) { await held.release() }
  while @stays_awake {
    if Window.is_visible() {
      @lock = await navigator.wake_lock.request() catch _ {
        toasts.show("This browser won't keep the screen on.", kind: :warning)
        @stays_awake = false
        return
      }
    }

    await Window.wait_for(["visibilitychange"])
  }
}
