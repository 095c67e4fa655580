// The store drops a change that keeps another writer waiting for 10 s, and a large merge can take
// longer. So while one is applied, the other writes wait here, and not in the store.
import error
import tasks

// Long enough for the writes that are under way to finish, unless they're slow uploads.
const grace = 2s

const resumed = tasks.Notify.new()

pub type Switch { is_on: Bool = false }

pub fn Switch.new() -> Switch { Switch {} }

fn Switch.is_off(self) -> Bool { not @is_on }

// Returns false if it was on already.
fn Switch.turn_on(edit self) -> Bool { not replace(edit @is_on, true) }

fn Switch.turn_off(edit self) {
  @is_on = false
  resumed.wake_all()
}

pub locked port Pause = Switch { is_off, turn_on, turn_off }

// The pause lasts as long as this does, however the request ends.
unique type Paused {} cleanup Pause.turn_off()

// Every route that writes has to call this first, or a claim in main.stet fails.
pub fn wait_for_turn() {
  if not resumed.wait_until(test: () => Pause.is_off()) { fail gave_up() }
}

pub fn with_others_waiting<T: Owned>(long_write: fn() -> T fails error.Error) -> T {
  next = resumed.wait_for_item(() => if Pause.turn_on() { some(Paused {}) } else { none })
  :ok(_paused) = take next else fail gave_up()
  _ = tasks.sleep(grace)
  long_write()
}

fn gave_up() -> error.Error { error.new(503, "gave up waiting for a large merge") }
