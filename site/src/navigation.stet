// Goes from one morning to another, and is all that writes the address or the history.
//
// An address is left as it came while its morning waits at the start with the meddling that it
// asked for. From then on it follows the morning. Even a waiting morning is written down before
// it's copied or left behind, since the address may not name it yet.
import browser
import router
import ./address
import ./player
import ./rules/plan { Seed }

// The meddling in the address that was last opened, and whether it couldn't be used.
data Arrival { meddling: Text?, is_set_aside: Bool }

var arrival = present_arrival()

live is_waiting_as_asked =
  player.phase == :ready and address.spelled_meddling(player.kept_morning) == @arrival.meddling

pub live must_explain_link = @arrival.is_set_aside and player.phase == :ready

fn present_arrival() -> Arrival {
  meddling = address.asked_meddling()
  Arrival { meddling, is_set_aside: meddling is not none and player.is_left_alone }
}

fn write_address() { router.replace(address.of(player.kept_morning)) }

task keep_address {
  run while not @is_waiting_as_asked
  restart on player.seed, player.meddling

  write_address()
}

// The whole address, to copy.
pub fn link() -> Text {
  write_address()
  window.origin + router.url
}

// This is the only way to add a step to the history.
fn move_on_to(next: Seed) {
  write_address()
  player.start_morning(next)
  router.step(address.of(player.kept_morning))
}

pub fn start_another_morning() {
  var other = address.random_seed()
  while other == player.seed { other = address.random_seed() }
  move_on_to(other)
}

pub fn leave_alone() {
  if not player.is_left_alone { move_on_to(player.seed) }
}

// Back from another site may thaw the page as it was, and that sends no popstate.
task follow_history {
  window.on_popstate(_ => open_address())
  window.on_pageshow(event => if event.persisted { open_address() })
  await sleep(forever)
}

fn open_address() {
  player.wait_at_start(address.asked_morning())
  @arrival = present_arrival()
}
