// Starts the real server on a simulated network, disk and clock, for the tests in scenes/. The
// clock starts just after 09:00 UTC on 2027-03-01, and scenes/setups.tests says which set-ups
// change that.
import tasks
import server/cached
import server/scenarios

with scenarios

pub const finance_token = "finance-token-0123456789"
pub const till_token = "till-token-0123456789"
pub const kiosk_token = "kiosk-token-0123456789"

fn with_program(program: concurrent fn() -> u8, scene: fn()) {
  scenarios.run(
    program,
    settings: [
      "FINANCE_TOKENS=ann:{finance_token}",
      "TILL_TOKENS=shop:{till_token},kiosk:{kiosk_token}",
    ],
    scene,
  )
}

pub fn with_server(scene: fn()) { with_program(main, scene) }

// ## Views that take time

// In a scene, adding up takes no time. With this around the real cache, each total that isn't
// cached takes `sum_time`.
type SlowCache {}

pub const sum_time = 50ms

SlowCache is cached.Store {
  forward load
  fn add(self, key: Str, text: Frozen<Text>, ttl: Duration) -> cached.Store.add {
    _ = tasks.sleep(sum_time)
    cached.Store.add(key, text, ttl)
  }
}

fn slow_main() -> u8 {
  with cached.Store = cached.MemoryStore.new(), cached.Store = SlowCache {} { main() }
}

pub fn with_slow_sums(scene: fn()) { with_program(slow_main, scene) }

// ## Settings

test "the server won't start if one caller is both a till and finance staff" {
  tills = each("shop:{finance_token}", "ann:{till_token}")
  settings = ["FINANCE_TOKENS=ann:{finance_token}", "TILL_TOKENS={tills}"]
  scenarios.run(main, autostart: false, settings: settings, () => {
    expect scenarios.start_command("").wait_for_exit(5s) == 2
  })
}

// slow/busy_till.py takes a till past the library's default, which is too slow to do here.
test "a till may use ten million keys a day" {
  expect store_options.max_idempotency_keys_per_caller == 10_000_000
  expect store_options.idempotency_key_ttl == 24h
}
