// These tests run the real server on a simulated network, disk and clock. Each begins on
// 2027-03-01, just after 09:00 UTC.
import json
import server/scenarios { Reply, TestClient, anonymous, kill, start }

with scenarios

fn with_server(scene: fn()) { scenarios.run(main, scene) }

fn till() -> TestClient { anonymous() }

fn new_card(id: Str, state: Str, cents: Int, last_activity: Str) -> Text {
  json.object()
    .put("id", id)
    .put("state", state)
    .put("balance_cents", cents)
    .put("last_activity", last_activity)
    .finish()
}

fn add_card(id: Str, state: Str, cents: Int, last_activity: Str) -> Reply {
  till().post("/cards", new_card(id, state, cents, last_activity))
}

// ## Adding cards

test "a new card is active today, and its id stays taken after a crash" {
  with_server(() => {
    added = till().post("/cards", `{"id":"a","state":"CA","balance_cents":500}`)
    expect added.status() == 201
    expect added.body == `{"id":"a","state":"CA","balance_cents":500,"last_activity":"2027-03-01"}`

    kill()
    start([])
    expect add_card("a", "NY", 1, "2020-01-01").status() == 409
  })
}

test "a card that makes no sense is refused" {
  with_server(() => {
    expect add_card("", "CA", 1, "2027-03-01").status() == 400
    expect add_card("a/b", "CA", 1, "2027-03-01").status() == 400
    expect add_card("a".repeat(65), "CA", 1, "2027-03-01").status() == 400
    expect add_card("a", "XX", 1, "2027-03-01").status() == 400
    expect add_card("a", "CA", -1, "2027-03-01").status() == 400
    expect add_card("a", "CA", 100_000_001, "2027-03-01").status() == 400
    expect add_card("a", "CA", 1, "2027-02-29").status() == 400
    expect add_card("a", "CA", 1, "2027-03-02").status() == 400
    expect add_card("a".repeat(64), "CA", 100_000_000, "2027-03-01").status() == 201
  })
}
