// These tests run the real server on a simulated network, disk and clock. Each begins on
// 2027-03-01, just after 09:00 UTC.
import json
import server/scenarios { Reply, TestClient, anonymous, as_user, kill, start }

with scenarios

const finance_token = "finance-token-0123456789"
const till_token = "till-token-0123456789"

fn with_server(scene: fn()) {
  scenarios.run(
    main,
    settings: ["FINANCE_TOKENS=ann:{finance_token}", "TILL_TOKENS=shop:{till_token}"],
    scene,
  )
}

fn with_token(name: Str, token: Str) -> TestClient {
  as_user(name).with_header("authorization", "Bearer {token}")
}

fn finance() -> TestClient { with_token("ann", finance_token) }

fn till() -> TestClient { with_token("shop", till_token) }

fn new_card(id: Str, state: Str, cents: Int, last_activity: Str) -> Text {
  json.object()
    .put("id", id)
    .put("state", state)
    .put("balance_cents", cents)
    .put("last_activity", last_activity)
    .finish()
}

fn add_card(id: Str, state: Str, cents: Int, last_activity: Str) -> Reply {
  till().post("/cards", new_card(id, state, cents, last_activity))
}

// ## Adding cards

test "a new card is active today, and its id stays taken after a crash" {
  with_server(() => {
    added = till().post("/cards", `{"id":"a","state":"CA","balance_cents":500}`)
    expect added.status() == 201
    expect added.body == `{"id":"a","state":"CA","balance_cents":500,"last_activity":"2027-03-01"}`

    kill()
    start([])
    expect add_card("a", "NY", 1, "2020-01-01").status() == 409
  })
}

test "a card that makes no sense is refused" {
  with_server(() => {
    expect add_card("", "CA", 1, "2027-03-01").status() == 400
    expect add_card("a/b", "CA", 1, "2027-03-01").status() == 400
    expect add_card("a".repeat(65), "CA", 1, "2027-03-01").status() == 400
    expect add_card("a", "XX", 1, "2027-03-01").status() == 400
    expect add_card("a", "CA", -1, "2027-03-01").status() == 400
    expect add_card("a", "CA", 100_000_001, "2027-03-01").status() == 400
    expect add_card("a", "CA", 1, "2027-02-29").status() == 400
    expect add_card("a", "CA", 1, "2027-03-02").status() == 400
    expect add_card("a".repeat(64), "CA", 100_000_000, "2027-03-01").status() == 201
  })
}

// ## Who may call

fn expect_tills_only(method: Str, path: Str, body: Str, success: Int) {
  expect anonymous().call(method, path, body).status() == 401
  expect with_token("eve", "made-up-token-0123456789").call(method, path, body).status() == 401
  expect finance().call(method, path, body).status() == 403
  expect till().call(method, path, body).status() == success
}

test "only a till can change a card" {
  with_server(() => {
    expect_tills_only("POST", "/cards", new_card("a", "CA", 1, "2027-03-01"), 201)
  })
}

test "the server won't start if one caller is both a till and finance staff" {
  tills = each("shop:{finance_token}", "ann:{till_token}")
  settings = ["FINANCE_TOKENS=ann:{finance_token}", "TILL_TOKENS={tills}"]
  scenarios.run(main, autostart: false, settings: settings, () => {
    expect scenarios.start_command("").wait_for_exit(5s) == 2
  })
}
