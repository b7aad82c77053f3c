// The calls that scenes make, and the ways that they read the replies.
import csv
import json
import tasks
import time
import server/scenarios { Reply, TestClient, as_user, move_clock, wait }
import /src/main { finance_token, kiosk_token, sum_time, till_token }

// ## Callers

// With a `key`, the client sends that as the idempotency key of each call.
pub fn client_of(name: Str, token: Str, key: Str? = none) -> TestClient {
  client = as_user(name).with_header("authorization", "Bearer {token}")
  client.with_header("idempotency-key", key else return client)
}

pub fn finance(key: Str? = none) -> TestClient { client_of("ann", finance_token, key) }

pub fn till(key: Str? = none) -> TestClient { client_of("shop", till_token, key) }

pub fn kiosk(key: Str? = none) -> TestClient { client_of("kiosk", kiosk_token, key) }

// ## The clock

pub fn server_time() -> Moment { Moment.from_ms(scenarios.checkpoint().at) }

pub fn start_of(date: Str) -> Moment { time.parse("{date}T00:00:00Z") else panic("that's a date") }

// It keeps the time of day.
pub fn set_date(date: Str) {
  move_clock(start_of(date) - time.date(server_time()).start_of_day())
}

// Days are counted from 2027-03-01.
pub fn date_on(day: Int) -> Text { "{time.date(start_of("2027-03-01") + 24h * day)}" }

// ## Refusals

pub fn is_bad_field(reply: Reply, name: Str) -> Bool {
  reply.status() == 400 and reply.text_at("field") == name
}

pub fn is_unknown_name(reply: Reply, name: Str) -> Bool {
  reply.status() == 400
    and reply.text_at("error") == "unknown_name"
    and reply.text_at("field") == name
}

pub fn is_too_old(reply: Reply) -> Bool {
  reply.status() == 400 and reply.text_at("error") == "activity_too_old"
}

pub fn is_conflict(reply: Reply, code: Str) -> Bool {
  reply.status() == 409 and reply.text_at("error") == code
}

// ## Cards

pub fn new_card(id: Str, state: Str, cents: Int, last_activity: Str) -> Text {
  json.object()
    .put("id", id)
    .put("state", state)
    .put("balance_cents", cents)
    .put("last_activity", last_activity)
    .finish()
}

pub fn is_card(reply: Reply, card: Str) -> Bool { reply.status() == 200 and reply.body == card }

pub fn add_card(id: Str, state: Str, cents: Int, last_activity: Str) -> Reply {
  till().post("/cards", new_card(id, state, cents, last_activity))
}

pub fn import_body(cards: [Text]) -> Text { "\{\"cards\":[{cards.join(",")}]}" }

pub fn import_cards(cards: [Text]) -> Reply { till().post("/imports", import_body(cards)) }

pub fn cents_body(cents: Int) -> Text { json.object().put("cents", cents).finish() }

pub fn redeem(id: Str, cents: Int, by: TestClient = till()) -> Reply {
  by.post("/cards/{id}/redemptions", cents_body(cents))
}

pub fn void(id: Str, cents: Int, by: TestClient = till()) -> Reply {
  by.post("/cards/{id}/voids", cents_body(cents))
}

pub fn reload(id: Str, cents: Int, by: TestClient = till()) -> Reply {
  by.post("/cards/{id}/reloads", cents_body(cents))
}

pub fn state_body(state: Str) -> Text { json.object().put("state", state).finish() }

pub fn move_owner(id: Str, state: Str) -> Reply {
  till().put("/cards/{id}/state", state_body(state))
}

pub fn balance_of(id: Str) -> Int { finance().get("/cards/{id}").int_at("balance_cents") }

pub fn activity_of(id: Str) -> Reply { finance().get("/cards/{id}/activity") }

pub fn entry_at(page: Reply, index: Int) -> Text {
  at = "activity.{index}"
  what = "{page.text_at("{at}.kind")} of {page.int_at("{at}.cents")} by {page.text_at("{at}.by")}"
  "{what} leaves {page.int_at("{at}.balance_cents")} in {page.text_at("{at}.state")}"
}

// ## Totals

// A view's totals that aren't zero, each as "CA under_1_year 500".
pub fn totals_in(view: Reply) -> List<Text> {
  report = json.parse(view.body)
  var lines = List<Text>(), all_cents = 0
  for line in report.at("totals").items() {
    cents = line.at("cents").int()
    all_cents += cents
    if cents != 0 {
      lines.push("{line.at("state").text()} {line.at("bucket").text()} {cents}")
    }
  }

  expect report.at("cents").int() == all_cents
  lines
}

pub fn totals(query: Str = "") -> List<Text> { totals_in(finance().get("/totals{query}")) }

pub data SheetRow is csv.Csv { state: Text, bucket: Text, cents: Int }
pub SheetRow is json.Json

pub fn totals_in_sheet(sheet: Reply) -> List<Text> {
  rows = csv.decode<SheetRow>(sheet.body, ',')
  rows.filter(row => row.cents != 0).map(row => "{row.state} {row.bucket} {row.cents}")
}

// Asks for `path`, and calls `meanwhile` once that many totals have been added up. It's for scenes
// that are run by `with_slow_sums`.
pub fn view_during(path: Str, summed: Int, meanwhile: fn()) -> Reply {
  (done_at, (view, answered_at)) = tasks.all(
    () => {
      wait(sum_time * summed + sum_time / 2)
      meanwhile()
      Clock.monotonic()
    },
    () => (finance().get(path), Clock.monotonic()),
  )

  expect view.status() == 200 and done_at < answered_at
  view
}

// The last four states have no cards. They keep the view adding up while a scene changes cards.
pub const long_view = "/totals?state=CA&state=NY&state=WY&state=GU&state=PR&state=VI"

// ## What's due, and filings

pub const june_30 = "2026-06-30"

pub fn set_period(state: Str, years: Int) -> Reply {
  finance().put("/dormancy/{state}", json.object().put("years", years).finish())
}

// How many cards are due to the state, and their cents.
pub fn due(state: Str, cutoff: Str = june_30) -> (Int, Int) {
  view = finance().get("/due?cutoff={cutoff}&state={state}")
  (view.int_at("due.0.cards"), view.int_at("due.0.cents"))
}

// A sheet's rows, after the heading that it has to have.
pub fn rows_under(heading: Str, sheet: Reply) -> List<Text> {
  expect sheet.status() == 200 and sheet.header("content-type") == "text/csv; charset=utf-8"
  lines = sheet.body.trim_prefix("\u{feff}").lines()
  expect lines[0] == heading
  lines[1..].map(line => "{line}")
}

fn cards_in(sheet: Reply) -> List<Text> { rows_under("id,last_activity,cents", sheet) }

pub fn due_cards(state: Str, cutoff: Str = june_30) -> List<Text> {
  cards_in(finance().get("/due/{state}/cards.csv?cutoff={cutoff}"))
}

pub fn filing_body(state: Str, cents: Int, cutoff: Str = june_30) -> Text {
  json.object().put("state", state).put("cutoff", cutoff).put("cents", cents).finish()
}

pub fn file(state: Str, cents: Int, cutoff: Str = june_30, by: TestClient = finance()) -> Reply {
  by.post("/filings", filing_body(state, cents, cutoff))
}

pub fn filed_cards(id: Int) -> List<Text> { cards_in(finance().get("/filings/{id}/cards.csv")) }
