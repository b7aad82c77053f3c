// Redemptions and reloads, and the history that they leave.
import tasks
import server/scenarios { Reply, kill, start }
import /src/main { with_server }
import ./setups { with_4000_cents_due_in_ny }
import ./steps {
  activity_of, add_card, balance_of, entry_at, finance, is_bad_field, kiosk, redeem, reload, till,
}
import ./writes { TillWrite }

with scenarios

// ## Redemptions and reloads

test "a redemption or a reload changes the balance and resets the age" {
  with_server(() => {
    for id in ["a", "b"] { _ = add_card(id, "CA", 500, "2020-01-01") }
    expect redeem("a", 500).body
      == `{"id":"a","state":"CA","balance_cents":0,"last_activity":"2027-03-01"}`
    expect reload("b", 1).body
      == `{"id":"b","state":"CA","balance_cents":501,"last_activity":"2027-03-01"}`
    expect (balance_of("a"), balance_of("b")) == (0, 501)
  })
}

test "a refused redemption or reload leaves the card as it was" {
  with_server(() => {
    added = add_card("a", "CA", 500, "2020-01-01")
    overdrawn = redeem("a", 501)
    expect overdrawn.status() == 409 and overdrawn.contains("insufficient_balance")
    overfilled = reload("a", 99_999_501)
    expect overfilled.status() == 409 and overfilled.contains("balance_too_large")
    for cents in [0, -1, 100_000_001, Int.min_value()] {
      expect redeem("a", cents).status() == 400 and reload("a", cents).status() == 400
    }

    expect redeem("b", 1).status() == 404 and reload("b", 1).status() == 404
    expect till().get("/cards/b").status() == 404
    expect till().get("/cards/a").body == added.body
  })
}

test "when three tills want more than a card holds, only two get it" {
  with_server(() => {
    _ = add_card("a", "CA", 500, "2020-01-01")
    statuses = simulate(only: [], () => tasks.map_index(3, _ => redeem("a", 200).status()))
    expect statuses.sorted() == [200, 200, 409]
    expect balance_of("a") == 100
  })
}

// ## Activity

test "a card's activity is listed newest first, in pages" {
  with_server(() => {
    for id in ["a", "ab"] { _ = add_card(id, "CA", 500, "2020-01-01") }
    _ = (redeem("a", 200), redeem("a", 999), reload("a", 50))
    kill()
    start([])

    first = finance().get("/cards/a/activity?limit=2")
    expect first.int_at("activity.size") == 2
    expect entry_at(first, 0) == "reload of 50 by shop leaves 350 in CA"
    expect entry_at(first, 1) == "redemption of -200 by shop leaves 300 in CA"
    expect first.text_at("activity.0.at").starts_with("2027-03-01T09:")

    rest = finance().get("/cards/a/activity?limit=2&from={first.text_at("next")}")
    expect rest.int_at("activity.size") == 1 and rest.json_at("next") == "null"
    expect entry_at(rest, 0) == "opening of 500 by shop leaves 500 in CA"
    expect finance().get("/cards/b/activity").status() == 404
  })
}

fn balances_in(page: Reply) -> List<Int> {
  List.filled_by(page.int_at("activity.size"), i => page.int_at("activity.{i}.balance_cents"))
}

test "a page has 50 entries or up to 200, and is the first if `from` makes no sense" {
  with_4000_cents_due_in_ny(() => {
    for _ in 0..50 { expect redeem("a", 1).status() == 200 }
    first = activity_of("a")
    expect balances_in(first) == List.filled_by(50, i => 3950 + i)
    rest = finance().get("/cards/a/activity?from={first.text_at("next")}")
    expect rest.int_at("activity.size") == 1 and rest.json_at("next") == "null"
    expect entry_at(rest, 0) == "opening of 4000 by shop leaves 4000 in NY"

    whole = finance().get("/cards/a/activity?limit=200")
    expect balances_in(whole) == List.filled_by(51, i => 3950 + i)
    for limit in [0, 201] {
      expect is_bad_field(finance().get("/cards/a/activity?limit={limit}"), "limit")
    }

    expect finance().get("/cards/a/activity?from=zzz").body == first.body
  })
}

test "every write is recorded in the name of the till that sent it" {
  kind = each(TillWrite.all)
  kind.with_card(() => {
    expect kind.write.send_as(kiosk()).status() == kind.status
    id = if kind is :add | :batch { "b" } else { "a" }
    expect finance().get("/cards/{id}/activity").text_at("activity.0.by") == "kiosk"
  })
}
