// Handing the cards that are due over to a state.
import tasks
import server/scenarios { Reply, anonymous, kill, set_disk_fault, start, wait }
import ./setups { add_odd_cards, new_york_cards, with_4000_cents_due_in_ny, with_cards_due }
import ./steps {
  activity_of, add_card, balance_of, due, due_cards, entry_at, file, filed_cards, filing_body,
  finance, import_cards, is_bad_field, is_conflict, is_unknown_name, move_owner, new_card, redeem,
  reload, set_period, till, totals,
}

with scenarios

// ## Filings

test "a filing empties the cards that are due, keeps their ages, and is in their histories" {
  with_cards_due(() => {
    expect totals("?state=NY") == ["NY from_5_years 5000"]
    filed = file("NY", 4300, by: finance(key: "k1"))
    at = filed.text_at("at")
    expect filed.status() == 201 and at.starts_with("2027-01-07T09:")
    expect filed.body
      == `{"id":1,"state":"NY","cutoff":"2026-06-30","years":5,"cards":3,"cents":4300,"at":"`
        + at
        + `","by":"ann"}`
    expect totals("?state=NY") == ["NY from_5_years 700"]
    expect finance().get("/cards/a").body == new_card("a", "NY", 0, "2021-06-30")

    history = activity_of("a")
    expect entry_at(history, 0) == "filing of -4000 by ann leaves 0 in NY"
    expect history.int_at("activity.0.filing") == 1
    expect not history.json_at("activity.1").contains("filing")
    for id in ["empty", "b", "leap", "ca"] { expect activity_of(id).int_at("activity.size") == 1 }
    expect filed_cards(1) == new_york_cards and due("NY") == (0, 0)
  })
}

test "a filing and its list stay as they were, whatever then happens to its cards" {
  with_cards_due(() => {
    first = file("NY", 4300, by: finance(key: "k1"))
    expect file("NY", 4300, by: finance(key: "k1")).body == first.body
    expect is_conflict(file("NY", 4300, by: finance(key: "k2")), "nothing_due")
    expect is_conflict(redeem("a", 1), "insufficient_balance")
    expect reload("a", 500).status() == 200
    expect move_owner("Z", "CA").status() == 200
    _ = set_period("NY", 3)
    kill()
    start([])
    expect finance().get("/filings").json_at("filings") == "[{first.body}]"
    expect filed_cards(1) == new_york_cards

    second = file("NY", 700)
    expect (second.int_at("id"), second.int_at("years"), second.int_at("cards")) == (2, 3, 1)
    expect finance().get("/filings").json_at("filings") == "[{first.body},{second.body}]"
    expect filed_cards(1) == new_york_cards and filed_cards(2) == ["b,2021-07-01,700"]
    expect totals("?state=NY") == ["NY under_1_year 500"]
  })
}

test "a filing is refused if what's due isn't what was approved" {
  with_cards_due(() => {
    _ = (redeem("a", 1), move_owner("c", "TX"))
    before = totals()
    for cents in [4300, 51, 49, 0] { expect is_conflict(file("NY", cents), "due_changed") }
    expect totals() == before and finance().get("/filings").body == `{"filings":[]}`
    expect due("NY") == (1, 50) and due("TX") == (2, 1150)
    expect file("NY", 50).int_at("id") == 1 and balance_of("a") == 3999
  })
}

test "a filing takes the cards that are due now, if they add up to what was approved" {
  with_4000_cents_due_in_ny(() => {
    _ = add_card("b", "CA", 4000, "2020-01-01")
    _ = (redeem("a", 1), move_owner("b", "NY"))
    filed = file("NY", 4000)
    expect filed.status() == 201 and filed.int_at("cards") == 1
    expect filed_cards(1) == ["b,2020-01-01,4000"]
    expect (balance_of("a"), balance_of("b")) == (3999, 0)

    history = till().get("/cards/b/activity")
    expect entry_at(history, 0) == "filing of -4000 by ann leaves 0 in NY"
    expect history.int_at("activity.0.filing") == 1
  })
}

test "a filing's refusals come in order, and today can be its cutoff" {
  with_cards_due(() => {
    early = file("CA", 300, "2027-01-08")
    expect is_bad_field(early, "cutoff") and early.text_at("error") == "future_cutoff"
    expect is_conflict(file("CA", 300), "no_period")
    for cents in [0, 900] {
      expect is_conflict(file("TX", cents, "2023-02-28"), "nothing_due")
    }

    expect file("NY", 5000, "2027-01-07").status() == 201
  })
}

test "a filing that makes no sense is refused" {
  with_cards_due(() => {
    expect is_bad_field(file("XX", 1), "state") and is_bad_field(file("NY", -1), "cents")
    expect is_bad_field(file("NY", 4300, "2026-02-30"), "cutoff")
    expect is_bad_field(finance().post("/filings", `{"state":"NY","cutoff":"2026-06-30"}`), "cents")
    with_years = filing_body("NY", 4300).replace("}", `,"years":5}`)
    expect is_unknown_name(finance().post("/filings", with_years), "years")
  })
}

test "a filing may pass a million dollars, and its list keeps the order and the ids" {
  with_cards_due(() => {
    listed = add_odd_cards() + ["full,2021-01-01,100000000"]
    _ = add_card("full", "TX", 100_000_000, "2021-01-01")
    expect file("TX", 100_000_914).status() == 201 and filed_cards(1) == listed
  })
}

test "only finance staff see filings, and only those that have been made" {
  with_cards_due(() => {
    _ = file("NY", 4300)
    for path in ["/filings", "/filings/1/cards.csv"] {
      expect anonymous().get(path).status() == 401 and till().get(path).status() == 403
      expect is_unknown_name(finance().get("{path}?state=NY"), "state")
    }

    for id in ["9", "2", "0", "-1", "one"] {
      expect finance().get("/filings/{id}/cards.csv").status() == 404
    }

    expect redeem("b", 1, by: finance()).status() == 403
  })
}

// Checks that New York's 4,300 cents have been filed once, or else that nothing has changed.
fn expect_filed(is_filed: Bool) {
  expect finance().get("/filings").int_at("filings.size") == Int(is_filed)
  balances = ["a", "Z", "c", "b"].map(id => balance_of(id))
  if is_filed {
    expect balances == [0, 0, 0, 700] and filed_cards(1) == new_york_cards
  } else {
    expect balances == [4000, 50, 250, 700] and due_cards("NY") == new_york_cards
  }

  expect totals("?state=NY") == ["NY from_5_years {balances.sum()}"]
  expect activity_of("a").int_at("activity.size") == 1 + Int(is_filed)
}

test "when a filing races a redemption, just one of them gets the money" {
  with_cards_due(() => {
    (filed, redeemed) =
      simulate(only: [], () => tasks.all(() => file("NY", 4300), () => redeem("a", 4000)))
    if filed.status() == 201 {
      expect is_conflict(redeemed, "insufficient_balance")
      expect_filed(true)
    } else {
      expect redeemed.status() == 200 and is_conflict(filed, "due_changed")
      expect due("NY") == (2, 300)
    }
  })
}

test "filings that race are made once, under one key or several" {
  is_same_key = each(false, true)
  with_cards_due(() => {
    replies = simulate(only: [], () => tasks.map_index(3, i => {
      file("NY", 4300, by: finance(key: if is_same_key { "key" } else { "key-{i}" }))
    }))

    expect replies.count(reply => reply.status() == 201) == if is_same_key { 3 } else { 1 }
    expect replies.all(reply => reply.status() == 201 or is_conflict(reply, "nothing_due"))
    expect_filed(true)
  })
}

test "whatever fails, a filing is whole or absent, and a retry doesn't repeat it" {
  set_time_limit(120s)
  with_cards_due(() => {
    expect_filed(false)
    first = simulate(() => file("NY", 4300, by: finance(key: "key")))
    expect_filed(first.end is :status(201) or finance().get("/filings").int_at("filings.size") > 0)
    expect file("NY", 4300, by: finance(key: "key")).int_at("id") == 1
    expect_filed(true)
  })
}

// ## Filings under load

const twenty_states = [
  "AL", "AK", "AZ", "AR", "CA", "CO", "CT", "DE", "FL", "GA", "HI", "ID", "IL", "IN", "IA", "KS",
  "KY", "LA", "ME", "MD",
]

fn with_twenty_states_due(scene: fn()) {
  with_4000_cents_due_in_ny(() => {
    for state in twenty_states {
      _ = (set_period(state, 5), add_card(state, state, 100, "2020-01-01"))
    }

    scene()
  })
}

test "twenty filings that are sent at once are all saved" {
  with_twenty_states_due(() => {
    replies = tasks.map(twenty_states, state => file(state, 100))
    expect replies.all(reply => reply.status() == 201)
    expect replies.map(reply => reply.int_at("id")).sorted() == List.filled_by(20, i => i + 1)
    expect finance().get("/totals").int_at("cents") == 4000
  })
}

fn timed(send: fn() -> Reply) -> (Int, Duration) {
  began = Clock.monotonic()
  (send().status(), Clock.monotonic() - began)
}

// In a scene a filing takes no time, so the disk is made slow.
test "tills go between slow filings, and a filing that runs out of time can be sent again" {
  with_twenty_states_due(() => {
    set_disk_fault(:slow(4s))
    (_, answers) = tasks.all(
      () => for _ in 0..8 {
        (status, took) = timed(() => redeem("a", 1))
        expect status == 200 and took < 15s
      },
      () => tasks.map(twenty_states, state => timed(() => {
        file(state, 100, by: finance(key: state).with_timeout(2m))
      })),
    )

    set_disk_fault(:ok)
    expect answers.any(((status, _)) => status == 503)
    for index, state in twenty_states {
      (status, took) = answers[index]
      expect status == 201 or (status == 503 and took >= 60s)
      expect balance_of(state) == if status == 201 { 0 } else { 100 }
      expect file(state, 100, by: finance(key: state)).status() == 201
    }

    expect finance().get("/filings").int_at("filings.size") == 20
  })
}

test "views and lists wait for a large filing, and other reads don't" {
  with_4000_cents_due_in_ny(() => {
    for batch in 0..10 {
      _ = import_cards(List.filled_by(1_000, i => new_card("{batch}-{i}", "NY", 1, "2020-01-01")))
    }

    set_disk_fault(:slow(4s))
    (filed, _) = tasks.all(
      () => file("NY", 14_000),
      () => {
        wait(1s)
        expect balance_of("a") == 4000
        expect tasks.all(() => due("NY"), () => due_cards("NY"), () => totals("?state=NY"))
          == ((0, 0), [], [])
      },
    )

    expect filed.int_at("cards") == 10_001
  })
}
