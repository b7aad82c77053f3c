// Undoing a card's latest redemption.
import tasks
import server/scenarios { kill, move_clock, start }
import ./setups { card_due_in_ny, with_4000_cents_due_in_ny }
import ./steps {
  activity_of, add_card, balance_of, due, entry_at, file, filed_cards, finance, is_bad_field,
  is_card, is_conflict, kiosk, move_owner, new_card, redeem, reload, till, totals, void,
}

with scenarios

test "a void puts the cents and the age back, so that the card is due again" {
  with_4000_cents_due_in_ny(() => {
    _ = redeem("a", 1500)
    expect totals("?state=NY") == ["NY under_1_year 2500"] and due("NY") == (0, 0)
    before = activity_of("a")

    expect is_card(void("a", 1500), card_due_in_ny)
    expect totals("?state=NY") == ["NY from_5_years 4000"] and due("NY") == (1, 4000)
    history = activity_of("a")
    expect history.int_at("activity.size") == 3
    expect entry_at(history, 0) == "void of 1500 by shop leaves 4000 in NY"
    for i in 0..2 {
      expect history.json_at("activity.{i + 1}") == before.json_at("activity.{i}")
    }

    expect file("NY", 4000).status() == 201
  })
}

test "another till can void a redemption after a restart, but only once" {
  with_4000_cents_due_in_ny(() => {
    _ = redeem("a", 4000)
    kill()
    start([])
    for _ in 0..2 {
      expect is_card(void("a", 4000, by: kiosk(key: "v1")), card_due_in_ny)
    }

    expect is_conflict(void("a", 4000, by: kiosk(key: "v2")), "nothing_to_void")
    expect balance_of("a") == 4000 and activity_of("a").int_at("activity.size") == 3
    expect entry_at(activity_of("a"), 0) == "void of 4000 by kiosk leaves 4000 in NY"
  })
}

test "only the latest redemption can be voided" {
  with_4000_cents_due_in_ny(() => {
    _ = (redeem("a", 100), redeem("a", 200))
    expect is_conflict(void("a", 100), "wrong_amount")
    expect is_card(void("a", 200), new_card("a", "NY", 3900, "2027-01-07"))
    expect is_conflict(void("a", 100), "nothing_to_void")
  })
}

test "a redemption that follows a void can be voided too" {
  with_4000_cents_due_in_ny(() => {
    for cents in [100, 300] {
      expect redeem("a", cents).status() == 200 and is_card(void("a", cents), card_due_in_ny)
    }
  })
}

test "a void leaves the card in the state that it has moved to" {
  with_4000_cents_due_in_ny(() => {
    _ = (redeem("a", 1500), move_owner("a", "CA"))
    expect totals() == ["CA under_1_year 2500"]
    expect is_card(void("a", 1500), new_card("a", "CA", 4000, "2021-06-30"))
    expect totals() == ["CA from_5_years 4000"]
  })
}

test "a void that makes no sense is refused" {
  with_4000_cents_due_in_ny(() => {
    expect is_conflict(redeem("a", 4001), "insufficient_balance")
    expect is_conflict(void("a", 4001), "nothing_to_void")
    for body in [`{"cents":0}`, `{}`, `{"cents":-1}`, `{"cents":100000001}`] {
      expect is_bad_field(till().post("/cards/a/voids", body), "cents")
    }

    expect void("nobody", 1).status() == 404
    expect void("a", 1, by: finance()).status() == 403
    expect activity_of("a").int_at("activity.size") == 1
  })
}

test "when two tills void the same redemption, just one of them does" {
  with_4000_cents_due_in_ny(() => {
    _ = redeem("a", 1500)
    (first, second) = simulate(
      only: [],
      () => tasks.all(() => void("a", 1500), () => void("a", 1500, by: kiosk(key: "key"))),
    )
    expect [first, second].count(reply => is_card(reply, card_due_in_ny)) == 1
    expect [first, second].count(reply => is_conflict(reply, "nothing_to_void")) == 1
    expect balance_of("a") == 4000
  })
}

test "a void keeps the date of a later reload, whose money mustn't be filed" {
  with_4000_cents_due_in_ny(() => {
    _ = redeem("a", 1500)
    move_clock(24h)
    _ = (reload("a", 500), move_owner("a", "NY"))
    move_clock(24h)
    expect is_card(void("a", 1500), new_card("a", "NY", 4500, "2027-01-08"))
    expect totals() == ["NY under_1_year 4500"] and due("NY") == (0, 0)

    // Another reload doesn't bring the redemption back.
    _ = reload("a", 1500)
    expect is_conflict(void("a", 1500), "nothing_to_void")
  })
}

test "a void can't take a card past the limit, and its other refusals come first" {
  with_4000_cents_due_in_ny(() => {
    _ = add_card("b", "NY", 4000, "2021-06-30")
    _ = (redeem("a", 1500), reload("a", 99_996_001), redeem("b", 1500), reload("b", 99_996_000))
    expect is_conflict(void("a", 1501), "wrong_amount")
    expect is_conflict(void("a", 1500), "balance_too_large")
    expect balance_of("a") == 99_998_501 and activity_of("a").int_at("activity.size") == 3
    expect void("b", 1500).int_at("balance_cents") == 100_000_000
    expect is_conflict(void("b", 1500), "nothing_to_void")
  })
}

test "years later, a void on a filed card puts back just its cents, which can then be filed" {
  with_4000_cents_due_in_ny(() => {
    _ = redeem("a", 1500)
    move_clock(24h * 2_000)
    filed = file("NY", 2500, "2032-01-07")
    expect is_conflict(void("a", 2500), "wrong_amount")
    expect is_card(void("a", 1500), new_card("a", "NY", 1500, "2021-06-30"))
    expect finance().get("/filings").json_at("filings") == "[{filed.body}]"
    expect file("NY", 1500).status() == 201
    expect filed_cards(1) == ["a,2027-01-07,2500"] and filed_cards(2) == ["a,2021-06-30,1500"]
    expect is_conflict(void("a", 1500), "nothing_to_void")
  })
}

test "a void that races another redemption never undoes the wrong one" {
  with_4000_cents_due_in_ny(() => {
    _ = redeem("a", 1500)
    (voided, _) = simulate(only: [], () => tasks.all(() => void("a", 1500), () => redeem("a", 200)))
    if voided.status() == 200 {
      expect is_card(void("a", 200), card_due_in_ny)
    } else {
      expect is_conflict(voided, "wrong_amount")
      expect is_card(void("a", 200), new_card("a", "NY", 2500, "2027-01-07"))
    }
  })
}
