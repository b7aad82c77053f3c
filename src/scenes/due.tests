// Dormancy periods, and the views and lists of what's due.
import tasks
import server/scenarios { anonymous }
import /src/main { with_server }
import ./setups { add_odd_cards, new_york_cards, with_cards_due }
import ./steps {
  due, due_cards, finance, is_bad_field, is_conflict, is_unknown_name, move_owner, reload,
  rows_under, set_period, till,
}

with scenarios

// ## Dormancy periods

test "a state's period is set, changed and removed" {
  with_server(() => {
    expect finance().delete("/dormancy/NY").body == `{"state":"NY","years":null}`
    expect set_period("NY", 1).body == `{"state":"NY","years":1}`
    expect set_period("NY", 15).body == `{"state":"NY","years":15}`
    removed = finance().delete("/dormancy/NY")
    expect removed.status() == 200 and removed.body == `{"state":"NY","years":null}`
  })
}

test "a period that makes no sense is refused" {
  with_server(() => {
    for body in [`{"years":0}`, `{"years":16}`, `{"years":2.5}`, `{"years":null}`, `{}`] {
      expect is_bad_field(finance().put("/dormancy/NY", body), "years")
    }

    expect is_unknown_name(finance().put("/dormancy/NY", `{"years":5,"months":6}`), "months")
    expect is_unknown_name(finance().call("DELETE", "/dormancy/NY", `{"years":5}`), "years")
    expect set_period("XX", 5).status() == 404 and finance().delete("/dormancy/XX").status() == 404
    expect finance().put("/dormancy/XX", "").status() == 404
  })
}

// ## What's due

test "what's due is shown for each state that's asked for, and downloaded" {
  with_cards_due(() => {
    query = "cutoff=2026-06-30&state=TX&state=NY&state=CA"
    expect finance().get("/due?{query}").body
      == `{"cutoff":"2026-06-30","due":[{"state":"CA","years":null,"cards":null,"cents":null},`
        + `{"state":"NY","years":5,"cards":3,"cents":4300},`
        + `{"state":"TX","years":3,"cards":1,"cents":900}]}`
    expect rows_under("cutoff,state,years,cards,cents", finance().get("/due.csv?{query}"))
      == ["2026-06-30,CA,,,", "2026-06-30,NY,5,3,4300", "2026-06-30,TX,3,1,900"]
    expect finance().get("/due?cutoff=2026-06-30").int_at("due.size") == 56
    expect finance().get("/due?cutoff=2026-06-30&state=NY&state=NY").int_at("due.size") == 1
  })
}

test "a card is due from its anniversary on, until it's used" {
  with_cards_due(() => {
    expect due("NY", "2026-06-29") == (1, 250)
    expect due("NY", "2026-07-01") == (4, 5000) and due("NY", "2030-01-01") == (4, 5000)
    expect due("NY", "0000-01-01") == (0, 0) and due("NY", "9999-12-31") == (4, 5000)
    _ = reload("c", 1)
    expect due("NY") == (2, 4050)
  })
}

test "a leap day's anniversary is March 1 in a year that lacks it" {
  with_cards_due(() => {
    expect due("TX", "2023-02-28") == (0, 0) and due("TX", "2023-03-01") == (1, 900)
    _ = set_period("TX", 4)
    expect due("TX", "2024-02-28") == (0, 0) and due("TX", "2024-02-29") == (1, 900)
    _ = finance().delete("/dormancy/TX")
    expect finance().get("/due?cutoff=2026-06-30&state=TX").json_at("due.0")
      == `{"state":"TX","years":null,"cards":null,"cents":null}`
  })
}

test "the cards that are due are listed, if their state has a period" {
  with_cards_due(() => {
    expect due_cards("NY") == new_york_cards
    expect due_cards("TX", "2023-02-28").is_empty()
    expect due_cards("TX", "2023-03-01") == ["leap,2020-02-29,900"]
    _ = finance().delete("/dormancy/TX")
    expect is_conflict(finance().get("/due/TX/cards.csv?cutoff=2026-06-30"), "no_period")
    expect finance().get("/due/XX/cards.csv?cutoff=2026-06-30").status() == 404
  })
}

test "a list is oldest first and then in ASCII order, and has each id as it's stored" {
  with_cards_due(() => {
    listed = add_odd_cards()
    expect due_cards("TX") == listed
  })
}

test "a question about what's due needs finance staff, a cutoff and no unknown name" {
  path = each("/due", "/due.csv", "/due/NY/cards.csv")
  with_cards_due(() => {
    expect anonymous().get("{path}?cutoff=2026-06-30").status() == 401
    expect till().get("{path}?cutoff=2026-06-30").status() == 403
    for query in ["", "?cutoff=", "?cutoff=2026-02-30", "?cutoff=2026-06-30&cutoff=2026-07-01"] {
      expect is_bad_field(finance().get("{path}{query}"), "cutoff")
    }

    expect is_unknown_name(finance().get("{path}?cutoff=2026-06-30&bucket=from_5_years"), "bucket")
    expect is_unknown_name(finance().get("{path}?Cutoff=2026-06-30"), "Cutoff")
    expect is_bad_field(finance().get("{path}?cutoff=2026-06-30&state=XX"), "state")
  })
}

test "a view of what's due counts a moving card once, and shows the move once it's acknowledged" {
  with_cards_due(() => {
    simulate(only: [], () => tasks.map_index(3, i => {
      if i == 0 { expect move_owner("c", "TX").status() == 200 }

      view = finance().get("/due?cutoff=2026-06-30&state=NY&state=TX")
      seen = (view.int_at("due.0.cents"), view.int_at("due.1.cents"))
      expect seen == (4050, 1150) or (i > 0 and seen == (4300, 900))
    }))
  })
}
