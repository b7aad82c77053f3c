// Who may call each route.
import server/access_test { Customer }
import server/request_search
import server/scenarios { anonymous }
import /src/main { with_server }
import ./steps {
  add_card, cents_body, client_of, file, finance, import_body, import_cards, is_unknown_name,
  move_owner, new_card, redeem, reload, set_period, state_body, till, void,
}
import ./writes { StaffWrite, Write, post, put }

with scenarios

test "only finance staff can see totals" {
  with_server(() => {
    for path in ["/totals", "/totals.csv"] {
      expect anonymous().get(path).status() == 401
      expect till().get(path).status() == 403
    }
  })
}

fn expect_tills_only(write: Write, success: Int) {
  expect write.send_as(anonymous()).status() == 401
  expect write.send_as(client_of("eve", "made-up-token-0123456789")).status() == 401
  expect write.send_as(finance()).status() == 403
  expect write.send_as(till()).status() == success
}

test "only a till can change a card" {
  with_server(() => {
    expect_tills_only(post("/cards", new_card("a", "CA", 1, "2027-03-01")), 201)
    expect_tills_only(post("/cards/a/redemptions", cents_body(1)), 200)
    expect_tills_only(post("/cards/a/voids", cents_body(1)), 200)
    expect_tills_only(post("/cards/a/reloads", cents_body(1)), 200)
    expect_tills_only(put("/cards/a/state", state_body("NY")), 200)
    expect_tills_only(post("/imports", import_body([])), 201)
    expect anonymous().get("/cards/a").status() == 401
    expect anonymous().get("/cards/a/activity").status() == 401
  })
}

test "a write by finance staff is refused to anyone else, and with any name in its query" {
  kind = each(StaffWrite.all)
  with_server(() => {
    expect kind.write.send_as(anonymous()).status() == 401
    expect kind.write.send_as(till()).status() == 403
    with_query = Write { ..kind.write, path: "{kind.write.path}?dry=1" }
    expect is_unknown_name(with_query.send_as(finance()), "dry")
  })
}

// ## Generated requests

fn set_up_company(name: Str) -> Customer {
  id = "{name}-card"
  _ = (
    add_card(id, "CA", 2, "2020-01-01"),
    redeem(id, 1),
    void(id, 1),
    redeem(id, 1),
    reload(id, 1),
  )
  _ = move_owner(id, "NY")
  _ = import_cards([new_card("{name}-imported", "TX", 2, "2026-03-01")])

  // A filing takes every card that's due, so each company files in a state of its own.
  home = if name == access_test.names[0] { "OR" } else { "UT" }
  _ = (set_period(home, 1), add_card("{name}-due", home, 2, "2020-01-01"), file(home, 2))
  Customer {
    people: [till(), finance()],
    refused: [
      (finance(), "POST PUT PATCH DELETE /* except /dormancy/* /filings"),
      (till(), "GET /* except /cards/* /healthz"),
      (till(), "POST PUT PATCH DELETE /* except /cards/* /imports"),
    ],
  }
}

// This finds the routes by itself, so it also covers one that's added later.
test "finance staff are refused by every write but their own, and tills by every route but a card's" {
  set_time_limit(120s)
  access_test.run(with_server, set_up_company, [:shared("/*")])
}

// This fails if a request breaks a rule in state/rules.stet, causes a panic or gets a 500.
test "no sequence of requests breaks a rule" (seed: request_search.Seed) {
  request_search.run(with_server, seed, set_up_company)
}
