// Writes that are sent again under the same idempotency key.
import tasks
import server/scenarios { kill, move_clock, power_loss, set_disk_fault, start, wait }
import /src/main { till_token }
import ./setups { card_due_in_ny, with_4000_cents_due_in_ny, with_500_cents_in_ca, with_cards_due }
import ./steps {
  activity_of, add_card, balance_of, cents_body, filing_body, finance, import_body, is_card,
  is_conflict, kiosk, move_owner, new_card, redeem, reload, set_period, state_body, till, totals,
  void,
}
import ./writes { StaffWrite, TillWrite, Write, post, put }

with scenarios

// ## Writes that were done

// Once the write has been done: card "a"'s balance, how many entries it has, and the totals.
table outcome_of(kind: TillWrite) -> (Int, Int, Str) {
  :add    => (500, 1, "CA from_5_years 500, TX under_1_year 7")
  :batch  => (500, 1, "CA from_5_years 500, TX under_1_year 7, TX from_5_years 80")
  :redeem => (300, 2, "CA under_1_year 300")
  :void   => (500, 3, "CA from_5_years 500")
  :reload => (700, 2, "CA under_1_year 700")
  :move   => (500, 2, "NY from_5_years 500")
}

fn TillWrite.expect_done_once(self) {
  (balance, entries, lines) = outcome_of(self)
  expect totals("?state=CA&state=NY&state=TX").join(", ") == lines
  expect balance_of("a") == balance
  expect till().get("/cards/a/activity").int_at("activity.size") == entries
}

test "a retry gets the first reply and does nothing more, after a power loss or most of a day" {
  kind = each(TillWrite.all)
  kind.with_card(() => {
    first = kind.write.send_with_key()
    expect first.status() == kind.status
    for is_later in [false, true] {
      if is_later {
        power_loss()
        start([])
        move_clock(23h + 59m)
        wait(10s)
      }

      again = kind.write.send_with_key()
      expect (again.status(), again.body) == (kind.status, first.body)
      kind.expect_done_once()
    }
  })
}

test "a write that races its own retries is done once" {
  kind = each(TillWrite.all)
  kind.with_card(() => {
    replies = simulate(only: [], () => tasks.map_index(3, _ => kind.write.send_with_key()))
    expect replies.all(reply => reply.status() == kind.status and reply.body == replies[0].body)
    kind.expect_done_once()
  })
}

// Each run has a different fault: a crash, a power loss, a full disk or a failed sync.
test "whatever fails, an acknowledged write is kept and a retry doesn't repeat it" {
  set_time_limit(120s)
  kind = each(TillWrite.all)
  kind.with_card(() => {
    first = simulate(() => kind.write.send_with_key())
    if first.end == :status(kind.status) { kind.expect_done_once() }
    expect kind.write.send_with_key().status() == kind.status
    kind.expect_done_once()
  })
}

test "a write that can't be saved is refused, and can be sent again" {
  kind = each(TillWrite.all)
  kind.with_card(() => {
    set_disk_fault(:full)
    expect kind.write.send_with_key().status() == 507
    expect totals() == [if kind is :void { "CA under_1_year 300" } else { "CA from_5_years 500" }]

    set_disk_fault(:ok)
    expect kind.write.send_with_key().status() == kind.status
    kind.expect_done_once()
  })
}

test "a late retry of a move doesn't undo a later one" {
  with_500_cents_in_ca(() => {
    _ = TillWrite.move.write.send_with_key()
    _ = move_owner("a", "OR")
    expect TillWrite.move.write.send_with_key().status() == 200
    expect totals() == ["OR from_5_years 500"]
  })
}

test "a retry of a redemption that's been voided gets its first reply, and takes nothing" {
  with_4000_cents_due_in_ny(() => {
    redeemed = new_card("a", "NY", 2500, "2027-01-07")
    expect is_card(redeem("a", 1500, by: till(key: "s")), redeemed)
    expect is_card(void("a", 1500), card_due_in_ny)
    expect is_card(redeem("a", 1500, by: till(key: "s")), redeemed)
    expect balance_of("a") == 4000 and activity_of("a").int_at("activity.size") == 3
  })
}

test "finance staff get the first reply to a retry, and can't use its key for another write" {
  kind = each(StaffWrite.all)
  with_cards_due(() => {
    first = kind.write.send_with_key()
    expect first.status() == kind.status
    power_loss()
    start([])
    again = kind.write.send_with_key()
    expect (again.status(), again.body) == (kind.status, first.body)
    for other in StaffWrite.all.filter(other => other != kind) {
      expect other.write.send_with_key().text_at("error") == "key_reused"
    }
  })
}

// ## Writes that were refused

test "a refused void that's sent again doesn't undo a later sale, even after a restart" {
  with_4000_cents_due_in_ny(() => {
    expect is_conflict(void("a", 700, by: till(key: "v")), "nothing_to_void")
    expect redeem("a", 700).status() == 200
    expect is_conflict(void("a", 700, by: till(key: "v")), "nothing_to_void")
    kill()
    start([])
    expect is_conflict(void("a", 700, by: till(key: "v")), "nothing_to_void")
    expect balance_of("a") == 3300 and activity_of("a").int_at("activity.size") == 2
    expect is_card(void("a", 700, by: kiosk(key: "v")), card_due_in_ny)
  })
}

// Each way that a write gets 404 or 409, when the only card is `card_due_in_ny`.
table RefusedWrite | write: Write                                         | code: Str {
  add              | post("/cards", card_due_in_ny)                       | "card_exists"
  batch            | post("/imports", import_body([new_card("a", "NY", 1, "2020-01-01")])) | "card_exists"
  overdraw         | post("/cards/a/redemptions", cents_body(4001))       | "insufficient_balance"
  overfill         | post("/cards/a/reloads", cents_body(99_996_001))     | "balance_too_large"
  void             | post("/cards/a/voids", cents_body(1))                | "nothing_to_void"
  redeem_unknown   | post("/cards/z/redemptions", cents_body(1))          | "not_found"
  reload_unknown   | post("/cards/z/reloads", cents_body(1))              | "not_found"
  void_unknown     | post("/cards/z/voids", cents_body(1))                | "not_found"
  move_unknown     | put("/cards/z/state", state_body("CA"))              | "not_found"
  no_period        | post("/filings", filing_body("CA", 9))               | "no_period"
  nothing_due      | post("/filings", filing_body("NY", 9, "2020-06-30")) | "nothing_due"
  due_changed      | post("/filings", filing_body("NY", 4009))            | "due_changed"
}

// What may happen before a retry. Most of these would let one of those writes through.
type Meanwhile = redeem | reload | add_z | redeem_z | move_z | set_period | power_loss | hours_pass
type Meanwhiles = List<Meanwhile> where it.size <= 6

fn Meanwhile.happen(self) {
  match self {
    :redeem => _ = redeem("a", 1)
    :reload => _ = reload("a", 1)
    :add_z => _ = add_card("z", "NY", 9, "2010-01-01")
    :redeem_z => _ = redeem("z", 1)
    :move_z => _ = move_owner("z", "CA")
    :set_period => _ = set_period("CA", 5)
    :power_loss => {
      power_loss()
      start([])
    }
    :hours_pass => move_clock(3h + 59m)
  }
}

fn histories() -> List<Text> { ["a", "z"].map(id => activity_of(id).body) }

test "whatever happens within a day, a refused write's retry is refused alike and changes nothing" (
  events: Meanwhiles,
) {
  with_4000_cents_due_in_ny(() => {
    refusals = RefusedWrite.all.map(kind => kind.write.send_with_key(kind.name))
    for event in events { event.happen() }
    before = histories()
    for index, kind in RefusedWrite.all {
      again = kind.write.send_with_key(kind.name)
      expect again.text_at("error") == kind.code
      expect (again.status(), again.body) == (refusals[index].status(), refusals[index].body)
    }

    expect histories() == before
  })
}

test "a void that races a sale and its own retries gets the same answer each time" {
  with_4000_cents_due_in_ny(() => {
    (_, replies) = simulate(
      only: [],
      () => tasks.all(
        () => redeem("a", 1),
        () => tasks.map_index(3, _ => void("a", 1, by: till(key: "v"))),
      ),
    )

    last = void("a", 1, by: till(key: "v"))
    expect replies.all(reply => reply.body == last.body)
    expect balance_of("a") == if last.status() == 200 { 4000 } else { 3999 }
  })
}

// The store still sends a refusal that a full or failing disk can't save, as README.md says.
test "a refusal that was sent is remembered, whenever the server crashes or the power fails" {
  with_4000_cents_due_in_ny(() => {
    first = simulate(except: [:error], () => void("a", 1, by: till(key: "v")))
    expect redeem("a", 1).status() == 200
    if first.end is :status(409) {
      expect is_conflict(void("a", 1, by: till(key: "v")), "nothing_to_void")
    }
  })
}

test "a write that got 400 for a future date is tried afresh under its key" {
  tomorrow = new_card("b", "NY", 1, "2027-01-08")
  (client, path, body) = each(
    (till(key: "key"), "/cards", tomorrow),
    (till(key: "key"), "/imports", import_body([tomorrow])),
    (finance(key: "key"), "/filings", filing_body("NY", 4000, "2027-01-08")),
  )

  with_4000_cents_due_in_ny(() => {
    expect client.post(path, body).status() == 400
    move_clock(16h)
    expect client.post(path, body).status() == 201
  })
}

// ## What a key stands for

test "a key that's used again for a different write is refused" {
  with_500_cents_in_ca(() => {
    _ = TillWrite.redeem.write.send_with_key()
    for reused in [TillWrite.reload.write.send_with_key(), redeem("a", 1, by: till(key: "key"))] {
      expect reused.status() == 409 and reused.contains("key_reused")
    }

    TillWrite.redeem.expect_done_once()
  })
}

test "a key stands for just the same body, under just the same caller's name" {
  with_4000_cents_due_in_ny(() => {
    keyed = till(key: "s")
    path = "/cards/a/redemptions"
    expect is_card(keyed.post(path, `{"cents":1500}`), new_card("a", "NY", 2500, "2027-01-07"))
    expect is_conflict(keyed.post(path, `{"cents": 1500}`), "key_reused")
    expect balance_of("a") == 2500

    start(["TILL_TOKENS=store:{till_token}"])
    expect is_card(keyed.post(path, `{"cents":1500}`), new_card("a", "NY", 1000, "2027-01-07"))
  })
}

test "two tills that choose the same key each have their write done" {
  with_500_cents_in_ca(() => {
    for client in [till(key: "key"), kiosk(key: "key")] {
      expect redeem("a", 200, by: client).status() == 200
    }

    expect balance_of("a") == 100
  })
}

test "a refused write doesn't use up its key" {
  with_500_cents_in_ca(() => {
    expect redeem("a", 501, by: till(key: "key")).status() == 409
    _ = reload("a", 1)
    expect redeem("a", 500, by: till(key: "key")).int_at("balance_cents") == 1

    // The key now stands for the write that was done, so the refused one still changes nothing.
    _ = reload("a", 500)
    expect is_conflict(redeem("a", 501, by: till(key: "key")), "key_reused")
      and balance_of("a") == 501
  })
}

test "a write that takes a refused write's key is remembered for a whole day of its own" {
  with_500_cents_in_ca(() => {
    expect redeem("a", 501, by: till(key: "key")).status() == 409
    for _ in 0..2 {
      move_clock(23h)
      wait(10m)  // The store removes old keys in this time.
      expect redeem("a", 200, by: till(key: "key")).status() == 200 and balance_of("a") == 300
    }
  })
}

test "a refused write stays refused under its key, which a different write may use" {
  with_4000_cents_due_in_ny(() => {
    expect is_conflict(redeem("a", 5000, by: till(key: "r")), "insufficient_balance")
    expect reload("a", 2000).status() == 200
    expect is_conflict(redeem("a", 5000, by: till(key: "r")), "insufficient_balance")
    expect balance_of("a") == 6000
    expect redeem("a", 1000, by: till(key: "r")).int_at("balance_cents") == 5000
    expect redeem("a", 5000, by: till(key: "r2")).int_at("balance_cents") == 0

    expect reload("z", 100, by: till(key: "n")).status() == 404
    expect add_card("z", "NY", 0, "2027-01-07").status() == 201
    expect reload("z", 100, by: till(key: "n")).status() == 404
  })
}

test "a key remembers only its latest refusal" {
  with_4000_cents_due_in_ny(() => {
    for cents in [5000, 7000] {
      expect is_conflict(redeem("a", cents, by: till(key: "r")), "insufficient_balance")
    }

    expect is_card(reload("a", 4000), new_card("a", "NY", 8000, "2027-01-07"))
    expect is_conflict(redeem("a", 7000, by: till(key: "r")), "insufficient_balance")
    expect is_card(redeem("a", 5000, by: till(key: "r")), new_card("a", "NY", 3000, "2027-01-07"))
  })
}
