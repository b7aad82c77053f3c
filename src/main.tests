// Starts the real server on a simulated network, disk and clock, for the tests in scenes/. The
// clock starts just after 09:00 UTC on 2027-03-01, and scenes/setups.tests says which set-ups
// change that.
import tasks
import time
import server/access_test { Customer }
import server/cached
import server/request_search
import server/scenarios { anonymous, kill, move_clock, power_loss, set_disk_fault, start, wait }
import ./scenes/setups {
  card_due_in_ny, with_4000_cents_due_in_ny, with_500_cents_in_ca, with_cards_due,
}
import ./scenes/steps {
  activity_of, add_card, balance_of, cents_body, client_of, date_on, due, due_cards, file,
  filed_cards, filing_body, finance, import_body, import_cards, is_card, is_conflict,
  is_unknown_name, kiosk, long_view, move_owner, new_card, redeem, reload, set_period, state_body,
  till, totals, totals_in, view_during, void,
}
import ./scenes/writes { StaffWrite, TillWrite, Write, post, put }

with scenarios

pub const finance_token = "finance-token-0123456789"
pub const till_token = "till-token-0123456789"
pub const kiosk_token = "kiosk-token-0123456789"

fn with_program(program: concurrent fn() -> u8, scene: fn()) {
  scenarios.run(
    program,
    settings: [
      "FINANCE_TOKENS=ann:{finance_token}",
      "TILL_TOKENS=shop:{till_token},kiosk:{kiosk_token}",
    ],
    scene,
  )
}

pub fn with_server(scene: fn()) { with_program(main, scene) }

// ## Views that take time

// In a scene, adding up takes no time. With this around the real cache, each total that isn't
// cached takes `sum_time`.
type SlowCache {}

pub const sum_time = 50ms

SlowCache is cached.Store {
  forward load
  fn add(self, key: Str, text: Frozen<Text>, ttl: Duration) -> cached.Store.add {
    _ = tasks.sleep(sum_time)
    cached.Store.add(key, text, ttl)
  }
}

fn slow_main() -> u8 {
  with cached.Store = cached.MemoryStore.new(), cached.Store = SlowCache {} { main() }
}

pub fn with_slow_sums(scene: fn()) { with_program(slow_main, scene) }

// ## Retries

// Once the write has been done: card "a"'s balance, how many entries it has, and the totals.
table outcome_of(kind: TillWrite) -> (Int, Int, Str) {
  :add    => (500, 1, "CA from_5_years 500, TX under_1_year 7")
  :batch  => (500, 1, "CA from_5_years 500, TX under_1_year 7, TX from_5_years 80")
  :redeem => (300, 2, "CA under_1_year 300")
  :void   => (500, 3, "CA from_5_years 500")
  :reload => (700, 2, "CA under_1_year 700")
  :move   => (500, 2, "NY from_5_years 500")
}

fn TillWrite.expect_done_once(self) {
  (balance, entries, lines) = outcome_of(self)
  expect totals("?state=CA&state=NY&state=TX").join(", ") == lines
  expect balance_of("a") == balance
  expect till().get("/cards/a/activity").int_at("activity.size") == entries
}

test "a retry gets the first reply and does nothing more, after a power loss or most of a day" {
  kind = each(TillWrite.all)
  kind.with_card(() => {
    first = kind.write.send_with_key()
    expect first.status() == kind.status
    for is_later in [false, true] {
      if is_later {
        power_loss()
        start([])
        move_clock(23h + 59m)
        wait(10s)
      }

      again = kind.write.send_with_key()
      expect (again.status(), again.body) == (kind.status, first.body)
      kind.expect_done_once()
    }
  })
}

test "a write that races its own retries is done once" {
  kind = each(TillWrite.all)
  kind.with_card(() => {
    replies = simulate(only: [], () => tasks.map_index(3, _ => kind.write.send_with_key()))
    expect replies.all(reply => reply.status() == kind.status and reply.body == replies[0].body)
    kind.expect_done_once()
  })
}

// Each run has a different fault: a crash, a power loss, a full disk or a failed sync.
test "whatever fails, an acknowledged write is kept and a retry doesn't repeat it" {
  set_time_limit(120s)
  kind = each(TillWrite.all)
  kind.with_card(() => {
    first = simulate(() => kind.write.send_with_key())
    if first.end == :status(kind.status) { kind.expect_done_once() }
    expect kind.write.send_with_key().status() == kind.status
    kind.expect_done_once()
  })
}

test "a write that can't be saved is refused, and can be sent again" {
  kind = each(TillWrite.all)
  kind.with_card(() => {
    set_disk_fault(:full)
    expect kind.write.send_with_key().status() == 507
    expect totals() == [if kind is :void { "CA under_1_year 300" } else { "CA from_5_years 500" }]

    set_disk_fault(:ok)
    expect kind.write.send_with_key().status() == kind.status
    kind.expect_done_once()
  })
}

test "a late retry of a move doesn't undo a later one" {
  with_500_cents_in_ca(() => {
    _ = TillWrite.move.write.send_with_key()
    _ = move_owner("a", "OR")
    expect TillWrite.move.write.send_with_key().status() == 200
    expect totals() == ["OR from_5_years 500"]
  })
}

test "a retry of a redemption that's been voided gets its first reply, and takes nothing" {
  with_4000_cents_due_in_ny(() => {
    redeemed = new_card("a", "NY", 2500, "2027-01-07")
    expect is_card(redeem("a", 1500, by: till(key: "s")), redeemed)
    expect is_card(void("a", 1500), card_due_in_ny)
    expect is_card(redeem("a", 1500, by: till(key: "s")), redeemed)
    expect balance_of("a") == 4000 and activity_of("a").int_at("activity.size") == 3
  })
}

test "a key stands for just the same body, under just the same caller's name" {
  with_4000_cents_due_in_ny(() => {
    keyed = till(key: "s")
    path = "/cards/a/redemptions"
    expect is_card(keyed.post(path, `{"cents":1500}`), new_card("a", "NY", 2500, "2027-01-07"))
    expect is_conflict(keyed.post(path, `{"cents": 1500}`), "key_reused")
    expect balance_of("a") == 2500

    start(["TILL_TOKENS=store:{till_token}"])
    expect is_card(keyed.post(path, `{"cents":1500}`), new_card("a", "NY", 1000, "2027-01-07"))
  })
}

test "a key that's used again for a different write is refused" {
  with_500_cents_in_ca(() => {
    _ = TillWrite.redeem.write.send_with_key()
    for reused in [TillWrite.reload.write.send_with_key(), redeem("a", 1, by: till(key: "key"))] {
      expect reused.status() == 409 and reused.contains("key_reused")
    }

    TillWrite.redeem.expect_done_once()
  })
}

test "two tills that choose the same key each have their write done" {
  with_500_cents_in_ca(() => {
    for client in [till(key: "key"), kiosk(key: "key")] {
      expect redeem("a", 200, by: client).status() == 200
    }

    expect balance_of("a") == 100
  })
}

// slow/busy_till.py takes a till past the library's default, which is too slow to do here.
test "a till may use ten million keys a day" {
  expect store_options.max_idempotency_keys_per_caller == 10_000_000
  expect store_options.idempotency_key_ttl == 24h
}

test "a refused write doesn't use up its key" {
  with_500_cents_in_ca(() => {
    expect redeem("a", 501, by: till(key: "key")).status() == 409
    _ = reload("a", 1)
    expect redeem("a", 500, by: till(key: "key")).int_at("balance_cents") == 1

    // The key now stands for the write that was done, so the refused one still changes nothing.
    _ = reload("a", 500)
    expect is_conflict(redeem("a", 501, by: till(key: "key")), "key_reused")
      and balance_of("a") == 501
  })
}

test "a write that takes a refused write's key is remembered for a whole day of its own" {
  with_500_cents_in_ca(() => {
    expect redeem("a", 501, by: till(key: "key")).status() == 409
    for _ in 0..2 {
      move_clock(23h)
      wait(10m)  // The store removes old keys in this time.
      expect redeem("a", 200, by: till(key: "key")).status() == 200 and balance_of("a") == 300
    }
  })
}

// ## Retries of refused writes

test "a refused void that's sent again doesn't undo a later sale, even after a restart" {
  with_4000_cents_due_in_ny(() => {
    expect is_conflict(void("a", 700, by: till(key: "v")), "nothing_to_void")
    expect redeem("a", 700).status() == 200
    expect is_conflict(void("a", 700, by: till(key: "v")), "nothing_to_void")
    kill()
    start([])
    expect is_conflict(void("a", 700, by: till(key: "v")), "nothing_to_void")
    expect balance_of("a") == 3300 and activity_of("a").int_at("activity.size") == 2
    expect is_card(void("a", 700, by: kiosk(key: "v")), card_due_in_ny)
  })
}

test "a refused write stays refused under its key, which a different write may use" {
  with_4000_cents_due_in_ny(() => {
    expect is_conflict(redeem("a", 5000, by: till(key: "r")), "insufficient_balance")
    expect reload("a", 2000).status() == 200
    expect is_conflict(redeem("a", 5000, by: till(key: "r")), "insufficient_balance")
    expect balance_of("a") == 6000
    expect redeem("a", 1000, by: till(key: "r")).int_at("balance_cents") == 5000
    expect redeem("a", 5000, by: till(key: "r2")).int_at("balance_cents") == 0

    expect reload("z", 100, by: till(key: "n")).status() == 404
    expect add_card("z", "NY", 0, "2027-01-07").status() == 201
    expect reload("z", 100, by: till(key: "n")).status() == 404
  })
}

test "a key remembers only its latest refusal" {
  with_4000_cents_due_in_ny(() => {
    for cents in [5000, 7000] {
      expect is_conflict(redeem("a", cents, by: till(key: "r")), "insufficient_balance")
    }

    expect is_card(reload("a", 4000), new_card("a", "NY", 8000, "2027-01-07"))
    expect is_conflict(redeem("a", 7000, by: till(key: "r")), "insufficient_balance")
    expect is_card(redeem("a", 5000, by: till(key: "r")), new_card("a", "NY", 3000, "2027-01-07"))
  })
}

// Each way that a write gets 404 or 409, when the only card is `card_due_in_ny`.
table RefusedWrite | write: Write                                         | code: Str {
  add              | post("/cards", card_due_in_ny)                       | "card_exists"
  batch            | post("/imports", import_body([new_card("a", "NY", 1, "2020-01-01")])) | "card_exists"
  overdraw         | post("/cards/a/redemptions", cents_body(4001))       | "insufficient_balance"
  overfill         | post("/cards/a/reloads", cents_body(99_996_001))     | "balance_too_large"
  void             | post("/cards/a/voids", cents_body(1))                | "nothing_to_void"
  redeem_unknown   | post("/cards/z/redemptions", cents_body(1))          | "not_found"
  reload_unknown   | post("/cards/z/reloads", cents_body(1))              | "not_found"
  void_unknown     | post("/cards/z/voids", cents_body(1))                | "not_found"
  move_unknown     | put("/cards/z/state", state_body("CA"))              | "not_found"
  no_period        | post("/filings", filing_body("CA", 9))               | "no_period"
  nothing_due      | post("/filings", filing_body("NY", 9, "2020-06-30")) | "nothing_due"
  due_changed      | post("/filings", filing_body("NY", 4009))            | "due_changed"
}

// What may happen before a retry. Most of these would let one of those writes through.
type Meanwhile = redeem | reload | add_z | redeem_z | move_z | set_period | power_loss | hours_pass
type Meanwhiles = List<Meanwhile> where it.size <= 6

fn Meanwhile.happen(self) {
  match self {
    :redeem => _ = redeem("a", 1)
    :reload => _ = reload("a", 1)
    :add_z => _ = add_card("z", "NY", 9, "2010-01-01")
    :redeem_z => _ = redeem("z", 1)
    :move_z => _ = move_owner("z", "CA")
    :set_period => _ = set_period("CA", 5)
    :power_loss => {
      power_loss()
      start([])
    }
    :hours_pass => move_clock(3h + 59m)
  }
}

fn histories() -> List<Text> { ["a", "z"].map(id => activity_of(id).body) }

test "whatever happens within a day, a refused write's retry is refused alike and changes nothing" (
  events: Meanwhiles,
) {
  with_4000_cents_due_in_ny(() => {
    refusals = RefusedWrite.all.map(kind => kind.write.send_with_key(kind.name))
    for event in events { event.happen() }
    before = histories()
    for index, kind in RefusedWrite.all {
      again = kind.write.send_with_key(kind.name)
      expect again.text_at("error") == kind.code
      expect (again.status(), again.body) == (refusals[index].status(), refusals[index].body)
    }

    expect histories() == before
  })
}

test "a void that races a sale and its own retries gets the same answer each time" {
  with_4000_cents_due_in_ny(() => {
    (_, replies) = simulate(
      only: [],
      () => tasks.all(
        () => redeem("a", 1),
        () => tasks.map_index(3, _ => void("a", 1, by: till(key: "v"))),
      ),
    )

    last = void("a", 1, by: till(key: "v"))
    expect replies.all(reply => reply.body == last.body)
    expect balance_of("a") == if last.status() == 200 { 4000 } else { 3999 }
  })
}

// The store still sends a refusal that a full or failing disk can't save, as README.md says.
test "a refusal that was sent is remembered, whenever the server crashes or the power fails" {
  with_4000_cents_due_in_ny(() => {
    first = simulate(except: [:error], () => void("a", 1, by: till(key: "v")))
    expect redeem("a", 1).status() == 200
    if first.end is :status(409) {
      expect is_conflict(void("a", 1, by: till(key: "v")), "nothing_to_void")
    }
  })
}

test "a write that got 400 for a future date is tried afresh under its key" {
  tomorrow = new_card("b", "NY", 1, "2027-01-08")
  (client, path, body) = each(
    (till(key: "key"), "/cards", tomorrow),
    (till(key: "key"), "/imports", import_body([tomorrow])),
    (finance(key: "key"), "/filings", filing_body("NY", 4000, "2027-01-08")),
  )

  with_4000_cents_due_in_ny(() => {
    expect client.post(path, body).status() == 400
    move_clock(16h)
    expect client.post(path, body).status() == 201
  })
}

// ## Writes by finance staff

test "finance staff get the first reply to a retry, and can't use its key for another write" {
  kind = each(StaffWrite.all)
  with_cards_due(() => {
    first = kind.write.send_with_key()
    expect first.status() == kind.status
    power_loss()
    start([])
    again = kind.write.send_with_key()
    expect (again.status(), again.body) == (kind.status, first.body)
    for other in StaffWrite.all.filter(other => other != kind) {
      expect other.write.send_with_key().text_at("error") == "key_reused"
    }
  })
}

test "a write by finance staff is refused to anyone else, and with any name in its query" {
  kind = each(StaffWrite.all)
  with_server(() => {
    expect kind.write.send_as(anonymous()).status() == 401
    expect kind.write.send_as(till()).status() == 403
    with_query = Write { ..kind.write, path: "{kind.write.path}?dry=1" }
    expect is_unknown_name(with_query.send_as(finance()), "dry")
  })
}

// ## Who may call

test "only finance staff can see totals" {
  with_server(() => {
    for path in ["/totals", "/totals.csv"] {
      expect anonymous().get(path).status() == 401
      expect till().get(path).status() == 403
    }
  })
}

fn expect_tills_only(write: Write, success: Int) {
  expect write.send_as(anonymous()).status() == 401
  expect write.send_as(client_of("eve", "made-up-token-0123456789")).status() == 401
  expect write.send_as(finance()).status() == 403
  expect write.send_as(till()).status() == success
}

test "only a till can change a card" {
  with_server(() => {
    expect_tills_only(post("/cards", new_card("a", "CA", 1, "2027-03-01")), 201)
    expect_tills_only(post("/cards/a/redemptions", cents_body(1)), 200)
    expect_tills_only(post("/cards/a/voids", cents_body(1)), 200)
    expect_tills_only(post("/cards/a/reloads", cents_body(1)), 200)
    expect_tills_only(put("/cards/a/state", state_body("NY")), 200)
    expect_tills_only(post("/imports", import_body([])), 201)
    expect anonymous().get("/cards/a").status() == 401
    expect anonymous().get("/cards/a/activity").status() == 401
  })
}

test "the server won't start if one caller is both a till and finance staff" {
  tills = each("shop:{finance_token}", "ann:{till_token}")
  settings = ["FINANCE_TOKENS=ann:{finance_token}", "TILL_TOKENS={tills}"]
  scenarios.run(main, autostart: false, settings: settings, () => {
    expect scenarios.start_command("").wait_for_exit(5s) == 2
  })
}

// ## The whole server, against a plain list

// These are few, so that actions often meet. Each age is at a bucket's edge, or next to one.
type Name = a | b | c
type Cents = Int where 1 <= it <= 9

table Home | code: Str {
  west     | "CA"
  east     | "NY"
}

table Age  | days: Int {
  new      | 0
  nearly_1 | 364
  just_1   | 365
  nearly_5 | 1824
  just_5   | 1825
  due_at_5 | 1826
}

table Period | years: Int {
  short      | 1
  long       | 5
}

table Cutoff | days: Int {
  yesterday  | -1
  today      | 0
  tomorrow   | 1
}

table Jump | days: Int {
  day      | 1
  year     | 365
  day_back | -1
}

type Action =
  | add(Name, Home, Age, Cents)
  | redeem(Name, Cents)
  | void(Name, Cents?)  // With none, it has the right amount.
  | reload(Name, Cents)
  | move(Name, Home)
  | set_period(Home, Period?)
  | file(Home, Cutoff)
  | jump(Jump)
  | restart

type Actions = List<Action> where it.size <= 16

// Days are counted from 2027-03-01.
data ModelCard { home: Home, cents: Int, active_on: Int }

// How far a card's opening, a redemption or a reload moved its balance.
data Use { cents: Int, day: Int, is_voided: Bool = false }

type Model {
  cards: Map<Text, ModelCard> = Map(),
  uses: Map<Text, List<Use>> = Map(),
  day: Int = 0,
  periods: Map<Text, Int> = Map(),
  filings: List<List<Text>> = [],  // the rows of each one's list
}

// Takes the action on the server and in the model, and compares their replies.
fn Model.act(edit self, action: Action) {
  match action {
    :add(name, home, age, cents) => {
      card = ModelCard { home, cents, active_on: @day - age.days }
      status = add_card(name.name, home.code, cents, date_on(card.active_on)).status()
      expect status == if @cards.has(name.name) { 409 } else { 201 }
      _ = @cards.get_or_insert(name.name, card)
      _ = @uses.get_or_insert(name.name, [Use { cents, day: card.active_on }])
    }
    :redeem(name, cents) => expect redeem(name.name, cents).status() == @use_card(name, -cents)
    :void(name, cents) => @void(name.name, cents)
    :reload(name, cents) => expect reload(name.name, cents).status() == @use_card(name, cents)
    :move(name, home) => {
      reply = move_owner(name.name, home.code)
      expect reply.status() == if @cards.has(name.name) { 200 } else { 404 }
      if edit @cards.get(name.name) is some(card) { card.home = home }
    }
    :set_period(home, some(period)) => {
      expect set_period(home.code, period.years).status() == 200
      @periods[home.code] = period.years
    }
    :set_period(home, none) => {
      expect finance().delete("/dormancy/{home.code}").status() == 200
      _ = @periods.swap_remove(home.code)
    }
    :file(home, cutoff) => @file(home, @day + cutoff.days)
    :jump(jump) => {
      move_clock(24h * jump.days)
      @day += jump.days
    }
    :restart => {
      kill()
      start([])
    }
  }
}

// Returns the status that the server should give.
fn Model.use_card(edit self, name: Name, cents: Int) -> Int {
  was = @cards.get(name.name) else return 404
  if was.cents + cents < 0 { return 409 }
  @cards[name.name] = ModelCard { home: was.home, cents: was.cents + cents, active_on: @day }
  @uses[name.name].push(Use { cents, day: @day })
  200
}

// A card is as old as its latest use that hasn't been voided.
fn Model.void(edit self, id: Str, sent: Cents?) {
  edit uses = @uses.get(id) else {
    expect void(id, 1).status() == 404
    return
  }

  latest = uses.find_last_where(use => use.cents < 0)
  if latest is some(index) and not uses[index].is_voided {
    cents = -uses[index].cents
    if sent is some(other) and other != cents {
      expect is_conflict(void(id, other), "wrong_amount")
      return
    }

    uses[index].is_voided = true
    edit card = @cards[id]
    card.cents += cents
    card.active_on = uses.last_where(use => not use.is_voided)?.day else panic("it was opened")
    expect is_card(
      void(id, cents),
      new_card(id, card.home.code, card.cents, date_on(card.active_on)),
    )
  } else {
    expect is_conflict(void(id, sent else 1), "nothing_to_void")
  }
}

// The ids of the cards that are due, in the order of their list.
fn Model.due(self, home: Home, cutoff: Int) -> List<Text> {
  years = @periods.get(home.code) else return []
  ids = @cards.filter_map((id, card) => {
    (year, rest) = date_on(card.active_on).cut('-')
    due_year = (year.to_int() else panic("that's a year")) + years
    anniversary = "{due_year}-{rest else panic("that's a date")}"
    due_on = if time.Date.read(anniversary) is none { "{due_year}-03-01" } else { anniversary }
    if card.home == home and card.cents > 0 and due_on <= date_on(cutoff) {
      some(copy id)
    } else {
      none
    }
  })

  ids.sorted().sorted_by(id => @cards[id].active_on)
}

fn Model.rows(self, ids: [Text]) -> List<Text> {
  ids.map(id => "{id},{date_on(@cards[id].active_on)},{@cards[id].cents}")
}

fn Model.file(edit self, home: Home, cutoff: Int) {
  ids = @due(home, cutoff)
  reply = file(home.code, ids.sum(id => @cards[id].cents), date_on(cutoff))
  if cutoff > @day {
    expect reply.text_at("error") == "future_cutoff"
  } else if ids.is_empty() {
    expect is_conflict(reply, if @periods.has(home.code) { "nothing_due" } else { "no_period" })
  } else {
    @filings.push(@rows(ids))
    expect (reply.int_at("id"), reply.int_at("cards")) == (@filings.size, ids.size)
    for id in ids { @cards[id].cents = 0 }
  }
}

const bucket_names = [
  "under_1_year",
  "from_1_to_2_years",
  "from_2_to_3_years",
  "from_3_to_4_years",
  "from_4_to_5_years",
  "from_5_years",
]

fn Model.totals(self) -> List<Text> {
  var lines = List<Text>()
  for home in Home.all {
    for years, bucket in bucket_names {
      cents = @cards.values()
        .filter(card => card.home == home and ((@day - card.active_on) / 365).clamp(0, 5) == years)
        .sum(card => card.cents)
      if cents != 0 { lines.push("{home.code} {bucket} {cents}") }
    }
  }

  lines
}

// The view is read after every action, so each total is cached when the next one comes.
test "cards and cached totals agree with a plain list" (actions: Actions) {
  with_server(() => {
    var model = Model {}
    opening: List<Action> = [:add(:a, :west, :nearly_1, 9)]
    for action in opening + actions {
      model.act(action)
      expect totals("?state=CA&state=NY") == model.totals()
    }

    for id, card in model.cards {
      expect till().get("/cards/{id}").body
        == new_card(id, card.home.code, card.cents, date_on(card.active_on))
    }
  })
}

test "what's due and what's been filed agree with a plain list" (actions: Actions) {
  with_server(() => {
    var model = Model {}
    opening: List<Action> = [
      :add(:a, :west, :just_1, 9),
      :add(:b, :west, :due_at_5, 8),
      :set_period(:west, :short),
      :set_period(:east, :long),
    ]

    for action in opening + actions {
      model.act(action)
      expect totals("?state=CA&state=NY") == model.totals()
      for home in Home.all.filter(home => model.periods.has(home.code)) {
        ids = model.due(home, model.day)
        today = date_on(model.day)
        expect due(home.code, today) == (ids.size, ids.sum(id => model.cards[id].cents))
        expect due_cards(home.code, today) == model.rows(ids)
      }
    }

    expect finance().get("/filings").int_at("filings.size") == model.filings.size
    for index, rows in model.filings { expect filed_cards(index + 1) == rows }
  })
}

// These all go to one card, so that a void often follows the others.
table Turn | action: Action {
  redeem   | :redeem(:a, 2)
  void     | :void(:a, none)
  void_3   | :void(:a, 3)
  reload   | :reload(:a, 3)
  move     | :move(:a, :east)
  file     | :file(:west, :today)
  year     | :jump(:year)
  day_back | :jump(:day_back)
}

type Turns = List<Turn> where it.size <= 12

test "a void agrees with a plain list, whatever came after its redemption" (turns: Turns) {
  with_server(() => {
    var model = Model {}
    opening: List<Action> = [
      :set_period(:west, :short),
      :add(:a, :west, :due_at_5, 9),
      :redeem(:a, 3),
    ]
    for action in opening + turns.map(turn => turn.action) + [Turn.void.action] {
      model.act(action)
      expect totals("?state=CA&state=NY") == model.totals()
      expect due_cards("CA", date_on(model.day)) == model.rows(model.due(:west, model.day))
    }
  })
}

// How many totals are added up before an action is taken.
type Pause = Int where 0 <= it <= 3
type TimedActions = List<(Pause, Action)> where it.size <= 6

test "a view is for one moment, after every change that's saved while it adds up" (
  cached_home: Home?,
  actions: TimedActions,
) {
  with_slow_sums(() => {
    var model = Model {}
    model.act(:add(:a, :west, :nearly_1, 9))
    model.act(:add(:b, :east, :nearly_5, 9))
    model.act(:set_period(:east, :short))
    if cached_home is some(home) { _ = totals("?state={home.code}") }

    // The days on which the cards have been as they are now. The view may be for any of them.
    var days: List<Int> = [model.day]
    view = view_during(long_view, 0, () => {
      for (pause, action) in actions {
        if action is :restart { continue }  // The view would get no reply.
        wait(sum_time * pause)
        was = copy model.cards
        model.act(action)
        if model.cards != was { days.clear() }
        days.push(model.day)
      }
    })

    day = days.first_where(day => date_on(day) == view.text_at("as_of"))
    expect day is some(as_of) and totals_in(view) == Model { ..model, day: as_of }.totals()
  })
}

// ## Generated requests

fn set_up_company(name: Str) -> Customer {
  id = "{name}-card"
  _ = (
    add_card(id, "CA", 2, "2020-01-01"),
    redeem(id, 1),
    void(id, 1),
    redeem(id, 1),
    reload(id, 1),
  )
  _ = move_owner(id, "NY")
  _ = import_cards([new_card("{name}-imported", "TX", 2, "2026-03-01")])

  // A filing takes every card that's due, so each company files in a state of its own.
  home = if name == access_test.names[0] { "OR" } else { "UT" }
  _ = (set_period(home, 1), add_card("{name}-due", home, 2, "2020-01-01"), file(home, 2))
  Customer {
    people: [till(), finance()],
    refused: [
      (finance(), "POST PUT PATCH DELETE /* except /dormancy/* /filings"),
      (till(), "GET /* except /cards/* /healthz"),
      (till(), "POST PUT PATCH DELETE /* except /cards/* /imports"),
    ],
  }
}

// This finds the routes by itself, so it also covers one that's added later.
test "finance staff are refused by every write but their own, and tills by every route but a card's" {
  set_time_limit(120s)
  access_test.run(with_server, set_up_company, [:shared("/*")])
}

// This fails if a request breaks a rule in state.stet, causes a panic or gets a 500.
test "no sequence of requests breaks a rule" (seed: request_search.Seed) {
  request_search.run(with_server, seed, set_up_company)
}
