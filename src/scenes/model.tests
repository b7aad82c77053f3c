// Takes generated actions on the whole server and on a plain list of cards, and compares the two.
import time
import server/scenarios { kill, move_clock, start, wait }
import /src/main { sum_time, with_server, with_slow_sums }
import ./steps {
  add_card, date_on, due, due_cards, file, filed_cards, finance, is_card, is_conflict, long_view,
  move_owner, new_card, redeem, reload, set_period, till, totals, totals_in, view_during, void,
}

with scenarios

// These are few, so that actions often meet. Each age is at a bucket's edge, or next to one.
type Name = a | b | c
type Cents = Int where 1 <= it <= 9

table Home | code: Str {
  west     | "CA"
  east     | "NY"
}

table Age  | days: Int {
  new      | 0
  nearly_1 | 364
  just_1   | 365
  nearly_5 | 1824
  just_5   | 1825
  due_at_5 | 1826
}

table Period | years: Int {
  short      | 1
  long       | 5
}

table Cutoff | days: Int {
  yesterday  | -1
  today      | 0
  tomorrow   | 1
}

table Jump | days: Int {
  day      | 1
  year     | 365
  day_back | -1
}

type Action =
  | add(Name, Home, Age, Cents)
  | redeem(Name, Cents)
  | void(Name, Cents?)  // With none, it has the right amount.
  | reload(Name, Cents)
  | move(Name, Home)
  | set_period(Home, Period?)
  | file(Home, Cutoff)
  | jump(Jump)
  | restart

type Actions = List<Action> where it.size <= 16

// Days are counted from 2027-03-01.
data ModelCard { home: Home, cents: Int, active_on: Int }

// How far a card's opening, a redemption or a reload moved its balance.
data Use { cents: Int, day: Int, is_voided: Bool = false }

type Model {
  cards: Map<Text, ModelCard> = Map(),
  uses: Map<Text, List<Use>> = Map(),
  day: Int = 0,
  periods: Map<Text, Int> = Map(),
  filings: List<List<Text>> = [],  // the rows of each one's list
}

// Takes the action on the server and in the model, and compares their replies.
fn Model.act(edit self, action: Action) {
  match action {
    :add(name, home, age, cents) => {
      card = ModelCard { home, cents, active_on: @day - age.days }
      status = add_card(name.name, home.code, cents, date_on(card.active_on)).status()
      expect status == if @cards.has(name.name) { 409 } else { 201 }
      _ = @cards.get_or_insert(name.name, card)
      _ = @uses.get_or_insert(name.name, [Use { cents, day: card.active_on }])
    }
    :redeem(name, cents) => expect redeem(name.name, cents).status() == @use_card(name, -cents)
    :void(name, cents) => @void(name.name, cents)
    :reload(name, cents) => expect reload(name.name, cents).status() == @use_card(name, cents)
    :move(name, home) => {
      reply = move_owner(name.name, home.code)
      expect reply.status() == if @cards.has(name.name) { 200 } else { 404 }
      if edit @cards.get(name.name) is some(card) { card.home = home }
    }
    :set_period(home, some(period)) => {
      expect set_period(home.code, period.years).status() == 200
      @periods[home.code] = period.years
    }
    :set_period(home, none) => {
      expect finance().delete("/dormancy/{home.code}").status() == 200
      _ = @periods.swap_remove(home.code)
    }
    :file(home, cutoff) => @file(home, @day + cutoff.days)
    :jump(jump) => {
      move_clock(24h * jump.days)
      @day += jump.days
    }
    :restart => {
      kill()
      start([])
    }
  }
}

// Returns the status that the server should give.
fn Model.use_card(edit self, name: Name, cents: Int) -> Int {
  was = @cards.get(name.name) else return 404
  if was.cents + cents < 0 { return 409 }
  @cards[name.name] = ModelCard { home: was.home, cents: was.cents + cents, active_on: @day }
  @uses[name.name].push(Use { cents, day: @day })
  200
}

// A card is as old as its latest use that hasn't been voided.
fn Model.void(edit self, id: Str, sent: Cents?) {
  edit uses = @uses.get(id) else {
    expect void(id, 1).status() == 404
    return
  }

  latest = uses.find_last_where(use => use.cents < 0)
  if latest is some(index) and not uses[index].is_voided {
    cents = -uses[index].cents
    if sent is some(other) and other != cents {
      expect is_conflict(void(id, other), "wrong_amount")
      return
    }

    uses[index].is_voided = true
    edit card = @cards[id]
    card.cents += cents
    card.active_on = uses.last_where(use => not use.is_voided)?.day else panic("it was opened")
    expect is_card(
      void(id, cents),
      new_card(id, card.home.code, card.cents, date_on(card.active_on)),
    )
  } else {
    expect is_conflict(void(id, sent else 1), "nothing_to_void")
  }
}

// The ids of the cards that are due, in the order of their list.
fn Model.due(self, home: Home, cutoff: Int) -> List<Text> {
  years = @periods.get(home.code) else return []
  ids = @cards.filter_map((id, card) => {
    (year, rest) = date_on(card.active_on).cut('-')
    due_year = (year.to_int() else panic("that's a year")) + years
    anniversary = "{due_year}-{rest else panic("that's a date")}"
    due_on = if time.Date.read(anniversary) is none { "{due_year}-03-01" } else { anniversary }
    if card.home == home and card.cents > 0 and due_on <= date_on(cutoff) {
      some(copy id)
    } else {
      none
    }
  })

  ids.sorted().sorted_by(id => @cards[id].active_on)
}

fn Model.rows(self, ids: [Text]) -> List<Text> {
  ids.map(id => "{id},{date_on(@cards[id].active_on)},{@cards[id].cents}")
}

fn Model.file(edit self, home: Home, cutoff: Int) {
  ids = @due(home, cutoff)
  reply = file(home.code, ids.sum(id => @cards[id].cents), date_on(cutoff))
  if cutoff > @day {
    expect reply.text_at("error") == "future_cutoff"
  } else if ids.is_empty() {
    expect is_conflict(reply, if @periods.has(home.code) { "nothing_due" } else { "no_period" })
  } else {
    @filings.push(@rows(ids))
    expect (reply.int_at("id"), reply.int_at("cards")) == (@filings.size, ids.size)
    for id in ids { @cards[id].cents = 0 }
  }
}

const bucket_names = [
  "under_1_year",
  "from_1_to_2_years",
  "from_2_to_3_years",
  "from_3_to_4_years",
  "from_4_to_5_years",
  "from_5_years",
]

fn Model.totals(self) -> List<Text> {
  var lines = List<Text>()
  for home in Home.all {
    for years, bucket in bucket_names {
      cents = @cards.values()
        .filter(card => card.home == home and ((@day - card.active_on) / 365).clamp(0, 5) == years)
        .sum(card => card.cents)
      if cents != 0 { lines.push("{home.code} {bucket} {cents}") }
    }
  }

  lines
}

// The view is read after every action, so each total is cached when the next one comes.
test "cards and cached totals agree with a plain list" (actions: Actions) {
  with_server(() => {
    var model = Model {}
    opening: List<Action> = [:add(:a, :west, :nearly_1, 9)]
    for action in opening + actions {
      model.act(action)
      expect totals("?state=CA&state=NY") == model.totals()
    }

    for id, card in model.cards {
      expect till().get("/cards/{id}").body
        == new_card(id, card.home.code, card.cents, date_on(card.active_on))
    }
  })
}

test "what's due and what's been filed agree with a plain list" (actions: Actions) {
  with_server(() => {
    var model = Model {}
    opening: List<Action> = [
      :add(:a, :west, :just_1, 9),
      :add(:b, :west, :due_at_5, 8),
      :set_period(:west, :short),
      :set_period(:east, :long),
    ]

    for action in opening + actions {
      model.act(action)
      expect totals("?state=CA&state=NY") == model.totals()
      for home in Home.all.filter(home => model.periods.has(home.code)) {
        ids = model.due(home, model.day)
        today = date_on(model.day)
        expect due(home.code, today) == (ids.size, ids.sum(id => model.cards[id].cents))
        expect due_cards(home.code, today) == model.rows(ids)
      }
    }

    expect finance().get("/filings").int_at("filings.size") == model.filings.size
    for index, rows in model.filings { expect filed_cards(index + 1) == rows }
  })
}

// These all go to one card, so that a void often follows the others.
table Turn | action: Action {
  redeem   | :redeem(:a, 2)
  void     | :void(:a, none)
  void_3   | :void(:a, 3)
  reload   | :reload(:a, 3)
  move     | :move(:a, :east)
  file     | :file(:west, :today)
  year     | :jump(:year)
  day_back | :jump(:day_back)
}

type Turns = List<Turn> where it.size <= 12

test "a void agrees with a plain list, whatever came after its redemption" (turns: Turns) {
  with_server(() => {
    var model = Model {}
    opening: List<Action> = [
      :set_period(:west, :short),
      :add(:a, :west, :due_at_5, 9),
      :redeem(:a, 3),
    ]
    for action in opening + turns.map(turn => turn.action) + [Turn.void.action] {
      model.act(action)
      expect totals("?state=CA&state=NY") == model.totals()
      expect due_cards("CA", date_on(model.day)) == model.rows(model.due(:west, model.day))
    }
  })
}

// How many totals are added up before an action is taken.
type Pause = Int where 0 <= it <= 3
type TimedActions = List<(Pause, Action)> where it.size <= 6

test "a view is for one moment, after every change that's saved while it adds up" (
  cached_home: Home?,
  actions: TimedActions,
) {
  with_slow_sums(() => {
    var model = Model {}
    model.act(:add(:a, :west, :nearly_1, 9))
    model.act(:add(:b, :east, :nearly_5, 9))
    model.act(:set_period(:east, :short))
    if cached_home is some(home) { _ = totals("?state={home.code}") }

    // The days on which the cards have been as they are now. The view may be for any of them.
    var days: List<Int> = [model.day]
    view = view_during(long_view, 0, () => {
      for (pause, action) in actions {
        if action is :restart { continue }  // The view would get no reply.
        wait(sum_time * pause)
        was = copy model.cards
        model.act(action)
        if model.cards != was { days.clear() }
        days.push(model.day)
      }
    })

    day = days.first_where(day => date_on(day) == view.text_at("as_of"))
    expect day is some(as_of) and totals_in(view) == Model { ..model, day: as_of }.totals()
  })
}
