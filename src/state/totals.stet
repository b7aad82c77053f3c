// Adding up a total, and keeping the revisions and tallies that its cache goes by.
part of state

// Adds up the balances of the group's cards, in cents.
pub fn State.total(self, group: Group, today: Date) -> Int {
  claim if @is_in_order() { result == @liability(group, today) }

  stock = @take_stock(group.shelves(today), with_list: false)
  prove if @is_in_order() { balance_of(stock.rows) == @liability(group, today) } by {
    sums_agree(stock.rows, @cards.contents(), group, today)
  }

  stock.cents
}

// A number that goes up whenever the group's total for that date may have changed.
pub fn State.revision(self, group: Group, today: Date) -> Int {
  @revisions_of(group.state).of(group.bucket, today)
}

// How far the group's total for that date has moved since `earlier`, in cents. It's none if one of
// the state's cards has changed meanwhile on another date.
pub fn State.movement_since(self, earlier: State, group: Group, today: Date) -> Int? {
  claim if @tallies_changes(earlier) and result is some(cents) {
    @liability(group, today) == earlier.liability(group, today) + cents
  }

  was = earlier.tally(group, today)
  tally = @tally(group, today)
  if tally.start == was.start { tally.cents - was.cents } else { none }
}

fn State.tally(self, group: Group, today: Date) -> Tally {
  @revisions_of(group.state).tally(group.bucket, today)
}

fn State.revisions_of(self, state: UsState) -> Revisions {
  @revisions.get(state.code) else Revisions()
}

fn State.clear_totals_of(edit self, card: Card, cents: Int, today: Date) {
  claim every group: Group, date: Date {
    @revision(group, date)
      >= (old self).revision(group, date) + if group.has(card, date) { 1 } else { 0 }
  }

  claim every group: Group, date: Date {
    @tally(group, date).start > (old self).tally(group, date).start
      or (@tally(group, date).start == (old self).tally(group, date).start
        and @tally(group, date).cents
          == (old self).tally(group, date).cents + if group.has(card, date) { cents } else { 0 })
  }

  raised = @revisions_of(card.owner_state).raised(card.last_activity, cents, today)
  @revisions.put(card.owner_state.code, raised)
  prove every state: UsState {
    @revisions_of(state)
      == if state == card.owner_state { raised } else { (old self).revisions_of(state) }
  } by {
    us_states.codes_differ(state, card.owner_state)
  }

  prove every group: Group {
    group.has(card, today)
      == (group.state == card.owner_state and group.bucket == bucket_of(card.last_activity, today))
  }
}

// ## What the claims mean

// What a total has to be: the sum over every stored card, counting those that are in the group.
pub spec fn State.liability(self, group: Group, today: Date) -> Int {
  share_of(@cards.contents(), group, today)
}

spec fn share_of(rows: SpecMap<CardKey, CardRow>, group: Group, today: Date) -> Int {
  rows.entry_list()
    .sum(entry => if group.has(entry.value.card, today) { entry.value.card.balance } else { 0 })
}

// Revisions only go up, and a total whose revision is the same still has the same sum. So across
// any number of changes, a revision never stands for two different sums.
pub spec fn State.clears_changed_totals(self, before: State) -> Bool {
  every group: Group, date: Date {
    @revision(group, date) > before.revision(group, date)
      or (@revision(group, date) == before.revision(group, date)
        and @liability(group, date) == before.liability(group, date))
  }
}

// A tally's start only goes up, and while that's the same, the tally moves by just what the sum
// does. So that holds across any number of changes too.
pub spec fn State.tallies_changes(self, before: State) -> Bool {
  every group: Group, date: Date {
    @tally(group, date).start > before.tally(group, date).start
      or (@tally(group, date).start == before.tally(group, date).start
        and @tally(group, date).cents - before.tally(group, date).cents
          == @liability(group, date) - before.liability(group, date))
  }
}

// ## Lemmas

pub proof fn clearing_carries_over(first: State, second: State, third: State) {
  require second.clears_changed_totals(first), third.clears_changed_totals(second)
  claim third.clears_changed_totals(first)
}

pub proof fn tallying_carries_over(first: State, second: State, third: State) {
  require second.tallies_changes(first), third.tallies_changes(second)
  claim third.tallies_changes(first)
}

proof fn sums_agree(
  some_rows: SpecMap<CardKey, CardRow>,
  rows: SpecMap<CardKey, CardRow>,
  group: Group,
  today: Date,
) {
  require every key: CardKey {
    some_rows.get(key)
      == if rows.get(key) is some(row) and group.has(row.card, today) {
        rows.get(key)
      } else {
        none
      }
  }

  claim balance_of(some_rows) == share_of(rows, group, today)
  decreases rows.size()

  if rows.size() > 0 {
    key = rows.keys()[0]
    sums_agree(some_rows.without(key), rows.without(key), group, today)
  }
}

proof fn shares_agree(
  a: SpecMap<CardKey, CardRow>,
  b: SpecMap<CardKey, CardRow>,
  group: Group,
  today: Date,
) {
  require every key: CardKey {
    if a.get(key) is some(row) and group.has(row.card, today) { b.get(key) == a.get(key) }
  }

  require every key: CardKey {
    if b.get(key) is some(row) and group.has(row.card, today) { b.get(key) == a.get(key) }
  }

  claim share_of(a, group, today) == share_of(b, group, today)
  decreases a.size() + b.size()

  if a.size() + b.size() > 0 {
    key = if a.size() > 0 { a.keys()[0] } else { b.keys()[0] }
    shares_agree(a.without(key), b.without(key), group, today)
  }
}
