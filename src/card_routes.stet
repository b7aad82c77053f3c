// The routes that change and show cards.
import error
import json { Json }
import time { Date }
import server/http { Created, Reply, Request, Response, SignedIn }
import server/saved_state { Tx }
import server/verbs { Verbs }
import ./access { Till }
import ./activity
import ./cards { Amount, Balance, Card, CardId, Change }
import ./state { State, clearing_carries_over, database, tallying_carries_over }
import ./us_states { UsState }
import ./writes

pub fn add_routes(edit router: http.Router<Text>) {
  router.read("GET /cards/:id", show)
  router.read("GET /cards/:id/activity", show_activity)
  router.with(http.Options { cpu: writes.cpu }, group => {
    group.write("POST /cards", add)
    group.write("POST /cards/:id/redemptions", redeem)
    group.write("POST /cards/:id/reloads", reload)
    group.write("PUT /cards/:id/state", move_owner)
  })

  router.with(
    http.Options { cpu: writes.cpu, max_body: 1_000_000 },
    group => group.write("POST /imports", import_cards),
  )

  // A void reads the card's history back to the redemption, however far that is.
  router.with(
    http.Options { cpu: writes.cpu, time_limit: 60s },
    group => group.write("POST /cards/:id/voids", void_redemption),
  )
}

data CardView is Json { id: Text, state: UsState, balance_cents: Int, last_activity: Date }

fn view_of(id: Str, card: Card) -> CardView {
  CardView {
    id,
    state: card.owner_state,
    balance_cents: card.balance,
    last_activity: card.last_activity,
  }
}

fn show(_: SignedIn<Text>, request: Request, id: Str) -> CardView {
  view_of(id, database.read(request, state => state.card(id)))
}

type PageSize = Int where 1 <= it <= 200
data PageWanted is http.Query { from: Text = "", limit: PageSize = 50 }

data EntryView {
  at: Moment,
  by: Text,
  kind: activity.Kind,
  cents: Int,
  balance_cents: Int,
  state: UsState,
  filing: Int?,
}

data ActivityPage { activity: List<EntryView>, next: Text? }
ActivityPage is Json { writes_null = true }

fn show_activity(_: SignedIn<Text>, request: Request, id: Str, wanted: PageWanted) -> ActivityPage {
  page = database.read(request, state => state.history_of(id, wanted.from, wanted.limit))
  entries = page.items.map(entry => EntryView {
    at: entry.at,
    by: entry.by,
    kind: entry.kind,
    cents: entry.cents,
    balance_cents: entry.card.balance,
    state: entry.card.owner_state,
    filing: entry.filing,
  })

  ActivityPage { activity: entries, next: page.next }
}

// `last_activity` has no default, since that would pass a dormant card off as an active one.
data NewCard is Json { id: CardId, state: UsState, balance_cents: Balance, last_activity: Date }

fn NewCard.to_card(self, today: Date) -> Card {
  if @last_activity > today {
    fail error.bad_request("The last activity can't be in the future.", code: "future_activity")
  }

  // Other systems write dates such as 1970-01-01 for "unknown", and the card would be due at once.
  if @last_activity.year < 1990 {
    fail error.bad_request("The last activity can't be before 1990.", code: "activity_too_old")
  }

  Card { owner_state: @state, balance: @balance_cents, last_activity: @last_activity }
}

spec fn NewCard.can_add(self, state: State, today: Date) -> Bool {
  state.lacks(@id) and @last_activity.year >= 1990 and @last_activity <= today
}

// Says that `state` has this card, with just the values that were sent.
spec fn NewCard.is_stored_in(self, state: State) -> Bool {
  state.holds(@id, Card {
    owner_state: @state,
    balance: @balance_cents,
    last_activity: @last_activity,
  })
}

fn NewCard.add_to(self, edit state: State, tx: Tx) -> Card {
  spec today = time.date(tx.now)
  claim succeeds == @can_add(old state, today)
  claim if succeeds { @is_stored_in(state) and state.holds(@id, result) }
  claim if succeeds { state.keeps_cards_but([@id], old state) }
  claim if succeeds {
    state.clears_changed_totals(old state) and state.tallies_changes(old state)
  }

  claim if succeeds { state.only_opens_cards(old state, tx) }
  claim if succeeds and (old state).matches_history() { state.matches_history() }

  card = @to_card(time.date(tx.now))
  state.add_card(tx, @id, card)
  card
}

// A card that's being sold is active today, unless it says otherwise.
data SoldCard is Json { id: CardId, state: UsState, balance_cents: Balance, last_activity: Date? }

fn add(till: Till, request: Request, sold: SoldCard) -> Response {
  writes.save(request, till.caller, (state, tx) => {
    claim if succeeds {
      state.holds(sold.id, Card {
        owner_state: sold.state,
        balance: sold.balance_cents,
        last_activity: sold.last_activity else time.date(tx.now),
      })
    }

    claim if succeeds { state.keeps_cards_but([sold.id], old state) }

    new = NewCard {
      id: sold.id,
      state: sold.state,
      balance_cents: sold.balance_cents,
      last_activity: sold.last_activity else time.date(tx.now),
    }

    card = new.add_to(edit state, tx)
    Created(view_of(new.id, card)).respond()
  })
}

// Every other write waits for an import, so a large one has to come in batches.
type Batch = List<NewCard> where it.size <= 1_000, "must have at most 1,000 cards"

data Import is Json { cards: Batch }
data Imported is Json { added: Int }

fn Import.add_to(self, edit state: State, tx: Tx) {
  spec today = time.date(tx.now)
  claim succeeds == every i in 0..@cards.size { @can_add(i, old state, today) }
  claim if succeeds {
    every new in @cards { new.is_stored_in(state) }
  }

  claim if succeeds { state.keeps_cards_but(@cards.map(new => new.id), old state) }
  claim if succeeds {
    state.clears_changed_totals(old state) and state.tallies_changes(old state)
  }

  claim if succeeds { state.only_opens_cards(old state, tx) }
  claim if succeeds and (old state).matches_history() { state.matches_history() }

  for index, new in @cards {
    invariant every i in 0..index { @can_add(i, old state, today) }
    invariant every i in 0..index { @cards[i].is_stored_in(state) }
    invariant state.keeps_cards_but(@cards[..index].map(added => added.id), old state)
    invariant state.clears_changed_totals(old state)
    invariant state.tallies_changes(old state)
    invariant state.only_opens_cards(old state, tx)
    invariant if (old state).matches_history() { state.matches_history() }

    spec previous = state
    _ = new.add_to(edit state, tx) catch refusal {
      fail error.with_field(refusal, "cards[{index}]")
    }

    proof clearing_carries_over(old state, previous, state)
    proof tallying_carries_over(old state, previous, state)
  }
}

// The card at `index` could be added by itself, and no earlier one in the batch has its id.
spec fn Import.can_add(self, index: Int, state: State, today: Date) -> Bool {
  @cards[index].can_add(state, today) and every i in 0..index { @cards[i].id != @cards[index].id }
}

// Adds all of the cards, or none if any is refused.
fn import_cards(till: Till, request: Request, batch: Import) -> Response {
  writes.save(request, till.caller, (state, tx) => {
    claim if succeeds {
      every new in batch.cards { new.is_stored_in(state) }
    }

    // An imported card's age starts from a date that was sent with it.
    claim if succeeds {
      every new in batch.cards {
        state.card(new.id) returns card and card.last_activity == new.last_activity
      }
    }

    claim if succeeds {
      state.keeps_cards_but(batch.cards.map(new => new.id), old state)
    }

    batch.add_to(edit state, tx)
    Created(Imported { added: batch.cards.size }).respond()
  })
}

data Payment is Json { cents: Amount }

fn redeem(till: Till, request: Request, id: Str, payment: Payment) -> Response {
  claim before State.change_card(_, _, named, change) {
    named == id and change == :redemption(payment.cents)
  }

  change_card(till, request, id, :redemption(payment.cents))
}

fn reload(till: Till, request: Request, id: Str, payment: Payment) -> Response {
  claim before State.change_card(_, _, named, change) {
    named == id and change == :reload(payment.cents)
  }

  change_card(till, request, id, :reload(payment.cents))
}

fn void_redemption(till: Till, request: Request, id: Str, payment: Payment) -> Response {
  claim before State.change_card(_, _, named, change) {
    named == id and change == :void(payment.cents)
  }

  change_card(till, request, id, :void(payment.cents))
}

data NewState is Json { state: UsState }

fn move_owner(till: Till, request: Request, id: Str, new: NewState) -> Response {
  claim before State.change_card(_, _, named, change) { named == id and change == :move(new.state) }

  change_card(till, request, id, :move(new.state))
}

fn change_card(till: Till, request: Request, id: Str, change: Change) -> Response {
  writes.save(request, till.caller, (state, tx) => {
    // The change is made once, and a refusal isn't passed off as a success.
    claim State.change_card.calls.size == 1 and succeeds == (State.change_card returned _)
    claim if succeeds { state.keeps_cards_but([id], old state) }

    http.json_of(200, view_of(id, state.change_card(tx, id, change)))
  })
}
