// The routes that change and show cards.
import error
import json { Json }
import time { Date }
import server/http { Created, Reply, Request, Response, SignedIn }
import server/verbs { Verbs }
import ./access { Till }
import ./activity
import ./cards { Amount, Balance, Card, CardId, Change }
import ./state { State, clearing_carries_over, database }
import ./us_states { UsState }

pub fn add_routes(edit router: http.Router<Text>) {
  router.read("GET /cards/:id", show)
  router.read("GET /cards/:id/activity", show_activity)
  router.write("POST /cards", add)
  router.write("POST /cards/:id/redemptions", redeem)
  router.write("POST /cards/:id/reloads", reload)
  router.write("PUT /cards/:id/state", move_owner)
  router.with(
    http.Options { max_body: 1_000_000 },
    group => group.write("POST /imports", import_cards),
  )
}

data CardView is Json { id: Text, state: UsState, balance_cents: Int, last_activity: Date }

fn view_of(id: Str, card: Card) -> CardView {
  CardView {
    id,
    state: card.owner_state,
    balance_cents: card.balance,
    last_activity: card.last_activity,
  }
}

fn show(_: SignedIn<Text>, request: Request, id: Str) -> CardView {
  view_of(id, database.read(request, state => state.card(id)))
}

type PageSize = Int where 1 <= it <= 200
data PageWanted is http.Query { from: Text = "", limit: PageSize = 50 }

data EntryView {
  at: Moment,
  by: Text,
  kind: activity.Kind,
  cents: Int,
  balance_cents: Int,
  state: UsState,
}

data ActivityPage { activity: List<EntryView>, next: Text? }
ActivityPage is Json { writes_null = true }

fn show_activity(_: SignedIn<Text>, request: Request, id: Str, wanted: PageWanted) -> ActivityPage {
  page = database.read(request, state => state.history_of(id, wanted.from, wanted.limit))
  entries = page.items.map(entry => EntryView {
    at: entry.at,
    by: entry.by,
    kind: entry.kind,
    cents: entry.cents,
    balance_cents: entry.card.balance,
    state: entry.card.owner_state,
  })

  ActivityPage { activity: entries, next: page.next }
}

// `last_activity` is for a card that was sold before this service knew of it.
data NewCard is Json { id: CardId, state: UsState, balance_cents: Balance, last_activity: Date? }

fn NewCard.to_card(self, today: Date) -> Card {
  last_activity = @last_activity else today
  if last_activity > today {
    fail error.bad_request("The last activity can't be in the future.", code: "future_activity")
  }

  Card { owner_state: @state, balance: @balance_cents, last_activity }
}

fn add(till: Till, request: Request, new: NewCard) -> Response {
  database.write(request, till.caller, (state, tx) => {
    card = new.to_card(time.date(tx.now))
    state.add_card(tx, new.id, card)
    Created(view_of(new.id, card)).respond()
  })
}

// Every other write waits for an import, so a large one has to come in batches.
type Batch = List<NewCard> where it.size <= 1_000, "must have at most 1,000 cards"

data Import is Json { cards: Batch }
data Imported is Json { added: Int }

// Adds all of the cards, or none if any is refused.
fn import_cards(till: Till, request: Request, batch: Import) -> Response {
  database.write(request, till.caller, (state, tx) => {
    spec opening = state
    for index, new in batch.cards {
      invariant state.clears_changed_totals(opening)

      spec previous = state
      state.add_card(tx, new.id, new.to_card(time.date(tx.now))) catch refusal {
        fail error.with_field(refusal, "cards[{index}]")
      }

      proof clearing_carries_over(opening, previous, state)
    }

    Created(Imported { added: batch.cards.size }).respond()
  })
}

data Payment is Json { cents: Amount }

fn redeem(till: Till, request: Request, id: Str, payment: Payment) -> Response {
  claim before State.change_card(_, _, named, change) {
    named == id and change == :redemption(payment.cents)
  }

  change_card(till, request, id, :redemption(payment.cents))
}

fn reload(till: Till, request: Request, id: Str, payment: Payment) -> Response {
  claim before State.change_card(_, _, named, change) {
    named == id and change == :reload(payment.cents)
  }

  change_card(till, request, id, :reload(payment.cents))
}

data NewState is Json { state: UsState }

fn move_owner(till: Till, request: Request, id: Str, new: NewState) -> Response {
  claim before State.change_card(_, _, named, change) { named == id and change == :move(new.state) }

  change_card(till, request, id, :move(new.state))
}

fn change_card(till: Till, request: Request, id: Str, change: Change) -> Response {
  database.write(request, till.caller, (state, tx) => {
    // The change is made once, and a refusal isn't passed off as a success.
    claim State.change_card.calls.size == 1 and succeeds == (State.change_card returned _)

    http.json_of(200, view_of(id, state.change_card(tx, id, change)))
  })
}
