// The routes that change and show cards.
import json { Json }
import time { Date }
import server/http { Created, Reply, Request, Response, SignedIn }
import server/verbs { Verbs }
import ./access { Till }
import ./activity
import ./cards { Amount, Card, Change }
import ./new_cards { Import, SoldCard }
import ./state { State, database }
import ./us_states { UsState }
import ./writes

pub fn add_routes(edit router: http.Router<Text>) {
  router.read("GET /cards/:id", show)
  router.read("GET /cards/:id/activity", show_activity)
  router.with(http.Options { cpu: writes.cpu }, group => {
    group.write("POST /cards", add)
    group.write("POST /cards/:id/redemptions", redeem)
    group.write("POST /cards/:id/reloads", reload)
    group.write("PUT /cards/:id/state", move_owner)
  })

  router.with(
    http.Options { cpu: writes.cpu, max_body: 1_000_000 },
    group => group.write("POST /imports", import_cards),
  )

  // A void reads the card's history back to the redemption, however far that is.
  router.with(
    http.Options { cpu: writes.cpu, time_limit: 60s },
    group => group.write("POST /cards/:id/voids", void_redemption),
  )
}

data CardView is Json { id: Text, state: UsState, balance_cents: Int, last_activity: Date }

fn view_of(id: Str, card: Card) -> CardView {
  CardView {
    id,
    state: card.owner_state,
    balance_cents: card.balance,
    last_activity: card.last_activity,
  }
}

// ## Showing

fn show(_: SignedIn<Text>, request: Request, id: Str) -> CardView {
  view_of(id, database.read(request, state => state.card(id)))
}

type PageSize = Int where 1 <= it <= 200
data PageWanted is http.Query { from: Text = "", limit: PageSize = 50 }

data EntryView {
  at: Moment,
  by: Text,
  kind: activity.Kind,
  cents: Int,
  balance_cents: Int,
  state: UsState,
  filing: Int?,
}

data ActivityPage { activity: List<EntryView>, next: Text? }
ActivityPage is Json { writes_null = true }

fn show_activity(_: SignedIn<Text>, request: Request, id: Str, wanted: PageWanted) -> ActivityPage {
  page = database.read(request, state => state.history_of(id, wanted.from, wanted.limit))
  entries = page.items.map(entry => EntryView {
    at: entry.at,
    by: entry.by,
    kind: entry.kind,
    cents: entry.cents,
    balance_cents: entry.card.balance,
    state: entry.card.owner_state,
    filing: entry.filing,
  })

  ActivityPage { activity: entries, next: page.next }
}

// ## Adding

fn add(till: Till, request: Request, sold: SoldCard) -> Response {
  writes.save(request, till.caller, (state, tx) => {
    claim if succeeds {
      state.holds(sold.id, Card {
        owner_state: sold.state,
        balance: sold.balance_cents,
        last_activity: sold.last_activity else time.date(tx.now),
      })
    }

    claim if succeeds { state.keeps_cards_but([sold.id], old state) }

    card = sold.to_new_card(time.date(tx.now)).add_to(edit state, tx)
    Created(view_of(sold.id, card)).respond()
  })
}

data Imported is Json { added: Int }

// Adds all of the cards, or none if any is refused.
fn import_cards(till: Till, request: Request, batch: Import) -> Response {
  writes.save(request, till.caller, (state, tx) => {
    claim if succeeds {
      every new in batch.cards { new.is_stored_in(state) }
    }

    // An imported card's age starts from a date that was sent with it.
    claim if succeeds {
      every new in batch.cards {
        state.card(new.id) returns card and card.last_activity == new.last_activity
      }
    }

    claim if succeeds {
      state.keeps_cards_but(batch.cards.map(new => new.id), old state)
    }

    batch.add_to(edit state, tx)
    Created(Imported { added: batch.cards.size }).respond()
  })
}

// ## Changing

data Payment is Json { cents: Amount }

fn redeem(till: Till, request: Request, id: Str, payment: Payment) -> Response {
  claim before State.change_card(_, _, named, change) {
    named == id and change == :redemption(payment.cents)
  }

  change_card(till, request, id, :redemption(payment.cents))
}

fn reload(till: Till, request: Request, id: Str, payment: Payment) -> Response {
  claim before State.change_card(_, _, named, change) {
    named == id and change == :reload(payment.cents)
  }

  change_card(till, request, id, :reload(payment.cents))
}

fn void_redemption(till: Till, request: Request, id: Str, payment: Payment) -> Response {
  claim before State.change_card(_, _, named, change) {
    named == id and change == :void(payment.cents)
  }

  change_card(till, request, id, :void(payment.cents))
}

data NewState is Json { state: UsState }

fn move_owner(till: Till, request: Request, id: Str, new: NewState) -> Response {
  claim before State.change_card(_, _, named, change) { named == id and change == :move(new.state) }

  change_card(till, request, id, :move(new.state))
}

fn change_card(till: Till, request: Request, id: Str, change: Change) -> Response {
  writes.save(request, till.caller, (state, tx) => {
    // The change is made once, and a refusal isn't passed off as a success.
    claim State.change_card.calls.size == 1 and succeeds == (State.change_card returned _)
    claim if succeeds { state.keeps_cards_but([id], old state) }

    http.json_of(200, view_of(id, state.change_card(tx, id, change)))
  })
}
