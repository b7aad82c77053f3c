// Serves totals of outstanding gift card balances, by the owner's state and the card's age.
// NOTES.md lists the rules that must always hold, and README.md says what checks each.

import cores
import settings
import system
import server/config
import server/http { SignedIn }
import server/saved_state
import server/saved_state_disk
import ./access { Finance, Till }
import ./card_routes
import ./due_routes
import ./filing_routes
import ./state { State, database }
import ./total_routes
import ./totals
import ./turns

const store_options = saved_state.Options {
  // One till's token may stand for every shop, and send more than the default of 100,000 a day.
  max_idempotency_keys_per_caller: 10_000_000,
  // A refused write that ran again on a retry could, say, void a sale that was made meanwhile.
  keep_rejections_for: 24h,
  // A filing of 200,000 cards with long ids may write more than the default for one change.
  max_change_bytes: system.no_limit,
}

fn open_store() -> saved_state_disk.OpenStore<State> {
  // Each till may use ten million idempotency keys a day.
  claim before saved_state_disk.open<State>(_, options) {
    options.max_idempotency_keys_per_caller == 10_000_000 and options.idempotency_key_ttl == 24h
  }

  saved_state_disk.open(database, store_options)
}

// Whatever the route, a total is only fetched or added up once its caller has passed as finance
// staff. A card is only added or changed once its caller has passed as a till, or by a filing.
claim before totals.get inside http.run_route { Finance.admit returned _ }
claim before State.total inside http.run_route { Finance.admit returned _ }
claim before State.add_card inside http.run_route { Till.admit returned _ }
claim before State.change_card inside http.run_route { Till.admit returned _ }
claim never uses State.shelve except [State.add_card, State.change_card]
claim never uses State.unshelve except [State.change_card]
claim never uses State.hand_over except [State.file]

// Only finance staff set a period, see what's due, file it, or see the filings.
claim before State.set_period inside http.run_route { Finance.admit returned _ }
claim before State.due inside http.run_route { Finance.admit returned _ }
claim before State.due_cards inside http.run_route { Finance.admit returned _ }
claim before State.file inside http.run_route { Finance.admit returned _ }
claim before State.all_filings inside http.run_route { Finance.admit returned _ }
claim before State.filed_cards inside http.run_route { Finance.admit returned _ }

// A filing is only made in its turn, and so is any view that adds up or lists cards.
claim before State.file inside turns.for_filing { true }
claim before State.total inside turns.for_view { true }
claim before State.due inside turns.for_view { true }
claim before State.due_cards inside turns.for_view, turns.for_filing { true }
claim before State.filed_cards inside turns.for_view { true }

// Nobody else saves anything. package.stet leaves `write`, in `writes.save`, as the only way.
claim before saved_state.Database.write inside http.run_route {
  Till.admit returned _ or Finance.admit returned _
}

// A change is made in the name of the caller who asked for it, which a card's history then shows.
claim before saved_state.Database<State>.write<SignedIn<Text>>(
  _, _, author, _,
) inside http.run_route {
  (last Till.admit returned till and identical(author, till.caller))
    or (last Finance.admit returned staff and identical(author, staff.caller))
}

// A till that's told of a success hands over the goods, so its reply has to be that of the write.
claim before http.route_answers(_, _, answer) inside http.run_route {
  if Till.admit returned _ and answer is :passed(reply) {
    last saved_state.Database.write returned saved and identical(reply, saved)
  }
}

fn add_routes(edit router: http.Router<Text>) {
  card_routes.add_routes(edit router)
  total_routes.add_routes(edit router)
  due_routes.add_routes(edit router)
  filing_routes.add_routes(edit router)
  router.health("/healthz", () => true)
}

fn main() {
  system.private_file_modes()  // so that this machine's other users can't read what it saves
  host = settings.host("HOST") else "127.0.0.1"
  port = settings.port("PORT") else 8080
  tokens = access.tokens_from_settings()
  http_config = http.Config { max_body: 65_536 }

  // Check the settings first, since opening the data may upgrade it, and that can't be undone.
  http_config.validate(host)
  with saved_state.Store = open_store(), turns.Turns = turns.Schedule.new() {
    cores.each(config.core_count(port), _ => {
      http.serve(
        host,
        port,
        http_config,
        request => tokens.sign_in(request),
        http.coded_errors,
        add_routes,
        store: database.upkeep(),
      )
    })
  }
}
