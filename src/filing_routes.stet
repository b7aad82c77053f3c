// The routes that record what's handed over to a state, and show those records.
import json { Json }
import system
import time { Date }
import server/http { Created, Reply, Request, Response }
import server/saved_state
import server/sheets
import server/verbs { Verbs }
import ./access { Finance }
import ./card_lists
import ./dormancy { Filing }
import ./queries
import ./state { State, database }
import ./turns
import ./us_states { UsState }
import ./writes

pub fn add_routes(edit router: http.Router<Text>) {
  router.read("GET /filings", show_all)

  // A filing is one change, however many cards it has. With a `time_limit`, it lets the other
  // requests on its core go on meanwhile. Its minute includes the wait for its turn.
  router.with(
    http.Options { cpu: writes.cpu, time_limit: 60s, memory: system.no_limit },
    group => group.write("POST /filings", file),
  )

  // Listing a large filing's cards takes more than a request is usually allowed.
  router.with(
    http.Options { cpu: 30s, time_limit: 60s, memory: system.no_limit },
    group => group.read("GET /filings/:id/cards.csv", list_cards),
  )
}

data FilingView is Json {
  id: Int,
  state: UsState,
  cutoff: Date,
  years: Int,
  cards: Int,
  cents: Int,
  at: Moment,
  by: Text,
}

fn view_of(id: Int, filing: Filing) -> FilingView {
  Filing { terms, cards, cents, at, by } = filing
  FilingView {
    id,
    state: terms.state,
    cutoff: terms.cutoff,
    years: terms.years,
    cards,
    cents,
    at,
    by,
  }
}

type Sum = Int where it >= 0

// `cents` is the sum that staff approved.
data NewFiling is Json { state: UsState, cutoff: Date, cents: Sum }

fn is_large(new: NewFiling) -> Bool {
  database.state().has_more_dormant_cards(new.state, new.cutoff, turns.most_cards_in_small_filing)
}

fn file(staff: Finance, request: Request, new: NewFiling) -> Response {
  // Staff who are told of a success pay the state, so their reply has to be that of the write.
  claim if succeeds {
    last saved_state.Database.write returned saved and identical(result, saved)
  }

  // It's only tried again if no try has been saved.
  claim before saved_state.Database.write {
    every saved_state.Database.write failed refusal { refusal.had_no_effect() }
      and not (saved_state.Database.write returned _)
  }

  queries.allow_only(request, [])
  turns.for_filing_with_retries(
    () => is_large(new),
    () => writes.save(request, staff.caller, (stored, tx) => {
      // The filing is made once, for the state, the cutoff and the sum that were sent.
      claim State.file.calls.size == 1 and succeeds == (State.file returned _)
      claim before State.file(_, _, state, cutoff, approved) {
        state == new.state and cutoff == new.cutoff and approved == new.cents
      }

      (id, filing) = stored.file(tx, new.state, new.cutoff, new.cents)
      Created(view_of(id, filing)).respond()
    }),
  )
}

data AllFilings is Json { filings: List<FilingView> }

fn show_all(_: Finance, request: Request) -> AllFilings {
  queries.allow_only(request, [])
  filings = database.read(request, stored => stored.all_filings())
  AllFilings { filings: filings.map(((id, filing)) => view_of(id, filing)) }
}

fn list_cards(_: Finance, request: Request, id: Int) -> Response {
  queries.allow_only(request, [])
  turns.for_view(() => database.read(request, stored => {
    sheets.download("filing-{id}.csv", card_lists.sheet_of(stored.filed_cards(id)))
  }))
}
