// The routes that set dormancy periods, and show what's due to each state.
import csv
import json { Json }
import system
import time { Date }
import server/http { Later, Request, Response }
import server/sheets
import server/verbs { Verbs }
import ./access { Finance }
import ./card_lists
import ./dormancy { Terms, Years }
import ./queries
import ./state { State, database }
import ./turns
import ./us_states { UsState }
import ./writes

pub fn add_routes(edit router: http.Router<Text>) {
  router.with(http.Options { cpu: writes.cpu }, group => {
    group.write("PUT /dormancy/:state", set_period)
    group.write("DELETE /dormancy/:state", remove_period)
  })

  // Adding up or listing millions of cards takes more than a request is usually allowed.
  router.with(http.Options { cpu: 30s, memory: system.no_limit }, group => {
    group.read("GET /due", show)
    group.read("GET /due.csv", download)
    group.read("GET /due/:state/cards.csv", list_cards)
  })
}

// ## Periods

data NewPeriod is Json { years: Years }

fn set_period(staff: Finance, request: Request, state: UsState, new: NewPeriod) -> Response {
  save_period(staff, request, state, new.years)
}

data NoFields is Json {}

fn remove_period(
  staff: Finance,
  request: Request,
  state: UsState,
  body: Later<NoFields>,
) -> Response {
  if request.has_body() { _ = body.read() }  // This refuses any name in it.
  save_period(staff, request, state, none)
}

data PeriodView { state: UsState, years: Int? }
PeriodView is Json { writes_null = true }

fn save_period(staff: Finance, request: Request, state: UsState, years: Years?) -> Response {
  queries.allow_only(request, [])
  writes.save(request, staff.caller, (stored, _) => {
    stored.set_period(state, years)
    http.json_of(200, PeriodView { state, years: stored.period(state) })
  })
}

// ## What's due

// An empty list stands for every state.
data DueWanted is http.Query { cutoff: Date, state: List<UsState> = [] }

data DueLine { state: UsState, years: Int? = none, cards: Int? = none, cents: Int? = none }
DueLine is Json { writes_null = true }

data DueReport is Json { cutoff: Date, due: List<DueLine> }

spec fn DueLine.is_true_of(self, stored: State, cutoff: Date) -> Bool {
  if stored.period(@state) is some(years) {
    terms = Terms { state: @state, years, cutoff }
    @years == years
      and if stored.is_in_order() {
        @cards == stored.cards_owed(terms) and @cents == stored.cents_owed(terms)
      }
  } else {
    @years is none and @cards is none and @cents is none
  }
}

fn line_of(stored: State, state: UsState, cutoff: Date) -> DueLine {
  claim result.state == state and result.is_true_of(stored, cutoff)

  years = stored.period(state) else return DueLine { state }
  due = stored.due(Terms { state, years, cutoff })
  DueLine { state, years, cards: due.cards, cents: due.cents }
}

fn DueWanted.report(self, stored: State) -> DueReport {
  claim result.cutoff == @cutoff and every line in result.due { line.is_true_of(stored, @cutoff) }

  states = UsState.all.filter(state => @state.is_empty() or @state.has(state))
  DueReport { cutoff: @cutoff, due: states.map(state => line_of(stored, state, @cutoff)) }
}

fn show(_: Finance, request: Request, query: Later<DueWanted>) -> DueReport {
  queries.allow_only(request, ["cutoff", "state"])
  view = query.read()
  turns.for_view(() => database.read(request, stored => view.report(stored)))
}

fn cell(number: Int?) -> Text { number.map(it => "{it}") else "" }

fn download(staff: Finance, request: Request, query: Later<DueWanted>) -> Response {
  report = show(staff, request, query)
  var sheet = csv.Writer.for_people(',')
  sheet.write_row(["cutoff", "state", "years", "cards", "cents"])
  for line in report.due {
    sheet.write_row([
      "{report.cutoff}",
      "{line.state}",
      cell(line.years),
      cell(line.cards),
      cell(line.cents),
    ])
  }

  sheets.download("due-{report.cutoff}.csv", sheet)
}

data ListWanted is http.Query { cutoff: Date }

fn list_cards(_: Finance, request: Request, state: UsState, query: Later<ListWanted>) -> Response {
  queries.allow_only(request, ["cutoff"])
  cutoff = query.read().cutoff
  turns.for_view(() => database.read(request, stored => {
    cards = stored.due_cards(stored.terms(state, cutoff))
    sheets.download("due-{state}-{cutoff}.csv", card_lists.sheet_of(cards))
  }))
}
