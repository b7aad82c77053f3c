// The routes that serve totals to finance staff.
import server/http { Later, Request, Response }
import server/saved_state
import server/sheets
import server/verbs { Verbs }
import ./access { Finance }
import ./queries
import ./total_report { TotalsReport, TotalsWanted, report_of }
import ./totals
import ./turns

pub fn add_routes(edit router: http.Router<Text>) {
  // Adding up millions of cards takes longer than a request is usually allowed.
  router.with(http.Options { cpu: 30s }, group => {
    group.read("GET /totals", show)
    group.read("GET /totals.csv", download)
  })
}

fn read_view(request: Request, query: Later<TotalsWanted>) -> TotalsWanted {
  claim if succeeds {
    last Later<TotalsWanted>.read returned view and view == result
  }

  queries.allow_only(request, ["state", "bucket"])
  query.read()
}

fn show(_: Finance, request: Request, query: Later<TotalsWanted>) -> TotalsReport {
  claim before report_of(_, shown) { last read_view returned view and shown == view }
  claim report_of.calls.size == if read_view returned _ { 1 } else { 0 }
  claim if succeeds { last report_of returned report and report == result }

  // After its turn has come, it waits for nothing but totals. So `try_report` has read the data
  // after its last wait.
  claim before turns.wait_to_view { report_of never called }
  claim never uses tasks except [
    turns.wait_to_view,
    turns.Turns.end_view,
    totals.get,
    saved_state.Store.state,
  ]

  view = read_view(request, query)
  turns.for_view(() => report_of(request, view))
}

fn download(staff: Finance, request: Request, query: Later<TotalsWanted>) -> Response {
  // It fetches the same view, once, and waits for nothing else.
  claim show.calls.size == 1
  claim never uses tasks except [show, turns.Turns.end_view]
  claim never uses report_of except [show]

  report = show(staff, request, query)
  sheets.download("liability-{report.as_of}.csv", report.sheet())
}
