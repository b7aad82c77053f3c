// What the views of the totals show, as JSON and as spreadsheets.
import csv
import json
import server/scenarios { anonymous, move_clock }
import /src/main { with_server }
import ./setups { add_ny_and_ca_from_2015, add_sample_cards, with_4000_cents_due_in_ny }
import ./steps { SheetRow, file, finance, is_unknown_name, redeem, till, totals }

with scenarios

// ## Totals

test "the whole view has a total for every state and bucket" {
  with_server(() => {
    add_sample_cards()
    expect totals() == ["CA under_1_year 21", "CA from_1_to_2_years 300", "NY from_5_years 4000"]

    report = finance().get("/totals")
    expect report.text_at("as_of") == "2027-03-01" and report.int_at("totals.size") == 56 * 6
    expect (report.int_at("totals.1.from_days"), report.int_at("totals.1.to_days")) == (365, 730)
    expect report.json_at("totals.5.to_days") == "null"
  })
}

test "a view can be narrowed to some states and buckets" {
  with_server(() => {
    add_sample_cards()
    expect totals("?state=NY&state=NY&state=TX") == ["NY from_5_years 4000"]
    expect totals("?bucket=under_1_year") == ["CA under_1_year 21"]
    expect finance().get("/totals?state=CA&bucket=from_5_years").int_at("totals.size") == 1
    expect finance().get("/totals?state=XX").status() == 400
    expect finance().get("/totals?bucket=old").status() == 400
  })
}

test "a misspelled filter is refused, once the caller is known to be finance staff" {
  with_server(() => {
    add_ny_and_ca_from_2015()
    expect is_unknown_name(finance().get("/totals?states=NY"), "states")
    expect is_unknown_name(finance().get("/totals?State=NY"), "State")
    expect is_unknown_name(finance().get("/totals.csv?state=NY&as_of=2026-06-30"), "as_of")
    expect finance().get("/totals?state=NY&state=NY&bucket=from_5_years").int_at("cents") == 4000
    for path in ["/totals?states=NY", "/totals.csv?states=NY"] {
      expect till().get(path).status() == 403 and anonymous().get(path).status() == 401
    }

    // Other routes still ignore a name that they don't know.
    expect finance().get("/cards/ny/activity?states=NY").status() == 200
  })
}

// One part of a query, and the name in it that isn't a filter's.
table Part    | text: Str             | unknown: Str? {
  state       | "state=NY"            | none
  bucket      | "bucket=from_5_years" | none
  escaped     | "st%61te=NY"          | none
  nothing     | ""                    | none
  upper_case  | "BUCKET=from_5_years" | "BUCKET"
  shorter     | "stat=NY"             | "stat"
  indexed     | "state%5B%5D=NY"      | "state[]"
  spaced      | "state+=NY"           | "state "
  second_mark | "?state=NY"           | "?state"
  no_value    | "NY"                  | "NY"
  empty_value | "as_of="              | "as_of"
}

type Parts = List<Part> where it.size <= 4

// This finds the routes by itself, so it also covers a view that's added later.
test "every view refuses the first name in its query that isn't a filter" (
  parts: Parts,
  name: Text,
) {
  query = parts.map(part => part.text).join("&")
  unknown = parts.filter_map(part => part.unknown).first()
  with_server(() => {
    for (_, path) in scenarios.served_routes().filter(((_, path)) => path.starts_with("/totals")) {
      reply = finance().get("{path}?{query}")
      expect if unknown is some(first) {
        is_unknown_name(reply, first)
      } else {
        reply.status() == 200
      }

      // An unknown name is reported even if a filter's value is wrong too.
      if name is not "" | "state" | "bucket" {
        expect is_unknown_name(finance().get("{path}?state=XX&{name.percent_encode()}=1"), name)
      }
    }
  })
}

test "a card changes bucket at midnight UTC" {
  with_server(() => {
    add_sample_cards()
    move_clock(14h + 58m)
    expect totals("?state=CA") == ["CA under_1_year 21", "CA from_1_to_2_years 300"]
    move_clock(2m)
    expect totals("?state=CA") == ["CA under_1_year 1", "CA from_1_to_2_years 320"]
  })
}

// ## Spreadsheets

test "a view is downloaded as a CSV file" {
  with_server(() => {
    add_sample_cards()
    sheet = finance().get("/totals.csv?state=CA&bucket=from_1_to_2_years&bucket=from_5_years")
    expect sheet.header("content-type") == "text/csv; charset=utf-8"
    expect sheet.header("content-disposition").contains("liability-2027-03-01.csv")
    expect sheet.body.split_text("\r\n").list() == [
      "\u{feff}as_of,state,bucket,from_days,to_days,cents",
      "2027-03-01,CA,from_1_to_2_years,365,730,300",
      "2027-03-01,CA,from_5_years,1825,,0",
      "",
    ]
  })
}

test "a download shows the same totals as the view, after a redemption too" {
  with_server(() => {
    add_sample_cards()
    for _ in 0..2 {
      rows = csv.decode<SheetRow>(finance().get("/totals.csv").body, ',')
      expect rows.size == 56 * 6
      expect rows.filter(row => row.cents != 0).map(row => "{row.state} {row.bucket} {row.cents}")
        == totals()
      expect redeem("ny-old", 1000).status() == 200
    }
  })
}

test "a view and its download have just the lines that were asked for" {
  states = each("", "&state=NY", "&state=NY&state=CA&state=NY")
  buckets = each("", "&bucket=from_5_years", "&bucket=from_5_years&bucket=under_1_year")
  query = states + buckets
  with_server(() => {
    add_sample_cards()
    whole = csv.decode<SheetRow>(finance().get("/totals.csv").body, ',')
    wanted = whole.filter(row => {
      (states == "" or states.contains(row.state))
        and (buckets == "" or buckets.contains(row.bucket))
    })

    expect csv.decode<SheetRow>(finance().get("/totals.csv?{query}").body, ',') == wanted
    expect json.decode<List<SheetRow>>(finance().get("/totals?{query}").json_at("totals")) == wanted
  })
}

test "each download has its own name, and only a view's begins with a byte order mark" {
  (path, name, has_mark) = each(
    ("/totals.csv", "liability-2027-01-07.csv", true),
    ("/due.csv?cutoff=2026-06-30", "due-2026-06-30.csv", true),
    ("/due/NY/cards.csv?cutoff=2026-06-30", "due-NY-2026-06-30.csv", false),
    ("/filings/1/cards.csv", "filing-1.csv", false),
  )

  with_4000_cents_due_in_ny(() => {
    expect file("NY", 4000).status() == 201
    sheet = finance().get(path)
    expect sheet.header("content-disposition").contains("filename=\"{name}\"")
    expect sheet.body.starts_with("\u{feff}") == has_mark
  })
}
