// Selling a card, and importing many.
import server/scenarios { kill, start }
import /src/main { with_server }
import ./setups { add_ny_and_ca_from_2015, with_4000_cents_due_in_ny }
import ./steps {
  add_card, date_on, due, due_cards, file, finance, import_cards, is_bad_field, is_card, is_too_old,
  new_card, redeem, reload, set_date, till, totals, void,
}

with scenarios

// ## One card

test "a new card is active today, and its id stays taken after a crash" {
  with_server(() => {
    added = till().post("/cards", `{"id":"a","state":"CA","balance_cents":500}`)
    expect added.status() == 201
    expect added.body == `{"id":"a","state":"CA","balance_cents":500,"last_activity":"2027-03-01"}`

    kill()
    start([])
    expect add_card("a", "NY", 1, "2020-01-01").status() == 409
  })
}

test "a card that's being sold is active today if its last activity is missing or null" {
  with_server(() => {
    add_ny_and_ca_from_2015()
    expect till().post("/cards", `{"id":"b","state":"TX","balance_cents":200}`).status() == 201
    with_null = `{"id":"c","state":"TX","balance_cents":30,"last_activity":null}`
    expect till().post("/cards", with_null).status() == 201
    expect totals("?state=TX") == ["TX under_1_year 230"]
  })
}

test "a card that makes no sense is refused" {
  with_server(() => {
    expect add_card("", "CA", 1, "2027-03-01").status() == 400
    expect add_card("a/b", "CA", 1, "2027-03-01").status() == 400
    expect add_card("a".repeat(65), "CA", 1, "2027-03-01").status() == 400
    expect add_card("a", "XX", 1, "2027-03-01").status() == 400
    expect add_card("a", "CA", -1, "2027-03-01").status() == 400
    expect add_card("a", "CA", 100_000_001, "2027-03-01").status() == 400
    expect add_card("a", "CA", 1, "2027-02-29").status() == 400
    expect add_card("a", "CA", 1, "2027-03-02").status() == 400
    expect add_card("a".repeat(64), "CA", 100_000_000, "2027-03-01").status() == 201
  })
}

// ## Imports

test "an import adds all of its cards or none, and says which was refused" {
  with_server(() => {
    good = new_card("a", "CA", 1, "2027-03-01")
    twice = import_cards([good, good])
    expect twice.status() == 409 and twice.contains("cards[1]")
    early = import_cards([good, new_card("b", "NY", 20, "2027-03-02")])
    expect early.status() == 400 and early.contains("cards[1]")
    expect import_cards(List.filled(1_001, good)).status() == 400
    expect totals().is_empty()

    expect import_cards([good, new_card("b", "NY", 20, "2001-01-01")]).int_at("added") == 2
    expect totals() == ["CA under_1_year 1", "NY from_5_years 20"]
  })
}

test "an import is refused whole if a card's last activity is missing or null" {
  ending = each("}", `,"last_activity":null}`)
  with_server(() => {
    add_ny_and_ca_from_2015()
    undated = `{"id":"b","state":"TX","balance_cents":200` + ending
    refused = import_cards([new_card("a", "TX", 100, "2016-03-01"), undated])
    expect refused.status() == 400 and refused.text_at("field") == "cards[1].last_activity"
    expect till().get("/cards/a").status() == 404
    expect finance().get("/totals").int_at("cents") == 4700
  })
}

type SentDate = missing | null | empty | days_ago(u16)
type SentDates = List<SentDate> where it.size <= 5

fn SentDate.card(self, id: Str) -> Text {
  start = `{"id":"` + id + `","state":"TX","balance_cents":1`
  match self {
    :missing => start + "}"
    :null => start + `,"last_activity":null}`
    :empty => start + `,"last_activity":""}`
    :days_ago(days) => new_card(id, "TX", 1, date_on(-Int(days)))
  }
}

test "an import stores the dates that were sent, or names the first that's missing or too old" (
  dates: SentDates,
) {
  with_server(() => {
    cards = List.filled_by(dates.size, i => dates[i].card("{i}"))
    reply = import_cards(cards)
    if dates.find_where(date => date is not :days_ago(_)) is some(first) {
      expect reply.status() == 400 and reply.text_at("field") == "cards[{first}].last_activity"
      expect totals("?state=TX").is_empty()
    } else if dates.find_where(date => date is :days_ago(days) and date_on(-Int(days)) < "1990")
        is some(first) {
      expect is_too_old(reply) and is_bad_field(reply, "cards[{first}]")
      expect totals("?state=TX").is_empty()
    } else {
      expect reply.status() == 201
      for i, card in cards { expect till().get("/cards/{i}").body == card }
    }
  })
}

// ## Placeholder dates

test "a new card can't have been last active before 1990" {
  with_4000_cents_due_in_ny(() => {
    for date in ["0001-01-01", "1970-01-01", "1989-12-31"] {
      expect is_too_old(add_card("b", "NY", 100, date))
    }

    expect till().get("/cards/b").status() == 404
    expect is_too_old(add_card("a", "NY", 4000, "1970-01-01"))
    expect add_card("b", "NY", 100, "1990-01-01").status() == 201
    expect due("NY") == (2, 4100)
  })
}

test "an import saves nothing, and names its first card that's too old or in the future" {
  with_4000_cents_due_in_ny(() => {
    b = new_card("b", "NY", 100, "2020-01-01")
    c = new_card("c", "NY", 100, "1900-01-01")
    d = new_card("d", "NY", 100, "2999-01-01")
    too_old = import_cards([b, c, d])
    expect is_too_old(too_old) and is_bad_field(too_old, "cards[1]")
    early = import_cards([b, d, c])
    expect early.text_at("error") == "future_activity" and is_bad_field(early, "cards[1]")
    expect till().get("/cards/b").status() == 404
    expect finance().get("/totals").int_at("cents") == 4000
  })
}

test "a stored card from before 1990 keeps its date, and can be used, voided and filed" {
  with_4000_cents_due_in_ny(() => {
    // Such a card can't be added any more, so this one is reloaded while the clock says 1970.
    _ = add_card("old", "NY", 499, "2020-01-01")
    set_date("1970-01-01")
    _ = reload("old", 1)
    set_date("2027-01-07")
    kill()
    start([])

    expect due_cards("NY") == ["old,1970-01-01,500", "a,2021-06-30,4000"]
    expect redeem("old", 100).status() == 200
    expect is_card(void("old", 100), new_card("old", "NY", 500, "1970-01-01"))
    expect file("NY", 4500).status() == 201
  })
}
