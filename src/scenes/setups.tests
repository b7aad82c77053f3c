// The cards that scenes start with. The clock starts just after 09:00 UTC on 2027-03-01, and the
// second group of these sets it back to 2027-01-07.
import server/scenarios
import /src/main { with_server }
import ./steps { add_card, import_cards, new_card, set_date, set_period, till }

// ## On 2027-03-01

// The only card is "a", which was last active in 2020.
pub fn with_500_cents_in_ca(scene: fn()) {
  with_server(() => {
    _ = add_card("a", "CA", 500, "2020-01-01")
    scene()
  })
}

// Each card has its state's code as its id, in lower case.
pub fn add_ny_and_ca_from_2015() {
  _ = add_card("ny", "NY", 4000, "2015-01-01")
  _ = add_card("ca", "CA", 700, "2015-01-01")
}

pub fn add_sample_cards() {
  _ = add_card("ca-new", "CA", 1, "2027-03-01")
  _ = add_card("ca-364-days", "CA", 20, "2026-03-02")
  _ = add_card("ca-365-days", "CA", 300, "2026-03-01")
  _ = add_card("ny-old", "NY", 4000, "2001-01-01")
}

// ## On 2027-01-07

pub const card_due_in_ny =
  `{"id":"a","state":"NY","balance_cents":4000,"last_activity":"2021-06-30"}`

// New York's period is 5 years, and the only card is "a", as above.
pub fn with_4000_cents_due_in_ny(scene: fn()) {
  with_server(() => {
    set_date("2027-01-07")
    expect set_period("NY", 5).status() == 200
    expect till().post("/cards", card_due_in_ny).status() == 201
    scene()
  })
}

// Sets the date, and adds cards on both sides of falling due on `june_30`. California has no
// period.
pub fn prepare_for_reporting() {
  set_date("2027-01-07")
  added = import_cards([
    new_card("a", "NY", 4000, "2021-06-30"),
    new_card("Z", "NY", 50, "2021-06-30"),
    new_card("b", "NY", 700, "2021-07-01"),
    new_card("c", "NY", 250, "2015-01-01"),
    new_card("empty", "NY", 0, "2015-01-01"),
    new_card("leap", "TX", 900, "2020-02-29"),
    new_card("ca", "CA", 300, "2015-01-01"),
  ])

  expect added.status() == 201
  expect set_period("NY", 5).status() == 200 and set_period("TX", 3).status() == 200
}

pub fn with_cards_due(scene: fn()) {
  with_server(() => {
    prepare_for_reporting()
    scene()
  })
}

// The rows of New York's list, in `with_cards_due`.
pub const new_york_cards: List<Text> = ["c,2015-01-01,250", "Z,2021-06-30,50", "a,2021-06-30,4000"]

const odd_ids: List<Text> = ["-", "-x", "007", "10", "1E5", "9", "X", "_", "x", "x-", "x0", "xx"]

// Adds cards with those ids to Texas, and returns its list.
pub fn add_odd_cards() -> List<Text> {
  _ = import_cards(odd_ids.reversed().map(id => new_card(id, "TX", 1, "1990-01-02")))
  _ = import_cards([new_card("z", "TX", 2, "1990-01-01")])
  rows = odd_ids.map(id => "{id},1990-01-02,1")
  ["z,1990-01-01,2"] + rows + ["leap,2020-02-29,900"]
}
