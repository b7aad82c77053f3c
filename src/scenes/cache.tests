// That a total stays cached until one of its cards changes, and is never stale after that.
import json
import tasks
import server/scenarios { Reply, move_clock, set_disk_fault, wait }
import /src/main { sum_time, with_server, with_slow_sums }
import ./setups { add_ny_and_ca_from_2015, add_sample_cards, prepare_for_reporting }
import ./steps {
  add_card, balance_of, entry_at, file, finance, import_cards, long_view, move_owner, new_card,
  redeem, reload, server_time, start_of, till, totals, totals_in, totals_in_sheet, view_during,
  void,
}

with scenarios

// ## Clearing

// The totals that a reload of the whole view has to add up again, each as "CA under_1_year".
fn summed_again() -> List<Text> {
  wait(1s)
  now = server_time()
  summed_since(finance().get("/totals"), now)
}

fn summed_since(view: Reply, since: Moment) -> List<Text> {
  var lines = List<Text>()
  report = json.parse(view.body)
  for line in report.at("totals").items() {
    if line.at("summed_at").decode<Moment>() >= since {
      lines.push("{line.at("state").text()} {line.at("bucket").text()}")
    }
  }

  lines
}

test "a redemption or a reload clears the totals that its card leaves and joins, and no others" {
  with_server(() => {
    add_sample_cards()
    expect summed_again().size == 56 * 6
    expect summed_again().is_empty()

    _ = redeem("ny-old", 1000)
    expect summed_again() == ["NY under_1_year", "NY from_5_years"]
    _ = reload("ca-new", 7)
    expect summed_again() == ["CA under_1_year"]
    expect redeem("ca-365-days", 301).status() == 409
    expect summed_again().is_empty()
    expect totals() == ["CA under_1_year 28", "CA from_1_to_2_years 300", "NY under_1_year 3000"]
  })
}

test "when an owner moves, the balance goes to the new state and keeps its age" {
  with_server(() => {
    add_sample_cards()
    expect totals("?bucket=from_5_years") == ["NY from_5_years 4000"]
    expect move_owner("ny-old", "OR").status() == 200
    expect totals("?bucket=from_5_years") == ["OR from_5_years 4000"]
    expect entry_at(till().get("/cards/ny-old/activity"), 0)
      == "move of 0 by shop leaves 4000 in OR"
  })
}

test "a total from before a change doesn't come back when the clock is set back" {
  with_server(() => {
    add_sample_cards()
    expect totals("?state=CA") == ["CA under_1_year 21", "CA from_1_to_2_years 300"]
    move_clock(24h * 400)
    _ = redeem("ca-365-days", 100)
    move_clock(-24h * 400)
    expect totals("?state=CA") == ["CA under_1_year 221"]
  })
}

// Each reader and the till go at once, in many orders, starting from a cache that's empty or full.
test "a view shows a redemption whole or not at all, and always once it's acknowledged" {
  is_cached = each(false, true)
  with_server(() => {
    add_sample_cards()
    before: List<Text> = ["NY from_5_years 4000"]
    after: List<Text> = ["NY under_1_year 3000"]
    if is_cached { _ = totals("?state=NY") }
    simulate(only: [], () => tasks.map_index(3, i => {
      if i == 0 { expect redeem("ny-old", 1000).status() == 200 }
      seen = totals("?state=NY")
      expect seen == after or (i > 0 and seen == before)
    }))

    expect totals("?state=NY") == after
  })
}

test "whatever fails during a redemption, the totals agree with the card" {
  with_server(() => {
    _ = add_card("a", "NY", 500, "2027-03-01")
    expect totals("?state=NY") == ["NY under_1_year 500"]
    _ = simulate(() => tasks.all(() => redeem("a", 200), () => finance().get("/totals?state=NY")))
    expect totals("?state=NY") == ["NY under_1_year {balance_of("a")}"]
    _ = reload("a", 1)
    expect totals("?state=NY") == ["NY under_1_year {balance_of("a")}"]
  })
}

// ## Midnight

// Both cards change bucket at the end of 2027-03-01, so a writer and a reader on different sides of
// that midnight disagree about which totals they're in.
fn add_cards_that_age_tonight() {
  _ = add_card("idle", "CA", 1, "2026-03-02")
  _ = add_card("used", "CA", 500, "2025-03-02")
}

// What California's view has to show on each date, before and after 200 is redeemed from "used".
table california(as_of: Str, is_redeemed: Bool) -> Str {
  "2027-03-01" | false => "CA under_1_year 1, CA from_1_to_2_years 500"
  "2027-03-01" | true  => "CA under_1_year 301"
  "2027-03-02" | false => "CA from_1_to_2_years 1, CA from_2_to_3_years 500"
  "2027-03-02" | true  => "CA under_1_year 300, CA from_1_to_2_years 1"
  _            | _     => "no other date is expected"
}

fn shows_california(view: Reply, is_redeemed: Bool) -> Bool {
  totals_in(view).join(", ") == california(view.text_at("as_of"), is_redeemed)
}

fn set_clock_before_midnight(by: Duration) {
  move_clock(start_of("2027-03-02") - by - server_time())
}

test "views that overlap a redemption and midnight are each right for their own date" {
  is_cached = each(false, true)
  time_left = each(1ms, 5ms, 20ms, 100ms)
  with_server(() => {
    add_cards_that_age_tonight()
    if is_cached { _ = totals("?state=CA") }
    set_clock_before_midnight(time_left)
    simulate(only: [], () => tasks.map_index(3, i => {
      if i == 0 { expect redeem("used", 200).status() == 200 }
      view = finance().get("/totals?state=CA")
      expect shows_california(view, true) or (i > 0 and shows_california(view, false))
    }))

    wait(1s)
    expect totals("?state=CA").join(", ") == california("2027-03-02", true)
  })
}

test "a redemption that's dated before midnight and saved after it clears the new day's totals" {
  with_server(() => {
    add_cards_that_age_tonight()
    set_clock_before_midnight(1s)
    set_disk_fault(:slow(3s))
    (redeemed, meanwhile) = tasks.all(
      () => redeem("used", 200),
      () => {
        wait(2s)
        finance().get("/totals?state=CA")
      },
    )

    expect redeemed.text_at("last_activity") == "2027-03-01"
    expect meanwhile.text_at("as_of") == "2027-03-02" and shows_california(meanwhile, false)
    expect totals("?state=CA").join(", ") == california("2027-03-02", true)
  })
}

// ## Changes during a view

const both_states = "/totals?state=CA&state=NY"

test "a view shows a redemption from a cached total, made while it adds up another" {
  summed = each(0..6)
  with_slow_sums(() => {
    add_ny_and_ca_from_2015()
    expect totals("?state=NY") == ["NY from_5_years 4000"]
    view = view_during(both_states, summed, () => { expect redeem("ny", 1000).status() == 200 })
    expect totals_in(view) == ["CA from_5_years 700", "NY under_1_year 3000"]
  })
}

test "a download shows a reload that's made while it adds up" {
  summed = each(0, 335)
  with_slow_sums(() => {
    add_ny_and_ca_from_2015()
    sheet = view_during("/totals.csv", summed, () => { expect reload("ca", 500).status() == 200 })
    expect totals_in_sheet(sheet) == ["CA under_1_year 1200", "NY from_5_years 4000"]
  })
}

test "a view shows a move to a state that it has already added up" {
  summed = each(6..12)
  with_slow_sums(() => {
    add_ny_and_ca_from_2015()
    view = view_during(both_states, summed, () => { expect move_owner("ny", "CA").status() == 200 })

    expect totals_in(view) == ["CA from_5_years 4700"]
  })
}

test "a view of the totals shows a filing that's made while it adds up" {
  is_cached = each(false, true)
  summed = each(0, 5, 11)
  with_slow_sums(() => {
    prepare_for_reporting()
    if is_cached { _ = totals("?state=NY") }
    view = view_during(long_view, summed, () => { expect file("NY", 4300).status() == 201 })
    expect totals_in(view) == ["CA from_5_years 300", "NY from_5_years 700"]
  })
}

test "a view of the totals shows a void that's made while it adds up" {
  is_cached = each(false, true)
  summed = each(0, 5, 11)
  with_slow_sums(() => {
    add_ny_and_ca_from_2015()
    _ = redeem("ny", 1000)
    if is_cached { _ = totals("?state=NY") }
    view = view_during(long_view, summed, () => { expect void("ny", 1000).status() == 200 })
    expect totals_in(view) == ["CA from_5_years 700", "NY from_5_years 4000"]
  })
}

test "a total that's brought up to date says so, and the others keep their times" {
  with_slow_sums(() => {
    add_ny_and_ca_from_2015()
    _ = totals("?state=NY")
    wait(1s)
    began = server_time()
    view = view_during(both_states, 0, () => { expect redeem("ny", 1000).status() == 200 })
    expect summed_since(view, began).filter(line => line.starts_with("NY"))
      == ["NY under_1_year", "NY from_5_years"]
  })
}

test "a view takes no longer while tills and imports never pause" {
  with_slow_sums(() => {
    add_ny_and_ca_from_2015()
    began = Clock.monotonic()
    (_, (status, took)) = tasks.all(
      () => {
        for n in 0..60 {
          expect redeem("ny", 1).status() == 200
          expect import_cards([new_card("{n}", "CA", 1, "2015-01-01")]).status() == 201
          wait(sum_time / 2)
        }
      },
      () => (finance().get(both_states).status(), Clock.monotonic() - began),
    )

    expect status == 200 and took < sum_time * 13
  })
}

test "a view that began before midnight shows a redemption after it, for the new date" {
  with_slow_sums(() => {
    add_ny_and_ca_from_2015()
    add_cards_that_age_tonight()
    set_clock_before_midnight(sum_time * 2)
    view = view_during("/totals?state=CA", 4, () => { expect redeem("used", 200).status() == 200 })
    expect view.text_at("as_of") == "2027-03-02"
    expect totals_in(view)
      == ["CA under_1_year 300", "CA from_1_to_2_years 1", "CA from_5_years 700"]
  })
}
