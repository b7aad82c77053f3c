// The places that an owner can live in: the 50 states, DC and the five inhabited territories.

// `code` is the postal code, and `fips` is the federal number, which never changes.
pub table UsState          | code: Str | fips: u8 {
  alabama                  | "AL"      | 1
  alaska                   | "AK"      | 2
  arizona                  | "AZ"      | 4
  arkansas                 | "AR"      | 5
  california               | "CA"      | 6
  colorado                 | "CO"      | 8
  connecticut              | "CT"      | 9
  delaware                 | "DE"      | 10
  district_of_columbia     | "DC"      | 11
  florida                  | "FL"      | 12
  georgia                  | "GA"      | 13
  hawaii                   | "HI"      | 15
  idaho                    | "ID"      | 16
  illinois                 | "IL"      | 17
  indiana                  | "IN"      | 18
  iowa                     | "IA"      | 19
  kansas                   | "KS"      | 20
  kentucky                 | "KY"      | 21
  louisiana                | "LA"      | 22
  maine                    | "ME"      | 23
  maryland                 | "MD"      | 24
  massachusetts            | "MA"      | 25
  michigan                 | "MI"      | 26
  minnesota                | "MN"      | 27
  mississippi              | "MS"      | 28
  missouri                 | "MO"      | 29
  montana                  | "MT"      | 30
  nebraska                 | "NE"      | 31
  nevada                   | "NV"      | 32
  new_hampshire            | "NH"      | 33
  new_jersey               | "NJ"      | 34
  new_mexico               | "NM"      | 35
  new_york                 | "NY"      | 36
  north_carolina           | "NC"      | 37
  north_dakota             | "ND"      | 38
  ohio                     | "OH"      | 39
  oklahoma                 | "OK"      | 40
  oregon                   | "OR"      | 41
  pennsylvania             | "PA"      | 42
  rhode_island             | "RI"      | 44
  south_carolina           | "SC"      | 45
  south_dakota             | "SD"      | 46
  tennessee                | "TN"      | 47
  texas                    | "TX"      | 48
  utah                     | "UT"      | 49
  vermont                  | "VT"      | 50
  virginia                 | "VA"      | 51
  washington               | "WA"      | 53
  west_virginia            | "WV"      | 54
  wisconsin                | "WI"      | 55
  wyoming                  | "WY"      | 56
  american_samoa           | "AS"      | 60
  guam                     | "GU"      | 66
  northern_mariana_islands | "MP"      | 69
  puerto_rico              | "PR"      | 72
  virgin_islands           | "VI"      | 78
}

pub UsState is Shown {
  fn text(self) -> Text { @code }
}

pub UsState is FromText {
  misfit = "must be a state's postal code, such as CA"
  fn read(text: Str) -> UsState? { UsState.all.first_where(state => state.code == text) }
}

// So one state's rows can be stored under its code without touching another's.
pub proof fn codes_differ(a: UsState, b: UsState) { claim (a.code == b.code) == (a == b) }

test "each state is read back from its code" {
  state = each(UsState.all)
  expect UsState.read("{state}") == state
}

expect UsState.all.size == 56
expect UsState.read("ca") is none
