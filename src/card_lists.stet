// The list of cards that goes with a report to a state.
import csv
import time { Date }

pub data ListedCard { id: Text, last_activity: Date, cents: Int }

// `for_people` would put a ' before an id such as -a, which would then name no card. It isn't
// needed, since an id has none of the characters that a harmful formula takes.
pub fn sheet_of(cards: [ListedCard]) -> csv.Writer {
  var sheet = csv.Writer.for_programs(',')
  sheet.write_row(["id", "last_activity", "cents"])
  for card in cards {
    sheet.write_row([card.id, "{card.last_activity}", "{card.cents}"])
  }

  sheet
}
