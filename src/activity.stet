// A card's history. It has an entry for each change, numbered from 1.
import ./cards { Card, Change }

pub type Kind = opening | redemption | reload | move | filing | void

// `cents` is how far the balance moved, so it's negative for a redemption or a filing. `card` is
// the card as the change left it. Only a filing's entry has `filing`, which is that filing's id.
pub data Entry { at: Moment, by: Text, kind: Kind, cents: Int, card: Card, filing: Int? = none }

pub fn Entry.moved_by_filing(self) -> Int {
  if @kind == :filing { @cents } else { 0 }
}

pub fn opening(card: Card, by: Str, at: Moment) -> Entry {
  Entry { at, by, kind: :opening, cents: card.balance, card }
}

pub fn of_change(change: Change, card: Card, by: Str, at: Moment) -> Entry {
  match change {
    :redemption(cents) => Entry { at, by, kind: :redemption, cents: -cents, card }
    :reload(cents) => Entry { at, by, kind: :reload, cents, card }
    :move(_) => Entry { at, by, kind: :move, cents: 0, card }
    :void(cents) => Entry { at, by, kind: :void, cents, card }
  }
}

// `was` is the card before its balance was handed over.
pub fn of_filing(filing: Int, was: Card, by: Str, at: Moment) -> Entry {
  Entry { at, by, kind: :filing, cents: -was.balance, card: Card { ..was, balance: 0 }, filing }
}
