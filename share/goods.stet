// How a treat is described and counted. A form shows the message that follows each `where`.

pub type TreatName = Text
  where not it.is_blank() and it.char_count() <= 60, "Enter a name of up to 60 characters."

pub type Note = Text where it.char_count() <= 200, "Keep the note to 200 characters."
pub type Count = Int where 0 <= it <= 1_000_000, "Enter a whole number from 0 to 1,000,000."
pub type Quantity = Int where it >= 1, "Enter a whole number of at least 1."

pub type Reason = Text
  where not it.is_blank() and it.char_count() <= 200, "Say what it's for, in up to 200 characters."

pub table Kind | label: Str {
  chocolate    | "Chocolate"
  coffee       | "Coffee"
  tea          | "Tea"
  sweets       | "Sweets"
  biscuits     | "Biscuits"
  savory       | "Savory"
  fruit        | "Fruit"
  drinks       | "Drinks"
  other        | "Other"
}

pub table Unit | plural: Str {
  bar          | "bars"
  bag          | "bags"
  bottle       | "bottles"
  box          | "boxes"
  can          | "cans"
  cup          | "cups"
  jar          | "jars"
  packet       | "packets"
  piece        | "pieces"
  scoop        | "scoops"
  tin          | "tins"
}

pub fn Unit.amount(self, count: Int) -> Text { count.with_noun(@name, @plural) }

// A treat's unit can change until it has been part of a week, so a storekeeper decides on both.
pub data Amount { count: Int, unit: Unit }

// `by_turns` shares it by turns in the weeks when there's too little for one each.
pub data Details {
  name: TreatName,
  kind: Kind = :chocolate,
  unit: Unit = :bar,
  by_turns: Bool = false,
}

expect Unit.box.amount(1) == "1 box" and Unit.box.amount(1200) == "1,200 boxes"
