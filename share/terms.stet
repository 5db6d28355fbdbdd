// Amounts of food, as households show them to each other.
import ./foods { Food }

pub type Amount = Size where it >= 1, "Enter 1 or more."

pub data Lot { key food: Food, packages: Amount }

pub fn Lot.label(self) -> Text { "{@food.label} × {@packages.with_commas()}" }

// All that neighbors may know about a freezer.
pub data Listing { spares: List<Lot>, shortages: List<Lot> }

// A trade, from one household's side. A swap has both lots, and a gift has one.
pub data Terms { gives: Lot? = none, gets: Lot? = none }
  where gives?.food != gets?.food, "Choose one food for a gift, or two different foods for a swap."

pub fn Terms.is_swap(self) -> Bool { @gives is not none and @gets is not none }

// The same trade, from the other household's side.
pub fn Terms.flipped(self) -> Terms { Terms { gives: @gets, gets: @gives } }

// How many more packages of a food this side has afterward.
pub fn Terms.gain(self, food: Food) -> Int { packages_of(@gets, food) - packages_of(@gives, food) }

fn packages_of(lot: Lot?, food: Food) -> Int {
  if lot is some(it) and it.food == food { it.packages } else { 0 }
}
