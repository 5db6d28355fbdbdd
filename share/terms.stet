// Amounts of food, as households show them to each other.
import ./foods { Food }

pub type Amount = Size where it >= 1, "Enter 1 or more."

pub data Lot { key food: Food, packages: Amount }

pub fn Lot.label(self) -> Text { "{@food.label} × {@packages.with_commas()}" }

// All that neighbors may know about a freezer.
pub data Listing { spares: List<Lot>, shortages: List<Lot> }
