// Amounts of food, as households show them to each other.
import ./foods { Food }

pub type Amount = Size where it >= 1, "Enter 1 or more."

pub data Lot { key food: Food, packages: Amount }

pub fn Lot.label(self) -> Text { "{@food.label} × {@packages.with_commas()}" }

pub fn Lot.phrase(self) -> Text {
  "{@packages.with_noun("package", "packages")} of {@food.noun()}"
}

// All that neighbors may know about a freezer.
pub data Listing { spares: List<Lot>, shortages: List<Lot> }

// No food is listed twice, or as both spare and short.
pub spec fn Listing.has_each_food_once(self) -> Bool {
  has_no_repeats(@spares) and has_no_repeats(@shortages) and every spare in @spares {
    every shortage in @shortages { spare.food != shortage.food }
  }
}

pub spec fn has_no_repeats(lots: [Lot]) -> Bool {
  every i in 0..lots.size {
    every j in 0..i { lots[j].food != lots[i].food }
  }
}

pub fn Listing.spare(self, food: Food) -> Size {
  @spares.first_where(lot => lot.food == food)?.packages else 0
}

pub fn Listing.shortage(self, food: Food) -> Size {
  @shortages.first_where(lot => lot.food == food)?.packages else 0
}

// Says why `who`, whose listing this is, can't give a lot. It's none if they can.
pub fn Listing.objection(self, who: Str, lot: Lot?) -> Text? {
  claim (result is none) == if lot is some(asked) { asked.packages <= @spare(asked.food) }

  Lot { food, packages } = try lot
  spare = Amount.of(@spare(food)) else return "{who} can't spare any {food.noun()}."
  if packages <= spare { return none }
  most = Lot { food, packages: spare }
  "{who} can spare only {most.phrase()}."
}

pub const max_offers_a_day = 20

// A trade, from one household's side. A swap has both lots, and a gift has one.
pub data Terms { gives: Lot? = none, gets: Lot? = none }
  where gives?.food != gets?.food, "Choose one food for a gift, or two different foods for a swap."

pub fn Terms.is_swap(self) -> Bool { @gives is not none and @gets is not none }

pub fn Terms.packages_moved(self) -> Int { (@gives?.packages else 0) + (@gets?.packages else 0) }

pub fn Terms.has_same_foods(self, other: Terms) -> Bool {
  @gives?.food == other.gives?.food and @gets?.food == other.gets?.food
}

// The same trade, from the other household's side.
pub fn Terms.flipped(self) -> Terms { Terms { gives: @gets, gets: @gives } }

// How many more packages of a food this side has afterward.
pub fn Terms.gain(self, food: Food) -> Int {
  claim if @gets is some(lot) and lot.food == food { result == lot.packages }
  claim if @gives is some(lot) and lot.food == food { result == -lot.packages }
  claim if @gets?.food != food and @gives?.food != food { result == 0 }

  packages_of(@gets, food) - packages_of(@gives, food)
}

pub fn packages_of(lot: Lot?, food: Food) -> Int {
  if lot is some(it) and it.food == food { it.packages } else { 0 }
}
