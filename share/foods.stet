// The foods that households trade. The list is fixed, and gives each food a size of package, so
// that one household's "3 salmon" means the same as another's.
import time { Date }

pub table Kind | label: Str {
  fish         | "Fish"
  shellfish    | "Shellfish"
  game         | "Game"
  birds        | "Birds"
  berries      | "Berries"
  plants       | "Greens and garden"
}

// `month` is when the harvest usually begins. A food is saved by its name, so don't rename one.
pub table Food  | label: Str          | kind: Kind | package: Str  | month: time.Month {
  salmon        | "Salmon"            | :fish      | "2 lb fillet" | 7
  smoked_salmon | "Smoked salmon"     | :fish      | "1 lb bag"    | 8
  halibut       | "Halibut"           | :fish      | "1 lb pack"   | 6
  cod           | "Cod"               | :fish      | "1 lb pack"   | 5
  rockfish      | "Rockfish"          | :fish      | "1 lb pack"   | 6
  whitefish     | "Whitefish"         | :fish      | "2 lb pack"   | 9
  sheefish      | "Sheefish"          | :fish      | "2 lb pack"   | 4
  trout         | "Trout and char"    | :fish      | "1 lb pack"   | 6
  hooligan      | "Hooligan"          | :fish      | "quart bag"   | 5
  herring_eggs  | "Herring eggs"      | :fish      | "quart bag"   | 4
  crab          | "Crab"              | :shellfish | "1 lb bag"    | 7
  shrimp        | "Shrimp"            | :shellfish | "1 lb bag"    | 5
  clams         | "Clams"             | :shellfish | "pint tub"    | 5
  moose         | "Moose"             | :game      | "2 lb pack"   | 9
  caribou       | "Caribou"           | :game      | "2 lb pack"   | 9
  deer          | "Deer"              | :game      | "2 lb pack"   | 10
  waterfowl     | "Duck and goose"    | :birds     | "2 lb pack"   | 9
  ptarmigan     | "Ptarmigan"         | :birds     | "bag of two"  | 10
  blueberries   | "Blueberries"       | :berries   | "quart bag"   | 8
  salmonberries | "Salmonberries"     | :berries   | "quart bag"   | 7
  cranberries   | "Cranberries"       | :berries   | "quart bag"   | 9
  crowberries   | "Crowberries"       | :berries   | "quart bag"   | 9
  raspberries   | "Raspberries"       | :berries   | "quart bag"   | 8
  wild_greens   | "Wild greens"       | :plants    | "quart bag"   | 6
  mushrooms     | "Mushrooms"         | :plants    | "pint bag"    | 8
  rhubarb       | "Rhubarb"           | :plants    | "quart bag"   | 6
  vegetables    | "Garden vegetables" | :plants    | "quart bag"   | 8
}

// The food's name in the middle of a sentence.
pub fn Food.noun(self) -> Text { @label.lower_ascii() }

// A first guess at the next harvest, for a household to correct.
pub fn Food.usual_harvest(self, today: Date) -> Date {
  year = if today.month < @month { today.year } else { today.year + 1 }
  Date.of(year, @month, 1) else panic("it's the year 9999")
}

test "the usual harvest is the next one that hasn't begun" {
  july_first = Date { year: 2027, month: 7, day: 1 }
  expect Food.blueberries.usual_harvest(july_first) == Date { year: 2027, month: 8, day: 1 }
  expect Food.salmon.usual_harvest(july_first) == Date { year: 2028, month: 7, day: 1 }
}
