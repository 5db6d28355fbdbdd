import random
import ./helpers { in_words }

// A positive number is a spare, and a negative one is a shortage.
fn listing_of(foods: List<(Food, Int)>) -> Listing {
  Listing {
    spares: foods.filter_map(((food, n)) => some(Lot { food, packages: try Amount.of(n) })),
    shortages: foods.filter_map(((food, n)) => some(Lot { food, packages: try Amount.of(-n) })),
  }
}

fn prospect(id: Str, foods: List<(Food, Int)>) -> Prospect {
  Prospect { id, name: id, listing: listing_of(foods) }
}

fn basis_for(foods: List<(Food, Int)>, neighbors: List<Prospect>, offers_left: Size = 20) -> Basis {
  Basis { listing: listing_of(foods), counted: [], neighbors, offers_left }
}

fn planned(basis: Basis, gives_away: Bool = false) -> List<Text> {
  plan(basis, Choices { gives_away }).trades.map(it => "{it.neighbor_id}: {in_words(it.terms)}")
}

test "the smallest swap comes before the largest gift, and asking comes before giving" {
  basis = basis_for(
    [(:salmon, 50), (:moose, -9)],
    [
      prospect("a", [(:salmon, -40)]),
      prospect("b", [(:moose, 5)]),
      prospect("c", [(:salmon, -1), (:moose, 1)]),
    ],
  )

  expect planned(basis) == ["c: 1 salmon for 1 moose", "b: ask 5 moose"]
  expect planned(basis, gives_away: true) == planned(basis) + ["a: give 40 salmon"]
}

test "a tie goes to the most left to spare, and then to the household that was started first" {
  basis = basis_for(
    [(:salmon, 6), (:moose, -20)],
    [
      prospect("c", [(:salmon, -2), (:moose, 4)]),
      prospect("b", [(:salmon, -2), (:moose, 5)]),
      prospect("a", [(:salmon, -2), (:moose, 4)]),
    ],
  )

  expect planned(basis) == [
    "b: 2 salmon for 2 moose",
    "a: 2 salmon for 2 moose",
    "c: 2 salmon for 2 moose",
    "b: ask 3 moose",
    "a: ask 2 moose",
    "c: ask 2 moose",
  ]
}

test "a tie between gifts of ours goes to the largest shortage" {
  basis =
    basis_for([(:salmon, 3)], [prospect("a", [(:salmon, -4)]), prospect("b", [(:salmon, -5)])])
  expect planned(basis, gives_away: true) == ["b: give 3 salmon"]
}

test "the last ties go by the food that we get, and then the food that we give" {
  mine: List<(Food, Int)> = [(:cod, 2), (:salmon, 2), (:deer, -2), (:moose, -2)]
  basis = basis_for(mine, [prospect("a", mine.map(((food, n)) => (food, -n)))])
  expect planned(basis) == ["a: 2 salmon for 2 moose", "a: 2 cod for 2 deer"]
}

test "a plan is cut short only if there was another trade to take" {
  (mine, theirs) = (listing_of([(:moose, -9)]), ["a", "b"].map(id => prospect(id, [(:moose, 1)])))
  outcomes = [0, 1, 2, 3].map(offers_left => {
    made =
      plan(Basis { ..basis_for([], theirs, offers_left: offers_left), listing: mine }, Choices {})
    (Int(made.trades.size), made.is_cut_short)
  })

  expect outcomes == [(0, true), (1, true), (2, false), (2, false)]
}

test "a household with no neighbors or no food has no trades" {
  nothing = Plan { trades: [], is_cut_short: false }
  expect plan(basis_for([(:salmon, 3), (:moose, -3)], []), Choices { gives_away: true }) == nothing
  expect plan(basis_for([], [prospect("a", [(:moose, 3)])]), Choices { gives_away: true })
    == nothing
}

// ## A plain model

// It's written from the rules for plans in NOTES.md, and calls none of the planner's code. A
// household is a row of numbers, one for each of these foods, as in `listing_of`.
const columns: List<Food> = [:salmon, :cod, :moose, :deer, :blueberries]

// Returns the neighbor, the food that we get, the food that we give and the size. A gift has -1 for
// one of its columns.
fn largest_in_step(step: Int, mine: [Int], others: [List<Int>]) -> (Int, Int, Int, Int)? {
  var found: (Int, Int, Int, Int)? = none, to_beat = (0, 0)
  for who, theirs in others {
    for get in -1..columns.size {
      for give in -1..columns.size {
        if (get >= 0, give >= 0) != [(true, true), (true, false), (false, true)][step - 1] {
          continue
        }

        var size = 1_000
        if get >= 0 { size = min(size, min(-mine[get], theirs[get])) }
        if give >= 0 { size = min(size, min(mine[give], -theirs[give])) }
        merit = (size, if step == 3 { -theirs[give] } else { theirs[get] })
        if size > 0 and merit > to_beat {
          found = (who, get, give, size)
          to_beat = merit
        }
      }
    }
  }

  found
}

fn modeled(take start: List<Int>, take village: List<List<Int>>, last_step: Int) -> List<Trade> {
  var mine = start, others = village, trades = List<Trade>()
  for step in 1..=last_step {
    while largest_in_step(step, mine, others) is some((who, get, give, size)) {
      var gives: Lot? = none, gets: Lot? = none
      if get >= 0 {
        mine[get] += size
        others[who][get] -= size
        gets = Lot { food: columns[get], packages: size }
      }

      if give >= 0 {
        mine[give] -= size
        others[who][give] += size
        gives = Lot { food: columns[give], packages: size }
      }

      trades.push(Trade { neighbor_id: "{who}", terms: Terms { gives, gets } })
    }
  }

  trades
}

fn listing_from(row: [Int]) -> Listing {
  listing_of(List.filled_by(columns.size, i => (columns[i], row[i])))
}

// The numbers are small, so that ties are common.
test "plans agree with a plain model" (seed: u32) {
  var rng = random.new(seed)
  for _ in 0..30 {
    var mine = columns.map(_ => Int(rng.below(25)) - 12)
    listing = listing_from(mine)
    var counted = List<Terms>()
    for _ in 0..rng.below(3) {
      i = rng.below(columns.size)
      moved = Lot { food: columns[i], packages: rng.below(6) + 1 }
      if rng.below(2) == 0 {
        counted.push(Terms { gives: moved })
        if mine[i] > 0 { mine[i] = max(0, mine[i] - moved.packages) }
      } else {
        counted.push(Terms { gets: moved })
        if mine[i] < 0 { mine[i] = min(0, mine[i] + moved.packages) }
      }
    }

    var choices = Choices { gives_away: rng.below(2) == 0 }
    var neighbors = List<Prospect>(), others = List<List<Int>>()
    for who in 0..rng.below(8) {
      (id, row) = ("{who}", columns.map(_ => Int(rng.below(11)) - 5))
      (has_offer, has_declined, pick) = (rng.below(6) == 0, rng.below(4) == 0, rng.below(6))
      (is_left_out, is_put_back) = (pick == 0, pick == 1)
      if is_left_out or is_put_back { choices.is_in[id] = is_put_back }
      blocked = OpenOffer {
        id,
        terms: Terms { gets: Lot { food: :cod, packages: 9 } },
        is_counted: false,
      }

      open_offers: List<OpenOffer> = if has_offer { [blocked] } else { [] }
      neighbors.push(Prospect {
        id,
        name: "",
        listing: listing_from(row),
        open_offers,
        has_declined,
      })

      is_out = has_offer or is_left_out or (has_declined and not is_put_back)
      others.push(if is_out { columns.map(_ => 0) } else { row })
    }

    rng.shuffle(edit neighbors)
    offers_left = rng.below(21)
    all = modeled(mine, others, if choices.gives_away { 3 } else { 2 })
    expect plan(Basis { listing, counted, neighbors, offers_left }, choices)
      == Plan { trades: all[..min(all.size, offers_left)], is_cut_short: all.size > offers_left }
  }
}
