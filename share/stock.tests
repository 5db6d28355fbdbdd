import ./helpers { counted, day }

test "part of a week counts as a whole week" {
  expect counted(10, 2, 1).spare(day(0)) == 8
  expect counted(10, 2, 14).spare(day(0)) == 6
  expect counted(10, 2, 15).spare(day(0)) == 4
}

test "part of a package counts as a whole package" {
  expect counted(10, 0.5, 21).needed(day(0)) == 2
  expect counted(1, 0.25, 35).shortage(day(0)) == 1
}

test "just enough is neither spare nor short" {
  stock = counted(6, 2, 21)
  expect stock.spare(day(0)) == 0 and stock.shortage(day(0)) == 0 and stock.lasts(day(0)) == 3
}

test "food lasts only for the weeks that it fills" {
  expect counted(5, 2, 70).lasts(day(0)) == 2
  expect counted(0, 2, 70).lasts(day(0)) == 0
}

test "food that nobody eats is all spare" {
  expect counted(5, 0, 70).spare(day(60)) == 5 and counted(5, 0, 70).lasts(day(0)) is none
}

test "the count goes down as the weeks pass, and the spares stay as they were" {
  stock = counted(30, 2, 70)
  expect stock.on_hand(day(6)) == 30 and stock.on_hand(day(7)) == 28
  expect stock.on_hand(day(84)) == 6
  expect stock.spare(day(each(0..70))) == 10
}

test "half a package a week takes one off every other week" {
  stock = counted(3, 0.5, 70)
  expect [0, 7, 14, 21, 28, 42, 700].map(number => stock.on_hand(day(number)))
    == [3, 3, 2, 2, 1, 0, 0]
}

test "a clock that's set back puts no food back, and makes none spare" {
  stock = counted(30, 2, 70)
  expect stock.on_hand(day(-14)) == 30 and stock.spare(day(-14)) == 6
}

test "a household that has run out is short only for the weeks that are left" {
  stock = counted(4, 2, 70)
  expect stock.shortage(day(0)) == 16
  expect stock.on_hand(day(35)) == 0 and stock.shortage(day(35)) == 10
}

test "nothing is spare or short once the harvest date has come" {
  (stock, today) = (counted(each(0, 900), 2, 70), day(each(70, 71, 100_000)))
  expect stock.needs_new_date(today) and stock.spare(today) == 0 and stock.shortage(today) == 0
}

test "the figures match eating week by week" (packages: u8, quarters: u8, days: u8) {
  stock = counted(Int(packages), Hundredths.units(Int(quarters) * 25), Int(days) + 1)
  var unopened = Int(packages), open_quarters = 0
  for _ in 0..=Int(days) by 7 {
    open_quarters -= Int(quarters)
    while open_quarters < 0 {
      unopened -= 1
      open_quarters += 4
    }
  }

  expect stock.spare(day(0)) == max(0, unopened) and stock.shortage(day(0)) == max(0, -unopened)
}
