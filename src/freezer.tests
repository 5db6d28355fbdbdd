import ../share/helpers { day, lot }
import ./helpers/rows { holding }

test "a listing leaves out a food of which there's just enough" {
  listing = holding([(:moose, 4), (:cod, 10), (:salmon, 11)]).listing(day(0))
  expect listing == Listing { spares: [lot(1, :salmon)], shortages: [lot(6, :moose)] }
}

test "a household can give its last spare package, and no more" {
  mine = holding([(:salmon, 15)])
  expect mine.can_spare(lot(5, :salmon), day(0))
  expect not mine.can_spare(each(lot(6, :salmon), lot(1, :moose)), day(0))
}

test "a trade starts from what's left after the weeks that have passed" {
  deal = Terms { gives: lot(5, :salmon), gets: lot(3, :moose) }
  traded = holding([(:salmon, 15), (:moose, 1)]).after_trade(deal, day(21))
  expect traded.stock(:salmon, day(21)).on_hand(day(21)) == 7
  expect traded.stock(:moose, day(28)).on_hand(day(28)) == 2
}

test "a food that's new to a freezer isn't spare until the household has filled it in" {
  traded = holding([]).after_trade(Terms { gets: lot(3, :crab) }, day(0))
  expect traded.stock(:crab, day(0)).on_hand(day(0)) == 3 and traded.spare(:crab, day(0)) == 0
}
