import ../share/helpers { lot }

test "a swap is as large as both spares and both shortages allow" {
  [spare, short, their_spare, their_short] =
    each([3, 9, 8, 7], [9, 3, 8, 7], [9, 8, 3, 7], [9, 8, 7, 3])
  mine = Listing { spares: [lot(spare, :salmon)], shortages: [lot(short, :moose)] }
  theirs = Listing { spares: [lot(their_spare, :moose)], shortages: [lot(their_short, :salmon)] }
  expect suggest(mine, theirs) == [Terms { gives: lot(3, :salmon), gets: lot(3, :moose) }]
}

test "the largest lots are paired, what's left is a gift, and both sides see the same" {
  mine = Listing { spares: [lot(2, :salmon), lot(9, :cod)], shortages: [lot(6, :moose)] }
  theirs = Listing { spares: [lot(20, :moose)], shortages: [lot(5, :salmon), lot(7, :cod)] }
  expect suggest(mine, theirs)
    == [Terms { gives: lot(6, :cod), gets: lot(6, :moose) }, Terms { gives: lot(2, :salmon) }]
  expect suggest(theirs, mine) == suggest(mine, theirs).map(deal => deal.flipped())
}

test "households that can't help each other get no suggestion" {
  same = Listing { spares: [lot(2, :salmon)], shortages: [lot(6, :moose)] }
  expect suggest(same, same).is_empty()
  expect suggest(same, Listing { spares: [], shortages: [] }).is_empty()
}

test "a household that can only help is told of a gift for each food, largest first" {
  mine = Listing { spares: [lot(9, :salmon), lot(4, :cod), lot(8, :crab)], shortages: [] }
  theirs = Listing { spares: [lot(5, :moose)], shortages: [lot(2, :salmon), lot(7, :cod)] }
  expect suggest(mine, theirs) == [Terms { gives: lot(4, :cod) }, Terms { gives: lot(2, :salmon) }]
}
