test "enough money pays everyone in full" {
  expect split(700, [400, 300, 0], each(Sharing.all)) == [400, 300, 0]
  expect split(5, [], each(Sharing.all)) == []
}

test "pro rata gives the odd cent to the share that's nearest to it" {
  expect split(500, [400, 200], :pro_rata) == [333.33, 166.67]
  expect split(500, [200, 400], :pro_rata) == [166.67, 333.33]
}

test "of equals, the earlier gets the odd cent" {
  expect split(100, [50, 0, 50, 50], each(Sharing.all)) == [33.34, 0, 33.33, 33.33]
}

test "what a small order doesn't need of an equal share goes to the others" {
  expect split(500, [400, 50, 300], :equal) == [225, 50, 225]
}

test "an empty pool pays nothing" { expect split(0, [10, 20], each(Sharing.all)) == [0, 0] }

test "huge amounts are split exactly" {
  huge: Amount = 40_000_000_000_000_000
  expect split(huge, [huge, huge], each(Sharing.all)).all(share => share * 2 == huge)
}

test "equal sharing is like dealing out the cents one by one" (pool: u8, asks: List<u8>) {
  var dealt = List.filled(asks.size, 0), left = Int(pool)
  for _ in 0..255 {
    for i, ask in asks {
      if left > 0 and dealt[i] < ask {
        dealt[i] += 1
        left -= 1
      }
    }
  }

  shares = split(Money.units(pool), asks.map(ask => Amount(Money.units(ask))), :equal)
  expect shares.map(share => share.units) == dealt
}
