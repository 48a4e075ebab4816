// The lemmas behind a split's claims.
part of split

proof fn pro_rata_favors_nobody(shares: [Amount], pool: Amount, asks: [Amount]) {
  require shares.size == asks.size, pool < asks.sum()
  require every i in 0..asks.size {
    shares[i] <= asks[i] and is_pro_rata(shares[i], asks[i], asks.sum(), pool)
  }

  claim every i in 0..asks.size {
    every j in 0..asks.size {
      is_not_favored(shares[i], asks[i], shares[j], asks[j], :pro_rata)
    }
  }

  prove every i in 0..asks.size {
    every j in 0..asks.size {
      is_not_favored(shares[i], asks[i], shares[j], asks[j], :pro_rata)
    }
  } by {
    two_parts_agree(shares[i], asks[i], shares[j], asks[j], asks.sum(), pool)
  }
}

proof fn two_parts_agree(
  a: Money,
  ask_a: Money,
  b: Money,
  ask_b: Money,
  asked: Money,
  pool: Money,
) {
  require 0 <= a <= ask_a, 0 <= b <= ask_b, asked > 0
  require is_pro_rata(a, ask_a, asked, pool), is_pro_rata(b, ask_b, asked, pool)
  claim is_not_favored(a, ask_a, b, ask_b, :pro_rata)

  if a > 0 and b < ask_b {
    spec exact = pool.units * ask_a.units * ask_b.units
    prove (a.units - 1) * asked.units * ask_b.units < exact
    prove exact < (b.units + 1) * asked.units * ask_a.units
  }
}
