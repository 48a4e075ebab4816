// Divides one sum of money among orders that may ask for more than there is.
import ./money { Amount, Money, cent, fits }

pub type Sharing = pro_rata | equal

// The first order does no better than the second, beyond what rounding to a cent explains. Pro rata
// compares the parts of their asks that they get, and equal sharing the amounts.
pub spec fn is_not_favored(
  share: Money,
  ask: Money,
  other_share: Money,
  other_ask: Money,
  sharing: Sharing,
) -> Bool {
  share == 0 or other_share == other_ask or match sharing {
    :pro_rata => (share.units - 1) * other_ask.units < (other_share.units + 1) * ask.units
    :equal => share <= other_share + cent
  }
}

// The share is less than a cent from its exact part of the pool, which is `ask` in `asked`.
pub spec fn is_pro_rata(share: Money, ask: Money, asked: Money, pool: Money) -> Bool {
  (share.units - 1) * asked.units < pool.units * ask.units < (share.units + 1) * asked.units
}

pub spec fn is_fair_split(shares: [Amount], pool: Money, asks: [Amount], sharing: Sharing) -> Bool {
  shares.size == asks.size
    and shares.sum() == min(pool, asks.sum())
    and (every i in 0..asks.size { shares[i] <= asks[i] })
    and (every i in 0..asks.size {
      every j in 0..asks.size {
        is_not_favored(shares[i], asks[i], shares[j], asks[j], sharing)
      }
    })
    and (sharing is :equal
      or asks.sum() <= pool
      or every i in 0..asks.size { is_pro_rata(shares[i], asks[i], asks.sum(), pool) })
}

// Returns a share of `pool` for each of `asks`. If two have the same right to an odd cent, the
// earlier one gets it.
pub fn split(pool: Amount, asks: [Amount], sharing: Sharing) -> List<Amount> {
  proved require fits(asks.sum())
  claim never panics
  claim result.size == asks.size
  claim every i in 0..asks.size { result[i] <= asks[i] }
  claim result.sum() == min(pool, asks.sum())
  claim if asks.sum() <= pool { result == asks }
  claim is_fair_split(result, pool, asks, sharing)

  if asks.sum() <= pool { return copy asks }
  match sharing {
    :pro_rata => split_pro_rata(pool, asks)
    :equal => split_equally(pool, asks)
  }
}

fn split_pro_rata(pool: Amount, asks: [Amount]) -> List<Amount> {
  proved require pool < asks.sum(), fits(asks.sum())
  claim result.size == asks.size and result.sum() == pool
  claim every i in 0..asks.size { result[i] <= asks[i] }
  claim every i in 0..asks.size { is_pro_rata(result[i], asks[i], asks.sum(), pool) }

  shares = Money(pool).split_by_weights(asks.map(ask => ask.units))
    else panic("a shortage means that some order asks for something")
  shares.map(share => Amount(share))
}

// What a small order doesn't need of its equal share goes to the others.
fn split_equally(pool: Amount, asks: [Amount]) -> List<Amount> {
  proved require pool < asks.sum(), fits(asks.sum())
  claim result.size == asks.size and result.sum() == pool
  claim every i in 0..asks.size { result[i] <= asks[i] }

  // No order gets over a cent more than one that goes short.
  claim every i in 0..asks.size {
    every share in result { result[i] == asks[i] or share <= result[i] + cent }
  }

  level = highest_level(pool, asks)
  var shares = List<Amount>(), odd_cents = pool - asks.sum(ask => min(ask, level))
  for at, ask in asks {
    invariant shares.size == at and odd_cents >= 0
    invariant shares.sum() + odd_cents + cost_of_level(level, asks[at..]) == pool
    invariant odd_cents == 0
      or odd_cents + cost_of_level(level, asks[at..]) < cost_of_level(level + cent, asks[at..])
    invariant every i in 0..at {
      min(asks[i], level) <= shares[i] <= min(asks[i], level + cent)
    }

    if ask > level and odd_cents > 0 {
      shares.push(level + cent)
      odd_cents -= cent
    } else {
      shares.push(min(ask, level))
    }
  }

  shares
}

// Returns the highest level that the pool can pay every order up to.
fn highest_level(pool: Amount, asks: [Amount]) -> Amount {
  proved require pool < asks.sum(), fits(asks.sum())
  claim cost_of_level(result, asks) <= pool < cost_of_level(result + cent, asks)

  var low: Amount = 0, high: Amount = asks.sum()
  while high - low > cent {
    // The pool can always pay up to `low`, and never up to `high`.
    invariant low < high and cost_of_level(low, asks) <= pool < cost_of_level(high, asks)

    middle = low + (high - low).div(2, :down)
    if asks.sum(ask => min(ask, middle)) <= pool { low = middle } else { high = middle }
  }

  low
}

spec fn cost_of_level(level: Money, asks: [Amount]) -> Money { asks.sum(ask => min(ask, level)) }
