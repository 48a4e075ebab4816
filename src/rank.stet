// Serves the orders of one rank: all of their current support, then their usual payments, then any
// remainders, and then the employer's fees.
part proofs/rank

import ./award { Award, is_owed, paid }
import ./demand { Demand, dues_fit }
import ./fees { are_fees, charge_fees }
import ./money { Amount, Money, fits }
import ./order { most_due }
import ./rank_rules {
  charges_each_fee, current_requests, fits_one_reach, has_usual_payments, is_shared_fairly,
  is_short_only_by_need, is_well_served, remainder_requests, respects_every_reach, usual_requests,
}
import ./split { Sharing }
import ./top_up { is_fair_top_up, top_up }
import ./turn { Request, Share, is_fair_turn, serve_turn }

// Returns an award for each demand, when `taken` has gone to higher ranks. They're sorted by reach.
pub fn serve_rank(demands: [Demand], taken: Amount, sharing: Sharing) -> List<Award> {
  proved require dues_fit(demands)
  claim never panics
  claim terminates
  claim is_permutation(result.map(award => award.demand), demands)
  claim is_well_served(result, taken, sharing)

  serve_queue(queue_of(demands), taken, sharing)
}

// Sorting by id too means that the odd cents don't depend on how the orders were listed.
fn queue_of(demands: [Demand]) -> List<Demand> {
  demands.sorted_by(demand => (demand.reach, demand.order.id[..]))
}

fn serve_queue(queue: [Demand], taken: Amount, sharing: Sharing) -> List<Award> {
  proved require is_queue(queue)
  claim never panics
  claim terminates
  claim result.map(award => award.demand) == queue
  claim is_well_served(result, taken, sharing)

  current = serve_current(queue, taken, sharing)
  after_current: Amount = taken + current.sum(share => share.amount)
  usual = serve_usual(queue, after_current, sharing)
  remainders = serve_remainders(queue, usual, after_current, sharing)
  withheld = add_parts(current, usual, remainders)
  fees = charge_fees(queue, withheld, taken + withheld.sum())

  awards = List.filled_by(queue.size, i => Award {
    demand: queue[i],
    current: current[i],
    usual: usual[i],
    remainder: remainders[i],
    fee: fees[i],
  })

  proof steps_serve_well(awards, queue, current, usual, remainders, withheld, fees, taken, sharing)
  awards
}

fn serve_current(queue: [Demand], taken: Amount, sharing: Sharing) -> List<Share> {
  proved require is_queue(queue)
  claim are_current(result, queue, taken, sharing)
  claim fits(taken + result.sum(share => share.amount))

  proof asks_fit(queue)
  serve_turn(queue.map(demand => request(demand, demand.current_ask())), taken, sharing)
}

fn serve_usual(queue: [Demand], taken: Amount, sharing: Sharing) -> List<Share> {
  proved require is_queue(queue)
  claim are_usual(result, queue, taken, sharing)

  proof asks_fit(queue)
  serve_turn(queue.map(demand => request(demand, demand.usual_ask())), taken, sharing)
}

// `taken` is what had gone before the usual payments, which the remainders top up.
fn serve_remainders(
  queue: [Demand],
  usual: [Share],
  taken: Amount,
  sharing: Sharing,
) -> List<Amount> {
  proved require is_queue(queue), are_usual(usual, queue, taken, sharing)
  claim are_remainders(result, queue, usual, taken, sharing)
  claim fits(taken + usual.sum(share => share.amount) + result.sum())

  requests =
    List.filled_by(queue.size, i => request(queue[i], queue[i].remainder_ask(usual[i].amount)))
  proof remainders_fit(queue, usual, requests)
  top_up(requests, usual.map(share => share.amount), taken, sharing)
}

fn request(demand: Demand, ask: Amount) -> Request { Request { ask, reach: demand.reach } }

// Returns what's withheld for each order.
fn add_parts(current: [Share], usual: [Share], remainders: [Amount]) -> List<Amount> {
  spec total =
    current.sum(share => share.amount) + usual.sum(share => share.amount) + remainders.sum()
  proved require current.size == usual.size == remainders.size, fits(total)
  claim never panics
  claim result.size == current.size and result.sum() == total
  claim every i in 0..current.size {
    result[i] == current[i].amount + usual[i].amount + remainders[i]
  }

  List.filled_by(current.size, i => current[i].amount + usual[i].amount + remainders[i])
}

// How a rank's demands are listed changes nothing, not even an odd cent.
pub proof fn listing_changes_no_award(a: [Demand], b: [Demand], taken: Amount, sharing: Sharing) {
  require is_permutation(a, b), a.all_distinct(demand => demand.order.id)
  require dues_fit(a), dues_fit(b)
  claim serve_rank(a, taken, sharing) == serve_rank(b, taken, sharing)

  queues_are_equal(a, b)
}
