// Chooses the summaries that make a run of messages quickest to read.
//
// Each message has a price, which is paid unless a chosen summary covers it, and each summary costs
// its own words. Summaries may overlap, so taking the one that saves most can be the wrong start.
// Instead this works out the least cost of the first message, then of the first two, and so on.
part proofs/cover

import ./rows { Summary }

// The cheapest way to deal with the messages up to some number. It ends with the offer at position
// `pick`, or else with the last message itself.
data Step { cost: Int, pick: Size? }

// `prices[0]` is the price of message 1.
pub fn cheapest(prices: [Size], offers: [Summary]) -> List<Summary> {
  claim every summary in result { offers.has(summary) }
  claim every other: List<Summary> {
    if every summary in other { offers.has(summary) } {
      cost(prices, result) <= cost(prices, other)
    }
  }

  steps = cheapest_steps(prices, offers)
  prove every other: List<Summary> {
    if every summary in other { offers.has(summary) } {
      steps[prices.size].cost <= cost(prices, other)
    }
  } by {
    nothing_is_cheaper(prices, offers, steps, other)
  }

  picks_along(prices, offers, steps)
}

// The result has a step for each number of messages, starting with none.
fn cheapest_steps(prices: [Size], offers: [Summary]) -> List<Step> {
  claim result.size == prices.size + 1 and are_cheapest(prices, offers, result)

  var steps: List<Step> = [Step { cost: 0, pick: none }]
  for price in prices { steps.push(next_step(price, offers, steps)) }

  steps
}

// A summary has to be strictly cheaper to win, so a tie goes to the original message.
fn next_step(price: Size, offers: [Summary], steps: [Step]) -> Step {
  proved require steps.size > 0
  claim is_cheapest(result, steps.size, price, offers, steps)

  number = steps.size
  var best = Step { cost: steps[number - 1].cost + price, pick: none }
  for at, offer in offers {
    // It's the best of the message itself and the offers so far.
    invariant is_cheapest(best, number, price, offers[..at], steps)

    if offer.basis.covers(number) {
      with_offer = steps[offer.basis.first - 1].cost + offer.words
      if with_offer < best.cost { best = Step { cost: with_offer, pick: at } }
    }
  }

  best
}

// Follows the steps back from the last message.
fn picks_along(prices: [Size], offers: [Summary], steps: [Step]) -> List<Summary> {
  proved require steps.size == prices.size + 1 and are_cheapest(prices, offers, steps)
  claim every summary in result { offers.has(summary) }
  claim cost(prices, result) <= steps[prices.size].cost

  var chosen = List<Summary>(), number: Int = prices.size
  while number > 0 {
    invariant steps[number].cost + words_in(chosen) + left_over(prices, chosen, number, prices.size)
      <= steps[prices.size].cost

    if steps[number].pick is some(at) {
      proof adding_a_summary(prices, chosen, offers[at], number, prices.size)
      chosen.push(offers[at])
      number = offers[at].basis.first - 1
    } else {
      proof adding_a_message(prices, chosen, number, prices.size)
      number -= 1
    }
  }

  chosen
}

// ## What the claims mean

pub spec fn cost(prices: [Size], chosen: [Summary]) -> Int {
  words_in(chosen) + left_over(prices, chosen, 0, prices.size)
}

pub spec fn words_in(chosen: [Summary]) -> Int { chosen.sum(summary => summary.words) }

// The price of the messages after number `from`, through number `to`, that aren't covered.
pub spec fn left_over(prices: [Size], chosen: [Summary], from: Int, to: Int) -> Int {
  claim result >= 0

  if to <= from or to < 1 or to > prices.size { return 0 }
  is_covered = any summary in chosen { summary.basis.covers(to) }
  left_over(prices, chosen, from, to - 1) + if is_covered { 0 } else { prices[to - 1] }
}
