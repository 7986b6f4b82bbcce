// Why no choice of summaries is cheaper than the one in cover.stet.
part of cover

// Whether `step` is a real way to deal with message `number`, and no other way costs less.
spec fn is_cheapest(step: Step, number: Int, price: Int, offers: [Summary], steps: [Step]) -> Bool {
  if not (1 <= number <= steps.size) { return false }
  alone = steps[number - 1].cost + price
  is_real = match step.pick {
    some(at) => at < offers.size
      and offers[at].basis.covers(number)
      and step.cost == steps[offers[at].basis.first - 1].cost + offers[at].words
    none => step.cost == alone
  }

  is_real and step.cost <= alone and every offer in offers {
    if offer.basis.covers(number) { step.cost <= steps[offer.basis.first - 1].cost + offer.words }
  }
}

spec fn are_cheapest(prices: [Size], offers: [Summary], steps: [Step]) -> Bool {
  1 <= steps.size <= prices.size + 1 and steps[0].cost == 0 and every number in 1..steps.size {
    is_cheapest(steps[number], number, prices[number - 1], offers, steps)
  }
}

// ## No choice costs less than the last step

// The words of the summaries that begin at or before message `number`.
spec fn words_begun(chosen: [Summary], number: Int) -> Int {
  chosen.sum(summary => if summary.basis.first <= number { summary.words } else { 0 })
}

proof fn nothing_is_cheaper(prices: [Size], offers: [Summary], steps: [Step], other: [Summary]) {
  require steps.size == prices.size + 1 and are_cheapest(prices, offers, steps)
  require every summary in other { offers.has(summary) }
  claim steps[prices.size].cost <= cost(prices, other)

  bounded_up_to(prices, offers, steps, other, prices.size)
}

// By induction. The other choice either pays for this message, or has a summary that covers it, and
// the step here considered both.
proof fn bounded_up_to(
  prices: [Size],
  offers: [Summary],
  steps: [Step],
  other: [Summary],
  number: Int,
) {
  require steps.size == prices.size + 1 and are_cheapest(prices, offers, steps)
  require every summary in other { offers.has(summary) }
  require 0 <= number <= prices.size
  claim steps[number].cost <= words_begun(other, number) + left_over(prices, other, 0, number)
  decreases number

  if number == 0 { return }
  if other.find_where(summary => summary.basis.covers(number)) is some(at) {
    earlier = other[at].basis.first - 1
    bounded_up_to(prices, offers, steps, other, earlier)
    left_over_grows(prices, other, earlier, number)

    // That summary begins after `earlier`, so its words aren't counted twice.
    one_more_begun(other, at, number)
  } else {
    bounded_up_to(prices, offers, steps, other, number - 1)
  }
}

proof fn one_more_begun(chosen: [Summary], at: Int, number: Int) {
  require 0 <= at < chosen.size and chosen[at].basis.first <= number
  claim words_begun(chosen, chosen[at].basis.first - 1) + chosen[at].words
    <= words_begun(chosen, number)
}

proof fn left_over_grows(prices: [Size], chosen: [Summary], earlier: Int, later: Int) {
  require 0 <= earlier <= later <= prices.size
  claim left_over(prices, chosen, 0, earlier) <= left_over(prices, chosen, 0, later)

  if earlier < later { left_over_grows(prices, chosen, earlier, later - 1) }
}

// ## The picks cost no more than the last step

proof fn adding_a_message(prices: [Size], chosen: [Summary], number: Int, to: Int) {
  require 1 <= number <= to <= prices.size
  claim left_over(prices, chosen, number - 1, to)
    <= prices[number - 1] + left_over(prices, chosen, number, to)

  if number < to { adding_a_message(prices, chosen, number, to - 1) }
}

proof fn adding_a_summary(prices: [Size], chosen: [Summary], added: Summary, number: Int, to: Int) {
  require added.basis.covers(number) and 0 <= to <= prices.size
  claim left_over(prices, chosen + [added], added.basis.first - 1, to)
    <= left_over(prices, chosen, number, to)

  if to > 0 { adding_a_summary(prices, chosen, added, number, to - 1) }
}
