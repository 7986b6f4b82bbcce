import server/private_rows { Private }
import ./rows { Basis, Body }

pub fn summary_of(first: Size, last: Size, words: Size, as_of: Size = 1_000) -> Summary {
  Summary {
    id: "{first}-{last}",
    author_id: "maya",
    basis: Basis { first, last, as_of },
    published_at: Moment.epoch(),
    text: Private<Body>("project", "A summary"),
    words,
  }
}

fn picked(prices: [Size], offers: [Summary]) -> List<Text> {
  cheapest(prices, offers).map(summary => summary.id).sorted()
}

test "two summaries can beat the one that saves most" {
  offers = [summary_of(2, 5, 5), summary_of(1, 3, 8), summary_of(4, 6, 8)]
  expect picked([10; 6], offers) == ["1-3", "4-6"]
}

test "summaries that overlap are both used if that's shortest" {
  expect picked([10; 6], [summary_of(1, 4, 8), summary_of(3, 6, 8)]) == ["1-4", "3-6"]
}

test "a summary is only used if it saves words" {
  expect picked([10, 10], [summary_of(1, 2, 20)]).is_empty()
  expect picked([10, 10], [summary_of(1, 2, 19)]) == ["1-2"]
  expect picked([0, 0, 4], [summary_of(1, 3, 5)]).is_empty()
  expect picked([], [summary_of(1, 3, 5)]).is_empty()
}
