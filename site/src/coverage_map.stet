// A drawing of which messages each summary covers. The lists below it say the same in words.
import ../../src/coverage { Coverage }
import ./phrases

type BarKind = current | stale | draft

data Bar { key id: Text, first: Size, last: Size, kind: BarKind }

pub view CoverageMap(message_count: Size, coverage: Coverage) {
  live published = coverage.summaries.map(it => Bar {
    id: it.id,
    first: it.first,
    last: it.last,
    kind: if it.edited.is_empty() { :current } else { :stale },
  })

  live begun =
    coverage.drafts.map(it => Bar { id: it.id, first: it.first, last: it.last, kind: :draft })

  <figure class="card coverage-map" aria-hidden="true">
    for i, lane in in_lanes(@published + @begun) key i {
      <div class="lane">
        for bar in lane {
          <span
            class="bar {bar.kind.name}"
            style.left="{percent(bar.first - 1, message_count)}%"
            style.width="{percent(bar.last - bar.first + 1, message_count)}%"
          >
            {phrases.stretch(bar.first, bar.last)}
          </span>
        }
      </div>
    }
    <div class="axis"><small>"#1"</small><small>"#{message_count}"</small></div>
    <figcaption class="row">
      for kind in BarKind.all {
        <small><span class="swatch {kind.name}"></span>{kind.name}</small>
      }
    </figcaption>
  </figure>
}

fn percent(part: Int, whole: Int) -> F64 { 100.0 * F64(part) / F64(max(1, whole)) }

// Puts each bar in the first lane where it overlaps no other.
fn in_lanes(bars: [Bar]) -> List<List<Bar>> {
  var lanes = List<List<Bar>>()
  for bar in bars.sorted_by(it => it.first) {
    match lanes.find_where(lane => lane.all(other => other.last < bar.first)) {
      some(free) => lanes[free].push(bar)
      none => lanes.push([bar])
    }
  }

  lanes
}
