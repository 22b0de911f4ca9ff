import random
import ./equipment { Reading }
import ./spectrum { Megahertz }

fn some_span(edit rng: random.Rng, near: Int) -> Span {
  from = near + rng.below(5)
  width = 1 + rng.below(if rng.below(200) == 0 { 500 } else { 3 })
  Span { from: Megahertz.units(from), to: Megahertz.units(from + width) }
}

test "it finds what a search of the whole list does" (seed: Int, is_shuffled: Bool) {
  var rng = random.new(seed)
  size = each(0, 1, block_size, block_size + 1, 500)
  var readings =
    List.filled_by(size, i => Reading { mhz: some_span(edit rng, i), dbm: -F64(i % 400) })
  if is_shuffled { rng.shuffle(edit readings) }

  index = SpanIndex<Reading>.new(readings)
  for near in 0..size + 10 by 7 {
    band = some_span(edit rng, near)
    expect index.touching(band) == readings.filter(reading => reading.mhz.overlaps(band))
  }
}
