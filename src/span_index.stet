// Finds the items of a long list that touch a band, without looking at them all.
import ./spectrum { Span, holds, is_covered }

pub trait Spanning { span(self) -> Span }

const block_size = 128

// The items are taken in blocks, and each block has a span around all of its own. That's right in
// any order, and quick if neighbours in the list are near in frequency, as a sweep's are.
pub type SpanIndex<T: Spanning> { pub readonly items: [T], blocks: List<Span> }
  claim @blocks.size == (@items.size + block_size - 1) / block_size
  claim every i, item in @items { is_inside(item.span(), @blocks[i / block_size]) }

spec fn is_inside(inner: Span, outer: Span) -> Bool {
  outer.from <= inner.from and inner.to <= outer.to
}

pub fn SpanIndex.new(items: [T]) -> SpanIndex<T> {
  claim identical(result.items, items)

  var blocks = List<Span>()
  for at, item in items {
    invariant blocks.size == (at + block_size - 1) / block_size
    invariant every i in 0..at { is_inside(items[i].span(), blocks[i / block_size]) }

    span = item.span()
    if at % block_size == 0 { blocks.push(span) }
    edit block = blocks[at / block_size]
    block = Span { from: min(block.from, span.from), to: max(block.to, span.to) }
  }

  SpanIndex { items, blocks }
}

pub fn SpanIndex.touching<T: Spanning + Owned + Copy>(self, band: Span) -> List<T> {
  claim identical(result, @items.filter(item => item.span().overlaps(band)))

  // So a lookup that's given just these items sees all that it would in the whole list.
  claim identical(result.filter(item => item.span().overlaps(band)), result)
  claim is_covered(band, result.map(item => item.span()))
    == is_covered(band, @items.map(item => item.span()))

  var found = List<T>()
  for at, block in @blocks {
    invariant identical(
      found,
      @items[..min(at * block_size, @items.size)].filter(item => item.span().overlaps(band)),
    )

    start = at * block_size
    end = min(start + block_size, @items.size)
    if block.overlaps(band) {
      found.append(@items[start..end].filter(item => item.span().overlaps(band)))
    } else {
      proof filter_none(@items[start..end], item => item.span().overlaps(band))
    }
  }

  proof others_cover_nothing(@items, band)
  found
}

proof fn others_cover_nothing<T: Spanning>(items: [T], band: Span) {
  spec touching = items.filter(item => item.span().overlaps(band))

  claim is_covered(band, touching.map(item => item.span()))
    == is_covered(band, items.map(item => item.span()))

  prove every hertz in band.from.units..band.to.units {
    (any item in touching { holds(item.span(), hertz) })
      == any item in items { holds(item.span(), hertz) }
  }
}
