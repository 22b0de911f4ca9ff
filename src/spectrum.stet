// Ranges of radio frequency.
import json { Json }

// Six places make a frequency exact to the hertz, so two ranges either meet or leave a gap.
pub type Megahertz = Decimal(6) where 0 <= it <= 3_000_000  // Radio ends at 3 THz.

// The frequencies from `from` up to, but not including, `to`.
pub data Span { from: Megahertz, to: Megahertz } where from < to, "must end above where it starts"

pub spec fn holds(span: Span, hertz: Int) -> Bool { span.from.units <= hertz < span.to.units }

// Whether every hertz of the band is in one of the spans.
pub spec fn is_covered(band: Span, spans: [Span]) -> Bool {
  every hertz in band.from.units..band.to.units {
    any span in spans { holds(span, hertz) }
  }
}

// Spans that only touch at an edge don't overlap.
pub fn Span.overlaps(self, other: Span) -> Bool {
  claim result == any hertz: Int { holds(self, hertz) and holds(other, hertz) }

  spec first = max(@from.units, other.from.units)
  prove if @from < other.to and other.from < @to { holds(self, first) and holds(other, first) }
  @from < other.to and other.from < @to
}

// The spans may overlap, and be in any order.
pub fn Span.is_covered_by(self, spans: [Span]) -> Bool {
  claim result == is_covered(self, spans)

  var reached = @from
  ordered = spans.filter(span => span.overlaps(self)).sorted_by(span => span.from)
  for at, span in ordered {
    invariant every hertz in @from.units..reached.units {
      any each in spans { holds(each, hertz) }
    }

    invariant @from <= reached and every done in ordered[..at] { done.to <= reached }

    if span.from > reached {
      prove every each in ordered { not holds(each, reached.units) }
      return false
    }

    reached = max(reached, span.to)
  }

  reached >= @to
}

pub Span is Json

pub Span is Shown {
  fn text(self) -> Text {
    "{@from.text().without_trailing_zeros()}-{@to.text().without_trailing_zeros()} MHz"
  }
}
