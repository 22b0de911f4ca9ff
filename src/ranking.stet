// Puts devices in order of a figure, for reports that name only the first few.
import ./power { Rounded }

pub const most_named = 5

// Whether one position comes before another. The larger figure does, or of equals, the earlier.
pub spec fn is_ahead(figures: [Rounded], a: Int, b: Int) -> Bool {
  0 <= a < figures.size
    and 0 <= b < figures.size
    and (figures[a] > figures[b] or (figures[a] == figures[b] and a < b))
}

// This defines the order. The lesser rank comes first, so of equal figures, the earlier does.
pub fn rank(figure: Rounded, position: Size) -> (Int, Size) { (-figure.units, position) }

// Returns each figure's position, in order of rank.
pub fn largest_first(figures: [Rounded]) -> List<Size> {
  claim result.size == figures.size
  claim every at in result { at < figures.size }
  claim every at in 0..figures.size { result.has(at) }
  claim every j in 0..result.size {
    every i in 0..j { is_ahead(figures, result[i], result[j]) }
  }

  positions: List<Size> = List.filled_by(figures.size, at => at)
  positions.sorted_by(at => rank(figures[at], at))
}

test largest_first {
  []                  => []
  [-2, -1.5, -3]      => [1, 0, 2]
  [0.5, 1, 0.5, 1, 1] => [1, 3, 4, 0, 2]
}
