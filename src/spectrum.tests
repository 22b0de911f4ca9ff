import ./samples { hydrogen }

fn span(from: Megahertz, to: Megahertz) -> Span { Span { from, to } }

test "spans that only touch don't overlap" {
  expect not hydrogen.mhz.overlaps(span(1300, 1400)) and not hydrogen.mhz.overlaps(span(1427, 1500))
  expect hydrogen.mhz.overlaps(span(1300, 1400.000001)) and hydrogen.mhz.overlaps(span(1410, 1411))
}

test "spans cover a band between them, in any order" {
  expect hydrogen.mhz.is_covered_by([hydrogen.mhz])
  expect hydrogen.mhz.is_covered_by([span(1410, 1427), span(1400, 1410)])
  expect hydrogen.mhz.is_covered_by([span(1405, 1406), span(1300, 1420), span(1415, 2000)])
}

test "a gap of one hertz leaves a band uncovered" {
  expect not hydrogen.mhz.is_covered_by([])
  expect not hydrogen.mhz.is_covered_by([span(1400.000001, 1427)])
  expect not hydrogen.mhz.is_covered_by([span(1400, 1426.999999)])
  expect not hydrogen.mhz.is_covered_by([span(1400, 1410), span(1410.000001, 1427)])
}

expect "{span(1400, 1420.405)}" == "1400-1420.405 MHz"
