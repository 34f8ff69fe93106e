import ./block { block_of }

// The samples of a stretch, and a guess at its level.
data Piece { first: i32, rest: List<i8>, level: i32, is_near: Bool }

test "stretches are fitted in a batch just as they are alone" (
  pieces: List<Piece>,
  codebook: Codebook,
  shift: Shift,
) {
  var samples = List<i32>(), spans = List<Span>()
  for piece in pieces {
    start = samples.size
    samples += [piece.first] + piece.rest.map(noise => piece.first +% i32(noise))
    level = if piece.is_near { piece.first } else { piece.level }
    spans.push(Span { start, end: samples.size, level })
  }

  block = block_of(samples)
  prices = Tariff.of(Codebook { ..codebook, levels: [] })
  var batches = Batches.of(block, spans, shift)
  batches.fit(block, prices)
  expect batches.in_order(proof_only(block), proof_only(codebook)) == spans.map(span => {
    fitting.fit(block, prices, Stretch {
      start: span.start,
      end: span.end,
      level: span.level,
      shift,
    })
  })
}
