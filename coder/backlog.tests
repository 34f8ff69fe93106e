test "any samples come out as they went in" (blocks: List<List<(List<i16>, i32?)>>) {
  var backlog = Backlog.new()
  for pieces in blocks {
    var samples = List<i32>(), block = Block.new()
    for (narrow, wide) in pieces {
      var piece = narrow.map(sample => i32(sample))
      if wide is some(sample) { piece.push(sample) }
      samples.extend(piece[..backlog.fill(piece)])
    }

    backlog.drain(edit block)
    expect block.samples() == samples and backlog.size == 0
  }
}

test "high halves are only kept while they're needed" {
  var backlog = Backlog.new(), block = Block.new()
  _ = backlog.fill([-32_768, 32_767])
  expect backlog.highs.is_empty()
  _ = backlog.fill([each(-32_769, 32_768)])
  backlog.drain(edit block)
  expect not backlog.highs.is_empty()

  block = Block.new()
  _ = backlog.fill([1])
  backlog.drain(edit block)
  expect backlog.highs.is_empty()
}
