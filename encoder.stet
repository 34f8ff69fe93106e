// Records one channel as its samples arrive.

part of staircase

pub data BadInterval { interval: Int }

pub BadInterval is Shown {
  fn text(self) -> Text {
    "the interval {@interval} isn't a positive multiple of {block_size}"
  }
}

pub data BadFirstNumber { first: Int }

pub BadFirstNumber is Shown {
  fn text(self) -> Text { "the first number {@first} isn't from 0 to 2^62" }
}

// Codes one channel. Each call appends the bytes that are ready to `out`, which the caller may
// empty between calls.
pub unique type Encoder {
  backlog: Backlog,
  context: Context = Context {},
  planner: Planner = Planner.new(),
  frames: frames.Writer,
  given: ProofOnly<List<i32>> = proof_only([]),  // All that's been pushed.
  sent: ProofOnly<List<u8>> = proof_only([]),    // All that's been added to `out`.
}
  // The bytes so far have just the samples so far, apart from those that are held back.
  claim recordings.read(@sent) is some(found)
    and found.samples + @backlog.samples() == @given
    and found == @context.reading(@frames.place(), found.samples)

  // What's held back never runs past a restart point.
  claim @backlog.size <= @frames.room()

spec fn Encoder.first_number(self) -> Int { @frames.first_number() }

pub fn Encoder.new() -> Encoder {
  claim result.given == [], result.sent == [], result.first_number() == 0
  claim never panics
  claim terminates

  Encoder { backlog: Backlog.new(), frames: frames.Writer.new() }
}

// Makes an encoder that puts a restart point at each multiple of `interval` samples.
pub fn Encoder.with_restarts(interval: Int) -> Encoder fails BadInterval {
  claim succeeds == (interval > 0 and interval % 4096 == 0)
  claim if succeeds {
    result.given == [] and result.sent == [] and result.first_number() == 0
  }

  claim never panics
  claim terminates

  checked = frames.Interval.of(interval) else fail BadInterval { interval }
  Encoder { backlog: Backlog.new(), frames: frames.Writer.with_restarts(checked) }
}

// Makes an encoder that numbers its samples from `first`. It puts a restart point at that one, and
// then at each number that's a multiple of `interval`.
pub fn Encoder.numbered(interval: Int, first: Int) -> Encoder fails BadInterval | BadFirstNumber {
  claim succeeds == (interval > 0 and interval % 4096 == 0 and 0 <= first <= 1 << 62)
  claim if succeeds {
    result.given == [] and result.sent == [] and result.first_number() == first
  }

  claim never panics
  claim terminates

  checked = frames.Interval.of(interval) else fail BadInterval { interval }
  number = frames.FirstNumber.of(first) else fail BadFirstNumber { first }
  Encoder { backlog: Backlog.new(), frames: frames.Writer.with_restarts(checked, number) }
}

pub fn Encoder.push(edit self, samples: [i32], edit out: List<u8>) {
  claim @given == old @given + samples, grew_alike(old out, out, old @sent, @sent)
  claim @first_number() == (old self).first_number()
  claim never panics
  claim terminates

  var rest = samples
  while not rest.is_empty() {
    decreases (rest.size, @backlog.size)

    room = @frames.room()
    count = @backlog.fill(rest.first_items(room - @backlog.size))
    @given = proof_only(@given + rest[..count])
    rest = rest[count..]
    if @backlog.size == room { @flush(edit out) }
  }
}

// Ends the block early, so that a decoder can have every sample so far. That costs about 12 bytes.
pub fn Encoder.flush(edit self, edit out: List<u8>) {
  claim @given == old @given, grew_alike(old out, out, old @sent, @sent)
  claim recordings.read(@sent) is some(found) and found.samples == @given, @backlog.size == 0
  claim @first_number() == (old self).first_number()
  claim never panics
  claim terminates

  if @backlog.size == 0 { return }
  spec before = @context.reading(@frames.place(), @given[..@given.size - @backlog.size])
  prove recordings.read(@sent) == before
  var block = Block.new()
  @backlog.drain(edit block)

  restarts = @frames.is_at_restart()
  if restarts { @context = Context {} }

  // A section's first block has no sample before it, so its own first sample stands in. Starting
  // from 0 would look like a jump that didn't settle.
  block.follow(@context.last_sample else block.samples()[0])
  payload = @context.write(block, edit @planner)
  @frames.put(block.size, payload, edit out)

  spec added = out[(old out).size..]
  proof recordings.cuts_make_no_difference(@sent, added)
  spec contents = framing.Contents { restarts, count: block.size, payload }
  spec after = @context.reading(@frames.place(), @given)
  prove before.with_more(added).place.next() == :frame(contents, after.place)
  prove before.with_more(added).after_block(contents, after.place) == after
  prove after.advanced() == after by { unfold @frames.place().next() }
  prove before.with_more(added).advanced() == after
  @sent = proof_only(@sent + added)
}

// Writes the samples that were held back, and marks the end of the recording.
pub fn Encoder.finish(take self, edit out: List<u8>) {
  claim (old out).is_prefix_of(out), recordings.samples_of(@sent + out[(old out).size..]) == @given
  claim first_number_of(@sent + out[(old out).size..]) == @first_number()
  claim never panics
  claim terminates

  var encoder = take self
  encoder.flush(edit out)
  spec flushed = out.size
  encoder.frames.finish(edit out)
  proof recordings.cuts_make_no_difference(encoder.sent, out[flushed..])
  proof recordings.first_number_lasts(encoder.sent + out[flushed..])
}

// Whether two lists have had the same bytes added to their ends.
spec fn grew_alike(a_before: [u8], a: [u8], b_before: [u8], b: [u8]) -> Bool {
  a_before.is_prefix_of(a) and b == b_before + a[a_before.size..]
}
