// Writes frames, with a restart point wherever one is due.

part of frames

pub type Writer { interval: Interval?, chain: Chain, has_begun: Bool = false }
  claim @chain.has_restarts == (@interval is not none)
  claim @chain.has_restarts or @chain.first_number == 0
  claim @has_begun or (@chain.checksum == 0 and @chain.number == @chain.first_number)

// Where a reader would be, once it had read all that's been written.
pub spec fn Writer.place(self) -> Place {
  if not @has_begun {
    return Place { stage: :before_signature, chain: Chain {}, unread: [] }
  }

  Place { stage: :in_frames, chain: @chain, unread: [] }
}

pub spec fn Writer.first_number(self) -> Int { @chain.first_number }

pub fn Writer.new() -> Writer { Writer { interval: none, chain: Chain {} } }

pub fn Writer.with_restarts(interval: Interval, first: FirstNumber = 0) -> Writer {
  Writer { interval, chain: first_restart(first) }
}

// Whether the next block begins a section.
pub fn Writer.is_at_restart(self) -> Bool {
  @interval is some(interval) and (not @has_begun or @chain.number % u64(interval) == 0)
}

// The most samples that the next block may have, since one has to end at each restart point.
pub fn Writer.room(self) -> SampleCount {
  claim result > 0

  interval = @interval else return max_samples
  min(interval - Int(@chain.number % u64(interval)), max_samples)
}

pub fn Writer.put(edit self, count: SampleCount, payload: [u8], edit out: List<u8>) {
  require payload.size <= max_payload_size
  spec before = (old self).place()
  claim (old out).is_prefix_of(out), @first_number() == (old self).first_number()
  claim if count > 0 {
    contents = Contents { restarts: (old self).is_at_restart(), count, payload }
    before.with_more(out[(old out).size..]).next() == :frame(contents, @place())
  }

  claim if count == 0 and payload.size == 0 {
    before.with_more(out[(old out).size..]).next() == :waiting(Place { ..@place(), stage: :ended })
  }

  // The end has a restart point too, so that a reader can find the total after damage.
  restarts = if count == 0 { @chain.has_restarts } else { @is_at_restart() }
  if not (@has_begun or @chain.has_restarts) { out.extend(signature) }
  @has_begun = true
  @chain.write(restarts, count, payload, edit out)
}

pub fn Writer.finish(edit self, edit out: List<u8>) { @put(0, [], edit out) }

fn Chain.write(edit self, restarts: Bool, count: SampleCount, payload: [u8], edit out: List<u8>) {
  require payload.size <= max_payload_size
  proved require @has_restarts or not restarts
  claim (old out).is_prefix_of(out),
    @has_restarts == old @has_restarts,
    @first_number == old @first_number
  claim if restarts { appears_at(out, @mark(), (old out).size) }
  claim if count > 0 or (payload.size == 0 and restarts == @has_restarts) {
    added = out[(old out).size..]
    frame_at(old self, added) == :whole(Contents { restarts, count, payload }, added.size, self)
  }

  start = out.size
  if restarts {
    out.extend(@mark())
    out.put_le64(@number)
    out.put_le32(@checksum)
    if @first_number > 0 { out.put_le64(u64(@first_number)) }
  }

  out.put_le16(u16(count))
  out.put_le16(u16(payload.size))
  check = crc.crc32c(if restarts { 0 } else { @checksum }, out[start..])
  if @has_restarts { out.put_le32(check) }
  out.extend(payload)
  @checksum = crc.crc32c(check, payload)
  @number = @number +% u64(count)
  out.put_le32(@checksum)
}
