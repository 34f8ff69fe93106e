// Reads what's left of a damaged recording, or joins one partway through.

part of staircase

// A block has the number of its first sample. A missing run has its start and its end, which it
// leaves out. Each finding starts where the one before it ended, and the first at the recording's
// first number.
pub type Finding = block(Int, DecodedBlock) | missing(Int, Int)

spec fn Finding.start(self) -> Int {
  match self {
    :block(number, _) => number
    :missing(start, _) => start
  }
}

spec fn Finding.end(self) -> Int {
  match self {
    :block(number, block) => number + block.samples.size
    :missing(_, end) => end
  }
}

// Whether some findings have each number from `start` up to `end` just once, in order, with no two
// missing runs in a row.
spec fn account_for(findings: [Finding], start: Int, end: Int) -> Bool {
  last = findings.last() else return start == end
  findings[0].start() == start
    and last.end() == end
    and (every finding in findings { finding.start() < finding.end() })
    and every at in 1..findings.size {
      findings[at - 1].end() == findings[at].start()
        and (findings[at - 1] is :block(_, _) or findings[at] is :block(_, _))
    }
}

spec fn have_near_levels(findings: [Finding]) -> Bool {
  every finding in findings {
    if finding is :block(_, block) { block.has_near_levels() }
  }
}

spec fn samples_in(finding: Finding?) -> [i32] {
  if finding is some(:block(_, block)) { block.samples } else { [] }
}

// `findings` are those that `next` hadn't given. `total` is the number that the next sample would
// have had, if that's known, and then the findings account for all that were recorded.
pub data Ending { findings: List<Finding>, total: Int?, is_whole: Bool }

// Reads one channel's recording from pieces of any size, starting at any byte. After damage, it
// drops the rest of the section and goes on from the next restart point. If a section is sent
// again, it gives the blocks that start at or after where it has reached.
pub type Salvager {
  sections: Sections = Sections {},
  reached: Int? = none,  // Where the last finding ended.
  held: DecodedBlock? = none,  // A block that's waiting while the run before it is reported.
  given: ProofOnly<List<i32>> = proof_only([]),  // The samples of all the findings so far.
}
  claim if @held is some(held) {
    held.first == @reached and is_countable(held) and held.has_near_levels()
  }
  claim @sections.reader.given == @given + if @held is some(held) { held.samples } else { [] }

  // Until it finds damage, nothing is missing.
  claim if not @sections.is_damaged {
    @held is none
      and if @reached is some(reached) {
        @given.size > 0 and reached == @sections.next_number()
      } else {
        @given.size == 0
      }
  }

// All that's been pushed.
spec fn Salvager.received(self) -> [u8] { @sections.reader.received() }

pub fn Salvager.new() -> Salvager {
  claim result.reached is none, result.given == [], result.received() == []
  claim never panics

  Salvager {}
}

pub fn Salvager.push(edit self, bytes: [u8]) {
  claim @received() == (old self).received() + bytes
  claim @reached == old @reached, @held == old @held, @given == old @given
  claim never panics

  @sections.reader.push(bytes)
}

// Returns the next block or missing run, or none if the bytes so far don't show another.
pub fn Salvager.next(edit self) -> Finding? {
  claim @follows(old self, result)
  claim if result is none { @held is none and @sections.reader.frames.is_drained() }
  claim never panics except [frames.count_overflow]
  claim terminates

  @find(has_all_bytes: false)
}

// Whether it has just given a finding that carries on from the last, or has given none and stayed
// where it was. A missing run leaves a block held, which has to come next. Until there's damage,
// it only gives blocks, with the numbers that a Decoder does.
spec fn Salvager.follows(self, before: Salvager, found: Finding?) -> Bool {
  @received() == before.received()
    and @given == before.given + samples_in(found)
    and (@sections.is_damaged or not before.sections.is_damaged)
    and (if found is some(:block(number, block)) {
      block.first == number and block.has_near_levels()
    })
    and (if not @sections.is_damaged and found is some(finding) {
      finding is :block(number, _) and number == first_number_of(@received()) + before.given.size
    })
    and if found is some(finding) {
      finding.start() < finding.end() == @reached
        and (if before.reached is some(reached) {
          finding.start() == reached
        } else {
          framing.is_stated(@received(), finding.start())
        })
        and (finding is :missing(_, _)) == (@held is not none)
        and (before.held is none or finding is :block(_, _))
    } else {
      @reached == before.reached and before.held is none and @held is none
    }
}

// Call it once the bytes have ended. A block that was still waiting for some is then known to be
// damaged, so there may be more to find behind it.
pub fn Salvager.finish(take self) -> Ending {
  spec start = old @reached else result.findings.first()?.start() else result.total else 0
  claim account_for(
    result.findings,
    start,
    result.total else result.findings.last()?.end() else start,
  )
  claim if @reached is none { framing.is_stated(@received(), start) }
  claim if @held is not none { result.findings.first() is some(:block(_, _)) }
  claim have_near_levels(result.findings)

  // Ordinary decoding would have given just the samples that salvage has.
  claim if result.is_whole {
    recordings.samples_of(@received())
      == @given + result.findings.flat_map(finding => samples_in(finding))
  }

  claim if result.is_whole {
    recordings.samples_of(@received()) is some(samples)
      and result.total == first_number_of(@received()) + samples.size
      and start == first_number_of(@received()) + @given.size
  }

  claim never panics except [frames.count_overflow]
  claim terminates

  spec before = self
  var salvager = take self, findings = List<Finding>()
  while salvager.find(has_all_bytes: true) is some(finding) {
    invariant if findings.last() is some(last) {
      salvager.reached is some(end)
        and account_for(findings, before.reached else findings[0].start(), end)
        and (before.reached is not none
          or framing.is_stated(before.received(), findings[0].start()))
        and (last is :missing(_, _)) == (salvager.held is not none)
        and (before.held is none or findings[0] is :block(_, _))
    } else {
      salvager.held == before.held and salvager.reached == before.reached
    }

    invariant if not salvager.sections.is_damaged {
      not before.sections.is_damaged
        and if findings.first() is some(earliest) {
          earliest.start() == first_number_of(before.received()) + before.given.size
        }
    }

    invariant salvager.received() == before.received(), have_near_levels(findings)
    invariant salvager.given == before.given + findings.flat_map(each => samples_in(each))
    decreases (salvager.sections.reader.frames.unsearched_size(), Int(salvager.held is not none))

    findings.push(finding)
  }

  if not salvager.sections.is_damaged {
    total = salvager.reached else salvager.sections.reader.frames.first_number()

    // With no damage, all the samples have been given, and counted on from the first number.
    prove recordings.samples_of(before.received()) == salvager.given
    prove total == first_number_of(before.received()) + salvager.given.size
    return Ending { findings, total, is_whole: true }
  }

  var total: Int? = none
  if salvager.sections.end_mark is some(mark) and Int.of(mark.number) is some(end) {
    reached = salvager.reached else mark.first_number
    if end >= reached { total = end }
    if end > reached { findings.push(:missing(reached, end)) }
  }

  Ending { findings, total, is_whole: false }
}

// A run is only reported once the block after it has been read. A sound restart point isn't enough,
// since its own block may be damaged, which would split the run in two.
fn Salvager.find(edit self, has_all_bytes: Bool) -> Finding? {
  claim @follows(old self, result)
  claim if result is none { @sections.has_run_out(has_all_bytes) }
  claim if result is not none {
    @sections.reader.frames.unsearched_size() + Int(old @held is none)
      <= (old self).sections.reader.frames.unsearched_size()
  }

  claim never panics except [frames.count_overflow]
  claim terminates

  next = @held.take() else try @sections.next(@reached else 0, has_all_bytes)
  start = @reached else @sections.reader.frames.first_number()
  if next.first > start {
    (@reached, @held) = (next.first, next)
    return :missing(start, next.first)
  }

  @reached = next.first + next.samples.size
  @given = proof_only(@given + next.samples)
  :block(next.first, next)
}

// Whether a block has samples, and the number after its last fits in an Int.
spec fn is_countable(block: DecodedBlock) -> Bool {
  block.samples.size > 0 and block.first + block.samples.size <= Int.max_value()
}

// Gives the sound blocks that each section begins with.
type Sections {
  reader: BlockReader = BlockReader {},
  is_damaged: Bool = false,
  is_seeking: Bool = false,  // Whether it has given up on a section, and not yet found another.
  end_mark: frames.Chain? = none,
}
  // Until it finds damage, it's just where a Decoder would be.
  claim @is_damaged or (not @is_seeking and @reader.is_after(@reader.given))
  claim if @end_mark is some(mark) { framing.is_stated(@reader.received(), mark.first_number) }

spec fn Sections.next_number(self) -> Int {
  first_number_of(@reader.received()) + @reader.given.size
}

spec fn Sections.has_run_out(self, has_all_bytes: Bool) -> Bool {
  @reader.frames.is_drained()
    and if has_all_bytes and not @is_damaged {
      recordings.samples_of(@reader.received()) == @reader.given
    }
}

// Leaves out any block that starts before `reached`. It still reads one, since the rest of its
// section is coded in terms of it, and may be new.
fn Sections.next(edit self, reached: Int, has_all_bytes: Bool) -> DecodedBlock? {
  claim @reader.received() == (old @reader).received(), @is_damaged or not old @is_damaged
  claim if not @is_damaged and result is some(block) {
    block.first == (old self).next_number()
      and @reader.frames.first_number() == first_number_of(@reader.received())
  }

  claim if result is some(block) {
    block.first >= max(reached, @reader.frames.first_number())
      and is_countable(block)
      and block.has_near_levels()
      and @reader.given == old @reader.given + block.samples
      and @reader.frames.unsearched_size() < (old @reader).frames.unsearched_size()
  } else {
    @reader.given == old @reader.given and @has_run_out(has_all_bytes)
  }

  claim never panics except [frames.count_overflow]
  claim terminates

  loop {
    invariant @reader.received() == (old @reader).received(), @reader.given == old @reader.given
    invariant @reader.frames.unsearched_size() <= (old @reader).frames.unsearched_size()
    invariant @is_damaged
      or (not old @is_damaged and not @is_seeking and @reader.is_after(@reader.given))
    decreases (@reader.frames.unsearched_size(), Int(not @is_seeking))

    if @is_seeking and not @reader.frames.seek_restart() { return none }
    @is_seeking = false

    (next, has_failed) = (@reader.next(), false) catch _ { (none, true) }
    if @reader.frames.end_mark() is some(mark) { @end_mark = mark }
    if take next is some((stated, payload)) {
      if block_number(stated, payload, @reader.frames.first_number()) is some(number) {
        if number >= reached { return @reader.give(number, payload) }
        @is_damaged = true
        continue
      }
    } else if not has_failed and (@reader.frames.has_ended() or not has_all_bytes) {
      return none
    }

    (@is_damaged, @is_seeking) = (true, true)
  }
}

// Returns none if a block would start before its own recording does, or end past the largest Int.
fn block_number(stated: u64, payload: Payload, first_number: Int) -> Int? {
  number = try Int.of(stated)
  if first_number <= number <= Int.max_value() - payload.samples.size { number } else { none }
}
