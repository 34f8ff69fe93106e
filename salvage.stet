// Reads what's left of a damaged recording, or joins one partway through.

part of staircase

// A block has the number of its first sample. A missing run has its start and its end, which it
// leaves out. Each finding starts where the one before it ended, and the first at 0.
pub type Finding = block(Int, DecodedBlock) | missing(Int, Int)

// `findings` are those that `next` hadn't given. `total` is how many samples were recorded, if
// that's known, and then the findings account for all of them.
pub data Ending { findings: List<Finding>, total: Int?, is_whole: Bool }

// Reads one channel's recording from pieces of any size, starting at any byte. After damage, it
// drops the rest of the section and goes on from the next restart point.
pub type Salvager {
  sections: Sections,
  reached: Int = 0,        // Where the last finding ended.
  held: Numbered? = none,  // A block that's waiting while the run before it is reported.
}

pub fn Salvager.new() -> Salvager {
  Salvager { sections: Sections { frames: frames.Reader.new() } }
}

pub fn Salvager.push(edit self, bytes: [u8]) { @sections.frames.push(bytes) }

// Returns the next block or missing run, or none if the bytes so far don't show another.
pub fn Salvager.next(edit self) -> Finding? { @find(has_all_bytes: false) }

// Call it once the bytes have ended. A block that was still waiting for some is then known to be
// damaged, so there may be more to find behind it.
pub fn Salvager.finish(take self) -> Ending {
  var salvager = take self, findings = List<Finding>()
  while salvager.find(has_all_bytes: true) is some(finding) { findings.push(finding) }

  reached = salvager.reached
  if not salvager.sections.is_damaged { return Ending { findings, total: reached, is_whole: true } }

  var total: Int? = none
  if salvager.sections.stated_total is some(stated)
      and Int.of(stated) is some(end)
      and end >= reached {
    total = end
    if end > reached { findings.push(:missing(reached, end)) }
  }

  Ending { findings, total, is_whole: false }
}

// A run is only reported once the block after it has been read. A sound restart point isn't enough,
// since its own block may be damaged, which would split the run in two.
fn Salvager.find(edit self, has_all_bytes: Bool) -> Finding? {
  next = @held.take() else try @sections.next(@reached, has_all_bytes)
  start = @reached
  if next.first > start {
    (@reached, @held) = (next.first, next)
    return :missing(start, @reached)
  }

  @reached = next.first + next.block.samples.size
  :block(next.first, next.block)
}

type Numbered { first: Int, block: DecodedBlock }
  claim @block.samples.size > 0, @first + @block.samples.size <= Int.max_value()

// Gives the sound blocks that each section begins with.
type Sections {
  frames: frames.Reader,
  context: Context = Context {},
  is_damaged: Bool = false,
  is_seeking: Bool = false,  // Whether it has given up on a section, and not yet found another.
  stated_total: u64? = none,
}

// Skips any section that starts before `reached`.
fn Sections.next(edit self, reached: Int, has_all_bytes: Bool) -> Numbered? {
  loop {
    if @is_seeking and not @frames.seek_restart() { return none }
    @is_seeking = false

    found = @frames.next() catch _ {
      @give_up()
      continue
    }

    if found is some(frame) {
      if @read(frame, reached) is some(numbered) { return numbered }
    } else if not has_all_bytes or @frames.has_ended() {
      if @frames.stated_total() is some(total) { @stated_total = total }
      return none
    }

    @give_up()
  }
}

// Returns none if the block comes too late, or doesn't follow the format.
fn Sections.read(edit self, frame: frames.Frame, reached: Int) -> Numbered? {
  require frame.count > 0

  first = try Int.of(frame.number)
  if first < reached or first > Int.max_value() - frame.count { return none }
  Numbered { first, block: try @context.read(frame) }
}

fn Sections.give_up(edit self) {
  if @frames.stated_total() is some(total) { @stated_total = total }
  (@is_damaged, @is_seeking) = (true, true)
}
