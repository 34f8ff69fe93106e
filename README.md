# staircase
A lossless coder for noisy signals that rest at one level, jump, and rest again, as a package for Stet programs.

Differences between samples have twice the noise's variance. So this divides each block into level stretches, by pruned dynamic programming over their cost in bits, and Rice-codes the noise around each level separately. It remembers up to 16 levels that recur, and learns the curve by which the first 8 samples settle after a jump. A block that would be no larger as plain differences is stored that way. [FORMAT.md](FORMAT.md) gives the bytes.

## Using it
Add it to your project with `stet add PATH-TO-THIS-FOLDER lab/staircase`. Samples are `i32`, and a recording holds one channel. Your project proves for itself that the package's indexes and sums are safe, which takes about half a minute the first time.

```stet
import lab/staircase { Decoder, Encoder }

fn main() {
  samples = List.filled_by(10_000, i => i32(i / 500 % 2 * 400 + i * i % 7))

  // A whole recording at once.
  bytes = staircase.encode(samples)
  Console.print("{bytes.size} bytes, exact: {staircase.decode(bytes) == samples}")

  // Or as the samples arrive, with an encoder for each channel.
  var encoder = Encoder.new(), out = List<u8>()
  for piece in samples.chunks(200) { encoder.push(piece, edit out) }
  encoder.finish(edit out)

  // A decoder takes bytes in pieces of any size. It also numbers each block, and gives its steps.
  var decoder = Decoder.new()
  decoder.push(out)
  while decoder.next() is some(block) {
    if block.storage is :steps(stretches) {
      Console.print("{block.samples.size} samples from {block.first}, {stretches.size} stretches")
    }
  }

  decoder.finish()  // This fails if the recording was cut short.
}
```

An encoder holds back up to 4,096 samples. `encoder.flush(edit out)` sends them at once, for about 12 bytes. Encoders share nothing, so channels can be spread over cores.

Decoding fails with `Damaged`, which says what's wrong and where. Once you've taken every sound block, `decoder.finish()` answers as if you'd first asked for one more. While one is still waiting, it fails with `BlocksUnread` instead, and you can go on taking blocks.

A saturated stretch is listed at its own limit, even in an old recording. But **a jump straight from one 32-bit limit to the other may go unlisted** where a step saves no bits, since the format's arithmetic wraps around and makes it a step of 1. It may also be missed if the signal stays at either limit for under 16 samples of the block.

## Restart points
Without them, one flipped bit loses the rest of a recording. Give an encoder an interval, and it puts a restart point at each multiple of that many samples, whatever you flush. Each begins a *section* that can be read with no earlier bytes. An interval that isn't a positive multiple of 4,096 fails with `BadInterval`.

```stet
import lab/staircase { Salvager }

fn main() {
  samples = List.filled_by(50_000, i => i32(i / 500 % 2 * 400 + i * i % 7))

  // For a stream, use Encoder.with_restarts(16_384).
  var bytes = staircase.encode_with_restarts(samples, 16_384)
  bytes[8000] ^= 1

  // A range gives just the samples from its start up to its end, or fails with RangeError.
  Console.print("{staircase.read_range(bytes, 40_000, 40_004)}")

  // A salvager takes pieces of any size, starting at any byte.
  var salvager = Salvager.new()
  for piece in bytes.chunks(1000) {
    salvager.push(piece)
    while salvager.next() is some(finding) { report(finding) }
  }

  // Knowing that the bytes have ended may turn up more.
  ending = salvager.finish()
  for finding in ending.findings { report(finding) }
  if ending.total is some(total) { Console.print("ends at {total}, whole: {ending.is_whole}") }
}

fn report(finding: staircase.Finding) {
  match finding {
    :block(first, block) => Console.print("{block.samples.size} samples from {first}")
    :missing(start, end) => Console.print("{start} to {end} is missing")
  }
}
```

- **`decode` and `Decoder`** read every kind of recording, and refuse any damage.
- **A `Salvager`** drops the rest of a damaged section, and goes on from the next restart point. If a section is sent again, it gives that copy's sound blocks that start at or after where it has reached, and leaves out the earlier ones. Such a recording isn't whole. Numbers only go up, so **a late section that arrives early costs those that it jumped,** even if they then arrive intact. After damage, the total is only known if the recording has restart points and its end mark is intact.
- **`read_range`** only needs the bytes from the restart point at or before its start through its last block, so the recording may be damaged or unfinished. It decodes from that point, which with no interval is the recording's beginning.

**Salvage and range reads don't detect forgery, or sections of another recording.** They believe any section whose checksums match, even one that someone has spelled out inside a block by choosing its samples. So keep each recording's bytes apart from others'.

## First numbers
Samples are numbered from 0, unless you give an encoder the instrument's own count as well as an interval. That may be from 0 to 2⁶², and any other fails with `BadFirstNumber`. The recording carries it, so no reader has to be told.

```stet
import lab/staircase

fn main() {
  samples = List.filled_by(50_000, i => i32(i / 500 % 2 * 400 + i * i % 7))

  // For a stream, use Encoder.numbered(16_384, first: 100_000).
  bytes = staircase.encode_numbered(samples, 16_384, first: 100_000)
  Console.print("{staircase.read_range(bytes, 100_000, 100_004)}")  // [0, 1, 4, 2]
}
```

- **Restart points** come at the first sample, and then at each number that's a multiple of the interval, so channels' sections line up. Here they're at 100,000, 114,688, 131,072 and 147,456.
- **A `Decoder`** gives each block's number as `block.first`, and `decode` just gives the samples.
- **A `Salvager`** never reports numbers before the first as missing, even if the recording's beginning is lost. Its total is the number that the next sample would have had, here 150,000.
- **`read_range`** fails with `:damaged_or_past_end` if you ask for a sample before the first.

With 0, the bytes are those of `encode_with_restarts`. Any other number adds 8 bytes to each restart point, and earlier versions of this package can't read the recording.

For a demo on a simulated sensor, run `stet build demo/main.stet -o tmp/demo && tmp/demo`.

## Size and speed
`stet build bench/main.stet -o tmp/bench && tmp/bench` streams 20,000 samples of each of 512 simulated channels. These results are from one core of an AMD EPYC server with AVX-512. An Intel Xeon server was about 2.5 times slower. No real instrument's data has been tried.

| Signal | Bits a sample as differences | As staircase, with frames | Million samples encoded a second |
|-|-:|-:|-:|
| Two levels, with settling and spikes | 5.48 | 4.48 | 82 |
| Five levels, a step every 25 samples | 5.95 | 4.60 | 76 |
| 1,000 levels, a step every 10 samples | 6.35 | 5.39 | 55 |
| Steps as faint as the noise | 5.24 | 4.83 | 71 |
| 24-bit, three levels | 12.86 | 12.02 | 79 |
| A quiet level and a loud one | 7.86 | 4.99 | 98 |
| Noise with no steps | 4.95 | 4.56 | 78 |
| A random walk | 4.54 | 4.56 | 35 |

At 20,000 samples a second, a core keeps up with 1,700 to 4,900 such channels, and about 1,100 with a step every two samples. These signals decode at over 100 million samples a second.

A garbled channel keeps up too. bench/garbled.stet puts shares of 24-bit and 32-bit garbage from 1% to 100% into a dozen signals, and at each a core allows over 1,000 channels. Once about 1% of a block is garbage, the search only looks for steps that save a lot, so the block may list fewer steps and be larger than it could be.

**Flushing very often is too slow for 512 channels.** A core allows about 550 with a flush every 20 samples, and a garbled channel needs about 300 samples between flushes to reach 512. **The slowest input that's known** is a garbled channel with a flush after every sample, which allows about 45.

A few odd signals fall short even with no flushes. The slowest that's known has noise of ±1,000, with a fifth of its samples 21-bit garbage, and allows about 220 channels. Some that jump by millions every two or three samples, or only move in multiples of millions, allow 300 to 500.

`stet build bench/load.stet -o tmp/load && tmp/load` times a mixed instrument: 10 seconds of 512 channels at that rate. It encodes in about 1.6 s and decodes in 0.2 s. Without AVX-512, it takes about 3 s to encode.

Both take an interval as an argument. At 16,384, their signals are 0.2 to 0.8% larger, and encode as fast. With restart points, a flush costs 4 bytes more.

bench/reading.stet times the other readers. On the Xeon, 1,000 samples from an hour's 72 million take about 0.04 ms, with a first number or without. A range that fails, or one among sections that are out of order, may search all the bytes. The slowest bytes that are known for salvage are forged headers, at about 7 MB a second.

An encoder keeps about 9 KB between calls, or 17 KB if its samples don't fit in signed 16 bits. A decoder keeps the bytes that it hasn't yet read, and a salvager whose `next` has returned none keeps at most 65,574 of them.

## What's proved, and what's tested
**Proved**, for every input
- **Every sample comes back.** `decode(encode(samples))` gives the samples, with restart points or without, and from any first number. So does decoding an `Encoder`'s bytes, after any series of pushes and flushes. After a flush, its bytes have all that was pushed.
- **An encoder refuses a bad interval or first number, and nothing else.** An interval has to be a positive multiple of 4,096, and a first number from 0 to 2⁶².
- **A `Decoder` gives each sound block up to the first damage, and no other,** however the bytes are cut into pieces. `next` only fails on bytes that break the format.
- **A `Decoder` never calls a whole recording damaged or cut short, once it's fully pushed.** `finish` passes just when the bytes are a whole recording and all its blocks have been taken. It fails with `BlocksUnread` just when a sound block is waiting.
- **A `Decoder` numbers samples as the encoder was told to.** Each block's number is the encoder's first number, or 0, plus the count of the samples before it.
- **Ordinary decoding refuses a recording that's cut short,** or has bytes added to its end.
- **If salvage calls a recording whole, it is.** Salvage has then given the same samples and numbers as a `Decoder`, and its total is the first number plus their count.
- **Salvage accounts for each number once.** Each block or missing run starts where the last one ended, and no two missing runs come in a row. If there's a total, they end there. They begin at 0, or at a first number that's stated somewhere in the bytes.
- **A drained salvager keeps a bounded number of bytes.**
- **A range read gives as many samples as were asked for, or fails.** That they're the right ones is only tested.
- **No stretch is listed at the other end of the range from most of its samples.** In any block that a `Decoder` or a `Salvager` gives, no level is more than 2³¹ away from over half of its stretch's samples. That it's any closer is only tested.
- **Every step that's written saves bits.** Its block would be larger if the step were left out, or any two in a row, and the stretch on either side ran on in their place. That comparison tries no other level or Rice parameter, so a block can still have steps that a better plan would do without.
- **No block takes more bytes than its plain differences would,** at any Rice parameter.
- **Nothing hangs, and no samples can crash the encoder,** short of running out of memory.
- **No bytes can crash a reader,** short of running out of memory or overflowing a count. A `Decoder`'s count of samples takes at least 2⁶² of them to overflow. The count of bytes should take 2⁶³, but that it's kept correctly is only tested.

`stet add` lists the `panic` for that overflow. It also lists some loops that may not end, since it doesn't read the claims that show they do.

The claims are in staircase.stet, salvage.stet, ranges.stet and proved.stet, and the one about steps is on `Plan.write` in coder/steps.stet. They describe the format by the spec functions in coder/layout.stet, parsing.stet, frames.stet and recordings.stet. They rely on the claims of Stet's own libraries, and are about the source and not the machine code.

**Only tested**
- That those spec functions are the format in FORMAT.md. A second, plain decoder that follows FORMAT.md reads the encoder's bytes, and reads or refuses changed blocks as the real one does. On long recordings, it also recounts each block's size and the worth of each step.
- That the coder finds steps, curves and levels at all, and makes recordings small. One that always stored differences would keep every claim.
- That once a channel's signal has changed, it's soon coded within 2% of its size in a new recording. That isn't guaranteed, and a few simulated signals with a jump every 4 to 10 samples stay up to 35% larger.
- That it catches up whatever the rhythm of your flushes. One change of signal is tried at about 800 rhythms, and comes within 3% at each.
- That fast settling costs under 5%, on jumps of up to 8,192 that come every 100 to 300 samples. Slower settling, or taller or more frequent jumps, can cost far more.
- That the search comes within 3% of an exhaustive one, on short blocks of one kind of signal. It isn't guaranteed to find the best division.
- That changed or reordered recordings are refused, and with restart points, that a damaged size is noticed within 64 bytes. That rests on 32-bit checksums, which stop accidents but not forgery.
- That restart points come at each multiple of the interval.
- That they make the benchmark's signals at most 1.5% larger, at an interval of 16,384 and numbered from 0. Other signals, a shorter interval or a first number can cost more.
- That salvage and range reads find all that they should, even in an undamaged recording, and that salvage then calls it whole. A salvager that found nothing, or a range read that failed unless it was empty, would keep every claim.
- That range reads give the right samples, and that salvage gives the right samples, numbers and total when it doesn't call a recording whole. Both readers are compared with a model on about 70,000 damaged recordings, with first numbers and without, in pieces of several sizes.
- That salvage loses nothing if a sender goes back to an earlier restart point whenever its link drops, and sends the same bytes again.
- That a range fails if it asks for a sample before the first.
- That the sizes of the pieces you push make no difference to an encoder's bytes. Only their samples are proved the same.
- That the stretches that a decoder reports in `storage` are those that were written, apart from levels that wrapped around, and that a saturated one is listed within 1 of its limit.
- Which `Damaged` a decoder fails with, and that `finish` gives the same one as it would after one more call of `next`.
- That with a first number of 0, the format is as it was before there were first numbers.
- That without an interval, the bytes written, and what's read or refused, are the same as for the plain, untuned version in tests/original/, in builds with and without AVX-512.

Speed is measured by the benchmarks, and memory by hand. The only speeds that a test enforces are that garbled channels keep up, or on a slow processor reach an eighth of a clean one's speed, that a typical range read takes under 10 ms, and that salvage's time grows in proportion to six kinds of hostile bytes.
