# staircase
This Stet package compresses a sensor's readings without losing any of them. It's meant for noisy signals that rest at one level, jump, and rest again, and it's fast enough to record hundreds of channels on one core.

Most lossless coders store the difference between each sample and the last, which doubles the variance of the noise. This one finds the steps instead. It divides each block of up to 4,096 samples into level *stretches*, and stores the noise around each level. It also remembers levels that recur, and learns how the signal settles after a jump. If steps don't make a block smaller, it stores plain differences.

## Recording a channel and reading it back
Add the package to your project with `stet add PATH-TO-THIS-FOLDER lab/staircase`. Your project then proves for itself that the package is safe, which takes up to a minute the first time. A recording holds one channel, and its samples are `i32`.

```stet
import lab/staircase { Decoder, Encoder }

fn main() {
  // This signal jumps by 400 every 500 samples, and has a little noise.
  samples = List.filled_by(2000, i => i32(i / 500 % 2 * 400 + i * i % 7))

  // Push the samples as they arrive. The encoder adds its bytes to `recording`.
  var encoder = Encoder.new(), recording = List<u8>()
  for piece in samples.chunks(200) { encoder.push(piece, edit recording) }
  encoder.finish(edit recording)
  Console.print("{samples.size} samples took {recording.size} bytes.")

  // A decoder takes bytes in pieces of any size, and gives back a block at a time.
  var decoder = Decoder.new(), read_back = List<i32>()
  decoder.push(recording)
  while decoder.next() is some(block) {
    read_back.extend(block.samples)
    :steps(stretches) = block.storage else continue
    for stretch in stretches {
      (start, end) = (block.first + stretch.start, block.first + stretch.end)
      Console.print("From {start} to {end}, the level is {stretch.level}.")
    }
  }

  decoder.finish()  // This fails if the recording was cut short.
  Console.print("Every sample came back: {read_back == samples}")
}
```

It prints:

```text
2000 samples took 716 bytes.
From 0 to 500, the level is 2.
From 500 to 1000, the level is 402.
From 1000 to 1500, the level is 2.
From 1500 to 2000, the level is 402.
Every sample came back: true
```

If you have all the data at hand, `staircase.encode(samples)` and `staircase.decode(bytes)` each do their job in one call.

Keep one encoder for each channel. They share nothing, so you can spread them over cores. An encoder holds samples back until it has a whole block, and `encoder.flush(edit recording)` sends them early. A flush costs about 12 bytes, or 16 with restart points.

Decoding fails with `Damaged`, which says what's wrong and where. `decoder.finish()` answers as if you had first asked for one more block. If a sound one is still waiting, it fails with `BlocksUnread`, and you can go on taking blocks.

For a demo on a simulated sensor, run `stet build demo/main.stet -o tmp/demo && tmp/demo`.

## Surviving damage, and reading a range
In a plain recording, one flipped bit loses all that follows it. If you give the encoder an interval, it puts a *restart point* at each multiple of that many samples, whatever you flush. Each one begins a *section*, which can be read with no earlier bytes.

Samples are numbered from 0, unless you also give the instrument's own count as a *first number*. The recording carries that number, so no reader has to be told it. Restart points then come at the first sample and at each number that's a multiple of the interval, so that channels' sections line up.

| To record | All at once | As the samples arrive |
|-|-|-|
| With restart points | `encode_with_restarts(samples, interval)` | `Encoder.with_restarts(interval)` |
| With a first number too | `encode_numbered(samples, interval, first)` | `Encoder.numbered(interval, first)` |

The interval has to be a positive multiple of 4,096, and the first number has to be from 0 to 2⁶². Otherwise these fail with `BadInterval` or `BadFirstNumber`. A first number other than 0 adds 8 bytes to each restart point.

```stet
import lab/staircase { Finding, Salvager }

fn main() {
  samples = List.filled_by(10_000, i => i32(i / 500 % 2 * 400 + i * i % 7))
  var bytes = staircase.encode_numbered(samples, 4096, first: 100_000)
  bytes[1500] ^= 1

  // A range leaves out its end.
  Console.print("{staircase.read_range(bytes, 108_000, 108_004)}")

  // A salvager takes pieces of any size, and can start at any byte.
  var salvager = Salvager.new()
  salvager.push(bytes)
  while salvager.next() is some(finding) { report(finding) }

  // Knowing that the bytes have ended may turn up more.
  ending = salvager.finish()
  for finding in ending.findings { report(finding) }
  if ending.total is some(total) { Console.print("It ends at {total}. Whole: {ending.is_whole}") }
}

fn report(finding: Finding) {
  match finding {
    :block(number, block) => Console.print("{block.samples.size} samples start at {number}.")
    :missing(start, end) => Console.print("{start} to {end} is missing.")
  }
}
```

It prints:

```text
[1, 0, 1, 4]
2400 samples start at 100000.
102400 to 106496 is missing.
3504 samples start at 106496.
It ends at 110000. Whole: false
```

`decode` and a `Decoder` read every kind of recording, but refuse any damage. A `Salvager` drops the rest of a damaged section, and goes on from the next restart point. Its total is the number that the next sample would have had.

`read_range` only needs the bytes from the restart point at or before its start through its last block, so the rest may be damaged or unfinished. If it can't give the whole range, it fails with `RangeError`.

## Size and speed
These results are for 512 simulated channels on one core of an AMD EPYC server with AVX-512. To repeat them, run `stet build bench/main.stet -o tmp/bench && tmp/bench`.

| Signal | Bits a sample as differences | Bits a sample with this package | Million samples encoded a second |
|-|-:|-:|-:|
| Two levels, with settling and spikes | 5.48 | 4.48 | 82 |
| Five levels, a step every 25 samples | 5.95 | 4.60 | 76 |
| 1,000 levels, a step every 10 samples | 6.35 | 5.39 | 55 |
| Steps as faint as the noise | 5.24 | 4.83 | 71 |
| 24-bit, three levels | 12.86 | 12.02 | 79 |
| A quiet level and a loud one | 7.86 | 4.99 | 98 |
| Noise with no steps | 4.95 | 4.56 | 78 |
| A random walk | 4.54 | 4.56 | 35 |

At 20,000 samples a second, that core keeps up with 1,700 to 4,900 such channels, or over 1,000 that have any share of 24-bit or 32-bit garbage. It decodes the signals in the table at over 100 million samples a second. An Intel Xeon server was about 2.5 times slower, and encoding takes about twice as long without AVX-512.

An interval of 16,384 makes these signals under 1% larger, and they encode about as fast. Reading 1,000 samples from an hour's recording then takes about 0.04 ms on the Xeon. An encoder keeps about 9 KB between calls, or 17 KB if its samples don't fit in signed 16 bits.

## Limits
No real instrument's data has been tried.

**The steps that are listed are those that saved bits, and aren't always the signal's own.** The samples are exact in all of these cases.
- Noise that's been smoothed defeats the search. Behind a four-pole Bessel filter at a fifth of the sample rate or less, most blocks were stored as differences, and listed no steps.
- A brief stretch's level is only an estimate. In a signal that jumps between 2 and 402, one sample partway through a jump was listed with a level of 1,143.
- Garbage can hide every step. Once about 1% of a block is garbage, the search only looks for steps that save a lot, so the block may also be larger than it could be. With five levels 90 apart, a step every 25 samples and 5% of 24-bit garbage, none was listed.
- A jump straight from one 32-bit limit to the other may go unlisted, since the format's arithmetic wraps around and makes it a step of 1. That can happen where a step saves no bits, or where the signal stays at either limit for under 16 samples of the block.

**Some signals take more bytes than they need.**
- Settling costs more if it's slow, or if the jumps are very tall or frequent.
- After a change of signal, a few simulated ones with a jump every 4 to 10 samples stayed up to 35% larger than in a new recording.

**Some inputs are too slow for 512 channels on one core.**
- Flushing very often is slow. A core allows about 550 channels with a flush every 20 samples, and a garbled channel needs about 300 samples between flushes to reach 512. The slowest input that's known is a garbled channel with a flush after every sample, which allows about 45.
- A few odd signals are slow even with no flushes. Noise of ±1,000 with a fifth of its samples 21-bit garbage allows about 220 channels. Some signals that jump by millions every two or three samples, or only move in multiples of millions, allow 300 to 500.

**Salvage and range reads can't do everything.**
- They don't detect forgery, or sections of another recording. They believe any section whose checksums match, even one that someone has spelled out inside a block by choosing its samples. So keep each recording's bytes apart from others'.
- Salvage never goes back. If a late section arrives early, you lose those that it jumped, even if they then arrive intact.
- After damage, salvage only knows the total if the recording has restart points and its end mark is intact.
- A range read decodes from a restart point, or from the beginning if there are none. One that fails, or is among sections that are out of order, may search all the bytes.
- Forged bytes can slow salvage to about 7 MB a second if you push 4 KB or more at a time, and to about 3 in smaller pieces. The slowest that are known are headers that overlap, and each promise up to 64 KB to check. Those figures are from bench/reading.stet, built without AVX-512, on an Intel Xeon server.
- Take findings as you push. If you leave them all to `finish`, sound blocks with a stretch for each sample take about 80 times their size in memory, and can slow salvage to about 5 MB a second.

**Versions of this package from before first numbers can't read a recording that has one,** unless it's 0.

## What's proved, and what's tested
The compiler proves these for every input.
- **Every sample comes back.** Decoding gives just the samples that were encoded, from any first number and after any series of pushes and flushes. After a flush, the bytes hold all that was pushed.
- **An encoder refuses a bad interval or first number, and nothing else.**
- **Every step that's written saves bits.** Its block would be larger if that step, or two in a row, were left out and the stretch on either side ran on. A plan with other levels might still do without it.
- **No block takes more bytes than its plain differences would.**
- **A `Decoder` gives each sound block up to the first damage, and no other,** however the bytes are cut into pieces. It numbers them as the encoder was told to, and `next` only fails on bytes that break the format.
- **Decoding refuses a recording that's cut short or has bytes added to its end,** and never calls a whole one damaged once it's fully pushed. `finish` passes just when every block of a whole recording has been taken, and fails with `BlocksUnread` just when a sound block is waiting.
- **If salvage calls a recording whole, it is.** Salvage has then given the same samples and numbers as a `Decoder`, and the right total.
- **Salvage accounts for each number once.** Each block or missing run starts where the last one ended, and no two missing runs come in a row. They begin at 0 or at a first number that the bytes state, and they end at the total if there is one.
- **A salvager keeps at most 65,574 of the bytes,** once `next` has returned none.
- **A range read gives as many samples as you asked for, or fails.**
- **No stretch is listed at the other end of the 32-bit range from most of its samples.** That means no level is more than 2³¹ away from over half of them.
- **Nothing hangs or crashes,** unless memory runs out or a reader's count overflows. A `Decoder`'s count of samples takes at least 2⁶² of them to overflow. `stet add` lists the `panic` for that, and also some loops, since it doesn't read the claims that show they end.

The proofs are about the source and not the machine code, and they rely on the claims of Stet's own libraries.

These are only tested.
- **The format that the proofs describe is the one in [FORMAT.md](FORMAT.md).** A second, plain decoder follows that page, and is compared with the real one. With a first number of 0, the format is as it was before there were first numbers.
- **The coder finds steps and makes recordings small.** One that always stored differences would pass every proof. On short blocks of one kind of signal, the search comes within 3% of an exhaustive one. Fast settling costs under 5%, on jumps of up to 8,192 that come every 100 to 300 samples.
- **The coder catches up when a signal changes.** The signals that are tried soon come within 2% of their size in a new recording, and one comes within 3% at each of about 800 rhythms of flushing.
- **The stretches that a reader lists are those that were written,** except that a saturated one is listed within 1 of its own limit.
- **The sizes of the pieces that you push don't change the bytes.** Without an interval, those are also the bytes of a plain version of the package, with AVX-512 and without.
- **Restart points come at each multiple of the interval.** At 16,384 and numbered from 0, they make the benchmark's signals at most 1.5% larger.
- **Changed or reordered recordings are refused,** and `next` and `finish` fail with the right kind of `Damaged`. With restart points, a damaged size is noticed within 64 bytes. This rests on 32-bit checksums, which stop accidents but not forgery.
- **Salvage and range reads find all that they should, and give the right samples.** A salvager that found nothing, or a range read that failed unless it was empty, would pass every proof. So both are compared with a model on about 70,000 recordings that are whole, damaged or partly sent again.
- **A reader's count of bytes is right,** so that it takes 2⁶³ of them to overflow.
- **The package is fast.** Tests check that garbled channels keep up, or on a slow processor reach an eighth of a clean one's speed. They also check that a typical range read takes under 10 ms, and that salvage's time grows in proportion to its bytes. Salvage has to get through each of 5,000 kinds of forged section at 7 MB a second, or on a slow processor at 7% of its speed on a sound recording. Other speeds come from the benchmarks. Memory, and the cost of leaving findings to `finish`, were measured by hand.

## Working on the package
[NOTES.md](NOTES.md) has the rules that a change has to keep, and [AGENTS.md](AGENTS.md) says where the code, the claims and the tests are.
