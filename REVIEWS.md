# Reviews

## 2027-01-09, at e0abc89: no bug found

### What I tried
All of it was through callers that aren't committed, in optimized builds on a Xeon with AVX-512.

- **Damage.** Every way to lose or repeat one run of bytes in 30 tiny recordings, about 450,000 in all, with first numbers at the edges of a section, of 2³² and of 2⁶². No reader gave a wrong sample or number. Salvage and range reads found every section that was untouched, and salvage's answer didn't depend on the pieces.
- **Size.** An hour's 72 million samples, at three intervals and four first numbers, whole and with half of the bytes zeroed. A range took about 0.05 ms at 16,384, and under 3 ms when it failed. Streaming the hour through an encoder, a decoder and a salvager took under 14 MB.
- **Known answers.** 1,365 staircases with known steps, of many heights, lengths, noises and rates of spikes. None was more than 6% larger than a plain coding by its true steps. Adding 2 billion to 65 other signals changed their sizes by under 0.5%.
- **Odd input.** 6,000 mixtures of steps, hum, smoothing, dropouts and garbage, with 600 of them held to rules 1 to 3 of NOTES.md. Also a recording's bytes as another's samples, the largest interval, the extreme ranges, and the README's three programs in a project that adds the package.

### Gaps for the owner to decide
README.md or NOTES.md names each of these, so none is counted as a bug. S and T are as in the ticket on first numbers: T is S, with an interval of 16,384 and a first number of 100,000.

1. **Another channel's section is given as this one's.** Replace T's second section with that of S + 1,000, encoded alike. The range 114,688 to 114,690 gives 1404, 1402 for 404, 402. Salvage reports nothing missing, and its only warning is that the recording isn't whole. Now that channels' sections line up, a stray one fits exactly. It's believed even if it states another first number (I tried 90,000). Ordinary decoding refuses the mixture.
2. **One early copy of a late section costs all that's before it.** Put a copy of T's last section in front of an intact T. Salvage reports 100,000 to 147,456 missing, though those bytes are untouched and a range read finds them. A resend is skipped too: after T's first section, 2,000 bytes of its second and then all the rest from the second's start, 118,784 to 131,072 is reported missing. The ticket on restart points asked for this, but rule 8 of NOTES.md reads as if it couldn't happen.
3. **Chosen samples can mislead a range read of an undamaged recording.** I chose 3,022 samples whose block spells out a section. The recording decodes exactly, but a range of two gives 1431655722, 1431655679 for -4652, -8199. It takes someone who controls the samples.
4. **Hourly recordings that are joined look like one damaged recording.** With T followed by a recording from 200,000, salvage reports 150,000 to 200,000 missing, though it was never recorded. If the second starts at 150,000, salvage gives everything, but the range 149,998 to 150,002 fails.
5. **Some signals are too slow for rule 6's 512 channels.** A minute in which half the samples are 0 and the rest are 32-bit garbage allows about 60 channels, and its worst block took 23 ms, where a usual one takes 0.1 ms. With 5% of 24-bit garbage in noise of ±1,000 it's about 300, with a tall jump every two samples 300 to 600, and with a flush every 20 samples about 375.

## 2027-01-09, at 3472e9a: one bug

### Bug: a signal that's pinned at the top of the range is reported as resting at the bottom
- **Input.** 200 samples. For i under 100, sample i is i² mod 101, and the other 100 are all 2,147,483,647. Encode them with `encode`, and look at `storage` in a `Decoder`'s first block.
- **Right answer.** The stretch from 100 to 200 has a level at or near 2,147,483,647, which is what every one of its samples is. `Stretch` says that its samples "rest at one level", and NOTES.md lets that be only "a little off its mean". The spec's samples are any signed 32-bit numbers, and this is what a saturated channel gives.
- **What it did.** It gave `Stretch { start: 100, end: 200, level: -2147483648 }`, with no warning. So a user who reads the steps sees the largest rise as the largest fall. The samples themselves come back exactly.

It happens with an interval too, and in all three builds below. It's the usual result of saturating: on a signal that jumps between 0 and that limit about every 150 samples, with noise of 10 to 1,000 at 0, over 90% of the pinned stretches had this level. With noise of 3 it was 45%, and with noise of 1, none. Signals pinned at 8,388,607 or at -2,147,483,648 were right to within 1.

A jump from one limit to the other can be lost as well. For 500 samples of i² mod 7, 500 of 2,147,483,647 and 500 of -2,147,483,648, it gave one stretch from 500 to 1,500, with a level of -2,147,483,648. That step may not be worth its bits, but the level is wrong for half of the stretch.

### What I tried
The review above looked at damage and at sizes, so I looked elsewhere, through callers that aren't committed.

- **The steps that are reported.** 2,600 staircases with known steps, and clipped ones. All 43,357 sharp, clear jumps that I checked were reported at the right sample. Away from the 32-bit limits, no stretch of 40 samples or more had a level far from its samples, in the 1,200 staircases where I checked that.
- **Learning, with flushes and intervals.** About 1,250 changes of signal, each compared with a recording that had the new signal from its start. Only gap 1 below cost more than about 3%.
- **What `Damaged` says.** Every flipped bit and every cut of a short recording of each kind, 14,526 in all, in pieces of three sizes. Each failure named the right frame, after just the blocks before it.
- **Builds and callers.** Optimized builds with and without AVX-512, and a `--dev` build, gave the same sizes and stretches for 150 signals. 512 encoders in tasks gave the same bytes as one at a time. A decoder's and a salvager's time stayed in proportion when pushes ran far ahead of `next`.
- **Speed on plausible signals.** 39 kinds, such as sines, ramps, clipped and held readings, dropout codes and floats' bits. The slowest, rectified noise of a million, allowed about 510 channels. A flush cost 8 to 16 bytes.

### Gaps for the owner to decide
1. **Some rhythms of flushing keep an old curve for good.** Push `sensor.two_levels().record(16_400, 1)` from demo/, and then 4,100,000 samples of 400 × (⌊i / 8⌋ mod 2) + (i² mod 7), with a flush every 4,100 samples. The second half of the recording takes 1,168,334 bytes, against 901,914 if it begins with the square wave too. That's 30% more, after 1,000 blocks. With a jump every 4 samples and a flush every 4,097, it's 47%, which is past the README's 35%. With a flush every 4,000 or 5,000, there's no difference. NOTES.md allows "16 blocks or more", so this isn't counted as a bug.
2. **A brief stretch's level may be one that the signal never headed for.** In `sensor.two_levels().record(2_000_000, 1)`, whose levels are 20 and 420, the block at 1,216,512 begins 378, 418, 424, and its first sample is a stretch with a level of 1,192. That was the only one so far out among 13,960 stretches, and its level codes it well, as NOTES.md asks. But the comment on `Stretch` says that such a level is "the one that it was heading for".
