# Reviews

## 2027-01-09, at e0abc89: no bug found

### What I tried
All of it was through callers that aren't committed, in optimized builds on a Xeon with AVX-512.

- **Damage.** Every way to lose or repeat one run of bytes in 30 tiny recordings, about 450,000 in all, with first numbers at the edges of a section, of 2³² and of 2⁶². No reader gave a wrong sample or number. Salvage and range reads found every section that was untouched, and salvage's answer didn't depend on the pieces.
- **Size.** An hour's 72 million samples, at three intervals and four first numbers, whole and with half of the bytes zeroed. A range took about 0.05 ms at 16,384, and under 3 ms when it failed. Streaming the hour through an encoder, a decoder and a salvager took under 14 MB.
- **Known answers.** 1,365 staircases with known steps, of many heights, lengths, noises and rates of spikes. None was more than 6% larger than a plain coding by its true steps. Adding 2 billion to 65 other signals changed their sizes by under 0.5%.
- **Odd input.** 6,000 mixtures of steps, hum, smoothing, dropouts and garbage, with 600 of them held to rules 1 to 3 of NOTES.md. Also a recording's bytes as another's samples, the largest interval, the extreme ranges, and the README's three programs in a project that adds the package.

### Gaps for the owner to decide
README.md or NOTES.md names each of these, so none is counted as a bug. S and T are as in the ticket on first numbers: T is S, with an interval of 16,384 and a first number of 100,000.

1. **Another channel's section is given as this one's.** Replace T's second section with that of S + 1,000, encoded alike. The range 114,688 to 114,690 gives 1404, 1402 for 404, 402. Salvage reports nothing missing, and its only warning is that the recording isn't whole. Now that channels' sections line up, a stray one fits exactly. It's believed even if it states another first number (I tried 90,000). Ordinary decoding refuses the mixture.
2. **One early copy of a late section costs all that's before it.** Put a copy of T's last section in front of an intact T. Salvage reports 100,000 to 147,456 missing, though those bytes are untouched and a range read finds them. A resend is skipped too: after T's first section, 2,000 bytes of its second and then all the rest from the second's start, 118,784 to 131,072 is reported missing. The ticket on restart points asked for this, but rule 8 of NOTES.md reads as if it couldn't happen.
3. **Chosen samples can mislead a range read of an undamaged recording.** I chose 3,022 samples whose block spells out a section. The recording decodes exactly, but a range of two gives 1431655722, 1431655679 for -4652, -8199. It takes someone who controls the samples.
4. **Hourly recordings that are joined look like one damaged recording.** With T followed by a recording from 200,000, salvage reports 150,000 to 200,000 missing, though it was never recorded. If the second starts at 150,000, salvage gives everything, but the range 149,998 to 150,002 fails.
5. **Some signals are too slow for rule 6's 512 channels.** A minute in which half the samples are 0 and the rest are 32-bit garbage allows about 60 channels, and its worst block took 23 ms, where a usual one takes 0.1 ms. With 5% of 24-bit garbage in noise of ±1,000 it's about 300, with a tall jump every two samples 300 to 600, and with a flush every 20 samples about 375.
