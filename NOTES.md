# Notes

## Open questions about the spec
- **May a faster encoder choose other steps?** Tuning had to keep every answer, which is read here as writing the same bytes for the same samples. The search takes over 40% of the encoder's time, and a rougher one could be faster, for a few more bits.
- **How wide is a sample?** SPEC.md doesn't say. Samples are signed 32-bit integers, which covers 16-bit and 24-bit converters. A narrower sample takes no more room for being passed as a wide one.
- **How fast is "hundreds of channels"?** No sample rate is given. The target here is 512 channels of 20,000 samples a second, on one core.
- **What does a step "save"?** Here it's the bits by which its block would grow if the step were left out, and the stretch on either side of it ran on over the other, with the same codebook. A stricter reading would fit the joined stretch afresh, at some cost in speed. By that one, a few steps in a hundred don't pay on very spiky signals, and such a block can be 0.7% larger than it would be with no steps.
- **Should damage cost the rest of a recording?** Levels, the curve and the checksum carry over from block to block, so one flipped bit loses everything after it. Points to restart from would limit that, but need a new format.
- **Should a live decoder notice a damaged size at once?** A frame's size has no checksum of its own, so the decoder may wait for up to 64 KB more before it fails. That's about 6 seconds of a channel, and a recording that ends sooner is reported as cut short. The cure needs a new format too.
- **Should it be an error to drop an `Encoder` without `finish`?** It's allowed, and loses up to 4,095 samples, though the recording is then refused as cut short. `must finish` would catch that when a program is built, but some existing programs would no longer build.

## Rules that must always hold
1. I get back exactly the samples that I put in, even a spike of one reading.
2. A step is kept only when it saves more bits than it costs.
3. No block is larger than it would be as plain differences.
4. A recording that's damaged or cut short is refused. It never crashes my program, or passes for a good one.
5. How I cut my samples or bytes into pieces makes no difference to what comes out.
6. The coder keeps up with hundreds of channels.

## Other rules that a user would notice
- Rule 2 holds for two steps in a row as well, so a spike that's cheaper as a leftover gets no steps.
- Every block starts a new stretch, whether or not the signal jumps there.
- A stretch may begin where only the noise changes. Its level is the one that codes it best, which can be a little off its mean.
- Decoding starts at the beginning, and stops for good at the first damaged block.
- `Decoder.finish` reports a whole recording as cut short if `next` hasn't yet returned none.
- A curve is only learned from jumps that settle into the noise within 16 samples, between levels that last more than 8.
- A curve that no longer suits the signal can stay for 16 blocks or more, and until then each jump may be reported as several steps.
- An encoder does its work in the call that completes a block. If all channels start together, their work comes in bursts. On a channel with a curve, every 16th block takes two or three times as long, since it learns the curve again.
- Every sample takes at least one bit, even in a constant signal.
- Flushing changes the bytes of a recording, but not its samples.
