# Notes

## Rules that must always hold
1. I get back exactly the samples that I put in, even a spike of one reading, whatever number they start from. A sample has the same number, whichever way I read it.
2. A step is kept only when it saves more bits than it costs. What it saves is the bits by which its block would grow if the stretch on either side ran on over the other, with the same codebook and no refit. The same goes for two steps in a row, so a spike that's cheaper as a leftover gets no steps.
3. No block is larger than it would be as plain differences. For this rule and the last, a section's first block is judged as a recording's first is.
4. Ordinary decoding refuses a recording that's damaged or cut short, or has a section that's lost, repeated, moved or taken from another. It never calls a whole recording damaged or cut short, once that's fully pushed. No bytes crash my program, or pass for a good recording.
5. How I cut my samples or bytes into pieces makes no difference to what comes out.
6. The coder keeps up with 512 channels at 20 kHz on one core, whatever share of their samples is 24-bit or 32-bit garbage. It may be slower if I flush very often, and on the few odd signals that README.md lists among its limits.
7. Salvage and range reads never give me a wrong sample, a right one under the wrong number, or any twice. A range read gives all the samples that I asked for and no others, or fails. Neither has to detect forgery, or sections of another recording.
8. Damage costs me only the sections that it touches.
   - A range read succeeds if the bytes are undamaged from the restart point at or before its start through its last block.
   - If a section is sent again, salvage gives me that copy's sound blocks that start at or after where it has reached, up to any damage of its own. But numbers only go up, so a late section that arrives early also costs me those that it jumped.
   - Salvage tells me exactly which samples are missing. Numbers before the first were never recorded, so they're never among them, even if the recording's beginning is lost.
9. My old recordings still read, and give what they always did, except that their levels are listed by rule 11 too.
10. On any bytes, salvage takes time in proportion to their length, and once drained it holds a bounded amount. A forged section costs time for the bytes that it has, and not for the samples that it claims.
11. A stretch is never listed at the other end of the range from most of its samples: no level is more than 2³¹ away from over half of them.
12. No rhythm of flushing keeps the coder from catching up with a changed signal.

## Other rules that a user would notice
- Every block starts a new stretch, whether or not the signal jumps there.
- A stretch may begin where only the noise changes. Its level is the one that codes it best, which can be a little off its mean. One that would break rule 11 is listed as the 32-bit limit on its samples' side.
- Ordinary decoding starts at the beginning, and stops for good at the first damaged block. Without restart points, it may wait for up to 64 KB more before it notices a damaged size, and reports a recording that ends sooner as cut short.
- Salvage reports a missing run only when it knows where the run ends: just before the next sound block, or once the bytes have ended. Without an end mark, nothing is reported after the last sound block.
- A recording in which a section was sent again isn't whole, even if nothing is missing. If the copy has other flushes, a block that straddles where salvage has reached is left out, and the rest of its samples are reported missing.
- An empty range that isn't negative gives no samples, wherever it lies and whatever the bytes are. Any other that asks for a sample before the first fails as one past the end does, with `:damaged_or_past_end`.
- A decoder keeps the bytes that it hasn't yet read, however many you push.
- A recording with no interval has no restart points, so salvage and range reads only read it if nothing has been lost or put in before its beginning.
- A later encoder may choose other steps, if signals stay as small.
- An `Encoder` may be dropped without `finish`. That loses up to 4,095 samples, and leaves the recording cut short.
- A curve is only learned from jumps that settle into the noise within 16 samples, between levels that last more than 8.
- A curve that no longer suits the signal is only put to the test in every 17th block of about one size. Until one of those has jumps that show it up, each jump may be reported as several steps.
- A block is garbled if about 1% of it, and at least 16 samples, have values of their own that are far from where the signal rests. The more there are, the more a step has to save to be found, up to about 1,000 bits.
- A block of under 1,024 samples may send levels that only pay for themselves over the blocks after it.
- An encoder does its work in the call that completes a block. If all channels start together, their work comes in bursts. On a channel with a curve, every 17th block of about one size takes two or three times as long, since it learns the curve again.
- Every sample takes at least one bit, even in a constant signal.
