# The format
A recording holds one channel. It's the four bytes `STR1`, a frame for each block of samples, and a frame with no samples and no payload to end it.

## Frames
| Bytes | Field, little-endian |
|-|-|
| 2 | How many samples the block has, up to 4,096 |
| 2 | The size of the payload |
| that many | The payload |
| 4 | The CRC-32C of this frame and all those before it, leaving out their checksums |

## Numbers in a payload
A payload is a series of bits, which fill each byte from its lowest, and is padded with zeros to a whole byte. A field's lowest bit comes first. Arithmetic on samples and levels is modulo 2³².

- **code(shift)** is a Rice code. If `number >> shift` is under 12, it's that many zeros, a one, and the number's low `shift` bits. Otherwise it's an escape: 12 zeros, 5 bits for the position of the number's highest one, and the bits below that one. A reader keeps only a number's low 32 bits, though a writer has no need of more.
- **offset(base, shift)** is a code(shift) whose numbers 0, 1, 2, 3, 4… stand for `base` plus 0, -1, 1, -2, 2….

The sample *before* a block's first is the last of the block before. The first block has none, so its payload begins with 32 bits that stand in for it. The next bit, or any other payload's first, is 0 for differences or 1 for steps.

## Differences
5 bits give a shift. Then each sample is an offset(the sample before, shift).

## Steps
The codebook comes first. Its curve and its levels start out empty, and last from block to block until they're replaced.

| Bits | Field |
|-|-|
| 5, 5, 5 | The length shift, the jump shift and the usual shift |
| 1 | Whether a new curve follows: 4 bits for a count of up to 8, and 14 bits for each tap plus 8,192 |
| 1 | Whether new levels follow: 5 bits for a count of up to 16, and for each an offset(the one before or 0, jump shift) and 5 bits for its shift |

Stretches follow, until they cover the block exactly. A stretch's *origin* is the sample before it.

1. Its length less one, as a code(length shift).
2. If the codebook has levels, 1 bit for whether this is one of them.
3. If it is, its index, in the fewest bits that can hold the last index. That gives the level and the shift. Otherwise the level is an offset(origin, jump shift), and the shift is an offset(usual shift, 0), from 0 to 31.
4. Each sample, as an offset(expected, shift).

The expected sample is the level. For as long as the curve has taps, `floor(((origin - level) × tap + 2048) / 4096)` is added to it, where `origin - level` is a signed 32-bit number and the product is exact.
