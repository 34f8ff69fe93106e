# The format
A recording holds one channel. It's the four bytes `STR1`, a frame for each block of samples, and a frame with no samples and no payload to end it. A recording with restart points has other frames and no `STR1`, as the last two parts of this page say.

## Frames
| Bytes | Field, little-endian |
|-|-|
| 2 | How many samples the block has, up to 4,096 |
| 2 | The size of the payload |
| that many | The payload |
| 4 | The CRC-32C of this frame and all those before it, leaving out their checksums |

## Numbers in a payload
A payload is a series of bits, which fill each byte from its lowest, and is padded with zeros to a whole byte. A field's lowest bit comes first. Arithmetic on samples and levels is modulo 2³².

- **code(shift)** is a Rice code. If `number >> shift` is under 12, it's that many zeros, a one, and the number's low `shift` bits. Otherwise it's an escape: 12 zeros, 5 bits for the position of the number's highest one, and the bits below that one. A reader keeps only a number's low 32 bits, though a writer has no need of more.
- **offset(base, shift)** is a code(shift) whose numbers 0, 1, 2, 3, 4… stand for `base` plus 0, -1, 1, -2, 2….

The sample *before* a block's first is the last of the block before. The first block has none, so its payload begins with 32 bits that stand in for it. The next bit, or any other payload's first, is 0 for differences or 1 for steps.

## Differences
5 bits give a shift. Then each sample is an offset(the sample before, shift).

## Steps
The codebook comes first. Its curve and its levels start out empty, and last from block to block until they're replaced.

| Bits | Field |
|-|-|
| 5, 5, 5 | The length shift, the jump shift and the usual shift |
| 1 | Whether a new curve follows: 4 bits for a count of up to 8, and 14 bits for each tap plus 8,192 |
| 1 | Whether new levels follow: 5 bits for a count of up to 16, and for each an offset(the one before or 0, jump shift) and 5 bits for its shift |

Stretches follow, until they cover the block exactly. A stretch's *origin* is the sample before it.

1. Its length less one, as a code(length shift).
2. If the codebook has levels, 1 bit for whether this is one of them.
3. If it is, its index, in the fewest bits that can hold the last index. That gives the level and the shift. Otherwise the level is an offset(origin, jump shift), and the shift is an offset(usual shift, 0), from 0 to 31.
4. Each sample, as an offset(expected, shift).

The expected sample is the level. For as long as the curve has taps, `floor(((origin - level) × tap + 2048) / 4096)` is added to it, where `origin - level` is a signed 32-bit number and the product is exact.

## Restart points
A recording with restart points is just its frames, and so begins with `SYNC`. Its samples are numbered from 0, as they are with `STR1`, unless it has a first number. The first frame of each *section* begins with a restart point, which is the first three fields here. Other frames begin with their count, which is never large enough to look like `SYNC`.

| Bytes | Field, little-endian |
|-|-|
| 4 | `SYNC` |
| 8 | The number of the section's first sample, modulo 2⁶⁴ |
| 4 | The last four bytes of the frame before, or 0 if there's none |
| 2 | How many samples the block has, up to 4,096 |
| 2 | The size of the payload |
| 4 | The CRC-32C of the section up to here |
| that many | The payload |
| 4 | The CRC-32C of the section up to here |

Both checksums cover the restart point, and leave out the two checksums of each frame. The first lets a reader trust the size before it waits for the payload.

A section's first payload is coded as a recording's first is. It begins with 32 bits that stand in for the sample before, and the curve and the levels are empty again.

The *end mark* is a frame with a restart point, no samples and no payload, so its number is the recording's *total*: the one that the next sample would have had. No other frame is without samples. A recording of no samples is just an end mark.

A writer starts a section at its first sample, and then at each number that's a multiple of its interval. The interval isn't stored, and a reader takes sections of any length. One that reads from the start refuses a restart point whose number or third field isn't what came before it. One that starts elsewhere looks for `SYNC`, and believes a frame whose checksums both match. Nothing stops a payload from holding `SYNC`.

## First numbers
A recording with restart points may number its samples from anywhere up to 2⁶². Unless that's 0, every restart point, even the end mark's, has `SYNF` in place of `SYNC`, and a fourth field. The rest of the frame is the same, and all that's said above of `SYNC` goes for `SYNF`.

| Bytes | Field, little-endian |
|-|-|
| 4 | `SYNF` |
| 8 | The number of the section's first sample, modulo 2⁶⁴ |
| 4 | The last four bytes of the frame before, or 0 if there's none |
| 8 | The number of the recording's first sample, from 1 to 2⁶² |

A reader that starts at the beginning refuses a recording whose first restart point has two different numbers, since it has lost a section. It also refuses one whose mark or first number changes. One that starts elsewhere looks for either mark, and learns from any restart point which numbers were never recorded.
