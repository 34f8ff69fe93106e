# Notes

## Open questions about the spec
- **How wide is a sample?** SPEC.md doesn't say. Samples are signed 32-bit integers, which covers 16-bit and 24-bit converters. A narrower sample takes no more room for being passed as a wide one.
- **How fast is "hundreds of channels"?** No sample rate is given. The target here is 512 channels of 20,000 samples a second, on one core.
- **What does a step "save"?** Here it's the bits by which its block would grow if the step were left out, and the stretch on either side of it ran on over the other.

## Rules that must always hold
1. I get back exactly the samples that I put in, even a spike of one reading.
2. A step is kept only when it saves more bits than it costs.
3. No block is larger than it would be as plain differences.
4. A recording that's damaged or cut short is refused. It never crashes my program, or passes for a good one.
5. How I cut my samples or bytes into pieces makes no difference to what comes out.
6. The coder keeps up with hundreds of channels.
