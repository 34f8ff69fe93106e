// Decides how to code a block as steps.

import ./block { Block }
import ./rice
import ./steps { Codebook, Plan, Stretch }

// Codes the whole block as one stretch, around its mean.
pub fn plan(block: Block) -> Plan {
  require block.size > 0

  level = i32(block.samples().sum(sample => Int(sample)) / block.size)
  (shift, _) = rice.best_shift(block.samples().map(sample => rice.fold(sample, level)))
  codebook = Codebook { length_shift: 11, jump_shift: shift, usual_shift: shift }
  Plan.new(block, codebook, [Stretch { start: 0, end: block.size, level, shift }])
}
