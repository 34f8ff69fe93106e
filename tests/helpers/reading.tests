// Reads whole recordings back.

import ../../staircase { DecodedBlock, Decoder, Salvager }

// The blocks that a decoder gives when it's pushed the bytes in pieces. Salvage has to agree.
pub fn blocks_of(bytes: [u8], piece_size: Int = 1 << 30) -> List<DecodedBlock> {
  var decoder = Decoder.new(), salvager = Salvager.new(), blocks = List<DecodedBlock>()
  for piece in bytes.chunks(piece_size) {
    decoder.push(piece)
    salvager.push(piece)
    while decoder.next() is some(block) {
      expect salvager.next() == :block(block.first, block)
      blocks.push(block)
    }
  }

  decoder.finish()
  blocks
}
