// What a map held when a delivery began, so that each range can be checked before it's sent.
import crc
import server/store
import ./ledger { Range }

pub const block_size = 64 << 10

// One for each block of the map, in order. The last block may be short.
pub type Checksums { pub readonly blocks: List<u64> = [] }

pub Checksums is store.Row

pub fn Checksums.new() -> Checksums { Checksums {} }

pub fn Checksums.add(edit self, block: [u8]) { @blocks.push(crc.crc64(0, block)) }

// Whether `bytes`, which were read from the start of a block, are still what the map held there.
pub fn Checksums.agree_with(self, offset: Size, bytes: [u8]) -> Bool {
  for i, block in bytes.chunks(block_size) {
    if @blocks.get(offset / block_size + i) != crc.crc64(0, block) { return false }
  }

  true
}

// The whole blocks that a range lies in.
pub fn blocks_around(range: Range, map_size: Size) -> Range {
  require range.offset + range.size <= map_size

  start = range.offset - range.offset % block_size
  end = min((range.offset + range.size).round_up(block_size), map_size)
  Range { offset: start, size: end - start }
}
