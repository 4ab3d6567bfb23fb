// The folder of maps, which the server only reads.
import io
import system
import tasks
import ./checksums { block_size, blocks_around, Checksums }
import ./ledger { Range }
import ./terms { Name }

// With its checksums, this tells one content of a map from another that later takes its name.
pub data Version { size: Size, modified: system.FileTime }

// A map as it was when a delivery began.
pub data Survey { version: Version, checksums: Checksums }

// Reads the whole map, or returns none if there's no such map. That can take long, so other tasks
// run between blocks, and `between_blocks` may fail to give up.
pub fn survey<E>(folder: Path, map: Name, between_blocks: fn() fails E | io.Error) -> Survey?
    fails E | io.Error {
  version = try version_of(try io.stat("{folder}/{map}"))
  file = io.open("{folder}/{map}")

  // If the map changes meanwhile, the delivery's own checks will find that it no longer matches.
  var checksums = Checksums(), block = List.filled(block_size, u8(0))
  for offset in 0..version.size by block_size {
    if offset > 0 {
      _ = tasks.sleep(0s)
      between_blocks()
    }

    size = file.read_at(offset, edit block)
    checksums.add(block[..size])
  }

  Survey { version, checksums }
}

pub type OpenMap { file: io.File, version: Version }

// Fails with the reason `:changed` unless the map is still at this version.
pub fn open(folder: Path, map: Name, version: Version) -> OpenMap {
  claim if succeeds { result.version == version }

  opened = OpenMap { file: io.open("{folder}/{map}"), version }
  opened.check_version()
  opened
}

// Fails with the reason `:changed` if the map has been written to since it was opened, or the
// blocks that hold the range don't have these checksums.
pub fn OpenMap.read(self, range: Range, checksums: Checksums?) -> List<u8> {
  claim if succeeds { result.size == range.size }

  // **The same bytes.** The range is cut from the very bytes that were checked.
  claim if succeeds {
    any io.File.read_exact(_, offset, _) returned some(bytes) {
      offset % block_size == 0
        and bytes.slice(range.offset - offset, range.offset - offset + range.size) == result
        and (if checksums is some(expected) { expected.agree_with(offset, bytes) })
    }
  }

  // **One version.** The version is checked after the bytes are read.
  claim if succeeds {
    after io.File.read_exact returned _ { OpenMap.check_version returned _ }
  }

  blocks = blocks_around(range, @version.size)
  bytes = @file.read_exact(blocks.offset, blocks.size) else fail @file.error(:changed)
  @check_version()
  if checksums is some(expected) and not expected.agree_with(blocks.offset, bytes) {
    fail @file.error(:changed)
  }

  start = range.offset - blocks.offset
  bytes[start..start + range.size]
}

fn OpenMap.check_version(self) {
  claim if succeeds {
    any io.File.stat(_) returned stat {
      stat.size == @version.size and stat.modified == @version.modified
    }
  }

  if version_of(@file.stat()) != @version { fail @file.error(:changed) }
}

fn version_of(stat: io.Stat) -> Version? {
  if stat.kind is not :file { return none }
  Version { size: stat.size, modified: stat.modified }
}
