// The folder of maps, which the server only reads.
import io
import system
import ./ledger { Range }
import ./terms { Name }

// Tells one content of a map from another that later takes its name.
pub data Version { size: Size, modified: system.FileTime }

// Returns none if there's no such map.
pub fn current_version(folder: Path, map: Name) -> Version? {
  version_of(try io.stat("{folder}/{map}"))
}

pub type OpenMap { file: io.File, version: Version }

// Fails with the reason `:changed` unless the map is still at this version.
pub fn open(folder: Path, map: Name, version: Version) -> OpenMap {
  claim if succeeds { result.version == version }

  opened = OpenMap { file: io.open("{folder}/{map}"), version }
  opened.check_version()
  opened
}

// Fails with the reason `:changed` if the map has been written to since it was opened.
pub fn OpenMap.read(self, range: Range) -> List<u8> {
  claim if succeeds { result.size == range.size }
  claim if succeeds {
    any io.File.read_exact(_, offset, _) returned some(bytes) {
      offset == range.offset and bytes == result
    }
  }

  // **One version.** The version is checked after the bytes are read.
  claim if succeeds {
    after io.File.read_exact returned _ { OpenMap.check_version returned _ }
  }

  bytes = @file.read_exact(range.offset, range.size) else fail @file.error(:changed)
  @check_version()
  bytes
}

fn OpenMap.check_version(self) {
  claim if succeeds {
    any io.File.stat(_) returned stat {
      stat.size == @version.size and stat.modified == @version.modified
    }
  }

  if version_of(@file.stat()) != @version { fail @file.error(:changed) }
}

fn version_of(stat: io.Stat) -> Version? {
  if stat.kind is not :file { return none }
  Version { size: stat.size, modified: stat.modified }
}
