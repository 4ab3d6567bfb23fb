// The folder of maps, which the server only reads.
import io
import system
import ./terms { Name }

// Tells one content of a map from another that later takes its name.
pub data Version { size: Size, modified: system.FileTime }

// Returns none if there's no such map.
pub fn current_version(folder: Path, map: Name) -> Version? {
  version_of(try io.stat("{folder}/{map}"))
}

fn version_of(stat: io.Stat) -> Version? {
  if stat.kind is not :file { return none }
  Version { size: stat.size, modified: stat.modified }
}
