import system { FakeDisk }

with Fs, Disk, FileInfo, FileControl = FakeDisk.new()

const size = 2 * block_size + 100

test "a read fails just if a byte has changed in one of its range's blocks" {
  original = List.filled_by(size, i => u8(i % 251))
  Fs.files["maps/city.map"] = original
  surveyed = survey("maps", "city.map", () => {}) else panic("no map")

  changed = each(0, block_size - 1, block_size, 2 * block_size - 1, 2 * block_size, size - 1)
  var altered = copy original
  altered[changed] = 255
  Fs.files["maps/city.map"] = altered

  (range, blocks) = each<(Range, List<Int>)>(
    (Range { offset: 0, size: block_size }, [0]),
    (Range { offset: block_size - 1, size: 2 }, [0, 1]),
    (Range { offset: block_size + 5, size: 10 }, [1]),
    (Range { offset: size - 1, size: 1 }, [2]),
    (Range { offset: 0, size }, [0, 1, 2]),
  )
  end = range.offset + range.size
  map = open("maps", "city.map", surveyed.version)
  if blocks.has(changed / block_size) {
    expect map.read(range, surveyed.checksums) fails io.Error { reason: :changed, .. }
  } else {
    expect map.read(range, surveyed.checksums) == original[range.offset..end]
  }

  // A delivery that was saved without checksums goes by the size and the time alone.
  expect map.read(range, none) == altered[range.offset..end]
}
