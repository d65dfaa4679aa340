// The files that the server offers.
import io
import ./link
import ./wire { Refusal }

// A file in the served folder, as it was when it was offered.
pub data Source { name: Text, stat: io.Stat }

pub fn find(root: Path, name: Str) -> Source fails Refusal {
  claim never uses files except [io.stat]
  claim before io.stat(path) { identical(root.inside(name), some(path)) }

  path = root.inside(name) else fail :bad_name
  found = io.stat(path) catch e { fail refusal_for(e) }
  stat = found else fail :not_found
  if stat.kind is not :file { fail :not_found }
  Source { name, stat }
}

// `file` has the size that was offered, and agrees with every read of this source so far.
pub spec fn Source.holds(self, root: Path, file: [u8]) -> Bool {
  file.size == @stat.size and root.inside(@name) is some(path) and io.holds(path.display(), file)
}

spec fn has_blocks_of(file: [u8], blocks: [Size], contents: Map<Size, List<u8>>) -> Bool {
  every block in blocks {
    contents.get(block) is some(bytes) and link.is_block_of(file, block, bytes)
  }
}

// The file is opened anew each time, so that a silent receiver holds nothing open.
pub fn Source.read_blocks(self, root: Path, blocks: [Size]) -> Map<Size, List<u8>> fails Refusal {
  claim never uses files except [io.open, io.File.read_exact, io.File.stat]
  claim before io.open(path) { identical(root.inside(@name), some(path)) }
  claim every file: List<u8> {
    if succeeds and @holds(root, file) { has_blocks_of(file, blocks, result) }
  }

  path = root.inside(@name) else panic("the name was checked when the file was offered")
  @read_unchanged(path, blocks) catch e { fail refusal_for(e) }
}

fn Source.read_unchanged(self, path: Path, blocks: [Size]) -> Map<Size, List<u8>> {
  claim every held: List<u8> {
    if succeeds and held.size == @stat.size and io.holds(path.display(), held) {
      has_blocks_of(held, blocks, result)
    }
  }

  // After each read, the file is seen to be still as it was offered.
  claim if succeeds {
    after io.File.read_exact returned _ {
      any io.File.stat returned stat { stat == @stat }
    }
  }

  file = io.open(path)
  var contents = Map<Size, List<u8>>()
  for block in blocks {
    bytes = file.read_exact(block * link.block_size, link.size_of_block(@stat.size, block))
    contents[block] = bytes else fail file.error(:changed)
  }

  // This comes last, so that it also catches a change between two of the reads.
  if file.stat() != @stat { fail file.error(:changed) }
  contents
}

fn refusal_for(error: io.Error) -> Refusal {
  match error.reason {
    :missing | :not_folder => :not_found
    :invalid => :bad_name
    :changed => :changed
    else => {
      Log.line("{error}")
      :read_failed
    }
  }
}
