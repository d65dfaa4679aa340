// The files that the server offers.
import io
import ./link
import ./wire { Refusal }

// A file in the served folder, as it was when it was offered.
pub data Source { name: Text, stat: io.Stat }

pub fn find(root: Path, name: Str) -> Source fails Refusal {
  path = root.inside(name) else fail :bad_name
  found = io.stat(path) catch e { fail refusal_for(e) }
  stat = found else fail :not_found
  if stat.kind is not :file { fail :not_found }
  Source { name, stat }
}

// The file is opened anew each time, so that a silent receiver holds nothing open.
pub fn Source.read_blocks(self, root: Path, blocks: [Size]) -> Map<Size, List<u8>> fails Refusal {
  path = root.inside(@name) else panic("the name was checked when the file was offered")
  @read_unchanged(path, blocks) catch e { fail refusal_for(e) }
}

fn Source.read_unchanged(self, path: Path, blocks: [Size]) -> Map<Size, List<u8>> {
  file = io.open(path)
  var contents = Map<Size, List<u8>>()
  for block in blocks {
    bytes = file.read_exact(block * link.block_size, link.size_of_block(@stat.size, block))
    contents[block] = bytes else fail file.error(:changed)
  }

  // This comes last, so that it also catches a change between two of the reads.
  if file.stat() != @stat { fail file.error(:changed) }
  contents
}

fn refusal_for(error: io.Error) -> Refusal {
  match error.reason {
    :missing | :not_folder => :not_found
    :invalid => :bad_name
    :changed => :changed
    else => {
      Log.line("{error}")
      :read_failed
    }
  }
}
