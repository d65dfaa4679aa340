// The files that the server offers.
import cores
import file_details
import io
import sha256
import system { FileTime }
import unix { Metadata }
import ./link { Run, SliceSize }
import ./pieces { Hash, piece_size }
import ./wire { Refusal }

// Tells one state of a file from another. `cp -p` and tar put back the time of modification, and a
// new file may get a removed one's inode, but no program can put back the time of a status change.
pub data Edition { size: Int, modified: FileTime, changed: FileTime, device: Int, inode: Int }

fn edition_of(file: Metadata) -> Edition {
  Edition {
    size: file.size,
    modified: file.modified,
    changed: file.changed,
    device: file.device,
    inode: file.inode,
  }
}

// A file in the served folder, as it was when it was offered.
pub data Source { name: Text, edition: Edition }

pub fn find(root: Path, name: Str) -> Source fails Refusal {
  claim never uses files except [file_details.metadata]
  claim before file_details.metadata(path, _) { identical(root.inside(name), some(path)) }

  path = root.inside(name) else fail :bad_name
  found = file_details.metadata(path, follow: true) catch e { fail refusal_for(e) }
  file = found else fail :not_found
  if file.kind is not :file { fail :not_found }
  Source { name, edition: edition_of(file) }
}

// `file` has the size that was offered, and agrees with every read of this source so far.
pub spec fn Source.holds(self, root: Path, file: [u8]) -> Bool {
  file.size == @edition.size and root.inside(@name) is some(path) and io.holds(path.display(), file)
}

spec fn has_runs_of(
  file: [u8],
  slice_size: SliceSize,
  runs: [Run],
  contents: Map<Run, List<u8>>,
) -> Bool {
  every run in runs {
    contents.get(run) is some(bytes) and link.is_run_of(file, slice_size, run, bytes)
  }
}

// The file is opened anew each time, so that a silent receiver holds nothing open.
pub fn Source.read_runs(self, root: Path, slice_size: SliceSize, runs: [Run]) -> Map<Run, List<u8>>
    fails Refusal {
  claim never uses files except [io.open, io.File.read_exact, file_details.metadata_of]
  claim before io.open(path) { identical(root.inside(@name), some(path)) }
  claim every file: List<u8> {
    if succeeds and @holds(root, file) { has_runs_of(file, slice_size, runs, result) }
  }

  path = root.inside(@name) else panic("the name was checked when the file was offered")
  @read_unchanged(path, slice_size, runs) catch e { fail refusal_for(e) }
}

fn Source.read_unchanged(
  self,
  path: Path,
  slice_size: SliceSize,
  runs: [Run],
) -> Map<Run, List<u8>> {
  claim every held: List<u8> {
    if succeeds and held.size == @edition.size and io.holds(path.display(), held) {
      has_runs_of(held, slice_size, runs, result)
    }
  }

  // After each read, the file is seen to be still as it was offered.
  claim if succeeds {
    after io.File.read_exact returned _ {
      any file_details.metadata_of returned found { edition_of(found) == @edition }
    }
  }

  file = io.open(path)
  var contents = Map<Run, List<u8>>()
  for run in runs {
    bytes =
      file.read_exact(run.first * slice_size, link.size_of_run(@edition.size, slice_size, run))
    contents[run] = bytes else fail file.error(:changed)
  }

  // This comes last, so that it also catches a change between two of the reads.
  @check_edition(file)
  contents
}

// A write through a memory mapping may move none of a file's times. Reading it again shows that.
// Returns none if it's canceled.
pub fn Source.hash_piece(self, root: Path, piece: Size) -> Hash? fails Refusal {
  require piece < pieces.count(@edition.size)
  claim never uses files except [io.open, io.File.read_exact, file_details.metadata_of, find]
  claim before io.open(path) { identical(root.inside(@name), some(path)) }

  // The hash comes from a reading in this call, after which the file is still as it was offered.
  claim if succeeds {
    io.File.read_exact returned _ and after io.File.read_exact returned _ {
      any file_details.metadata_of returned found { edition_of(found) == @edition }
    }
  }

  claim every file: List<u8> {
    if succeeds and @holds(root, file) and result is some(hash) {
      pieces.is_hash_of(file, piece, hash)
    }
  }

  path = root.inside(@name) else panic("the name was checked when the file was offered")
  bytes = @read_piece(path, piece) catch e {
    // By now, a file that's gone or that something else has replaced counts as changed.
    found = find(root, @name) catch _ { fail Refusal.changed }
    fail if found == self { refusal_for(e) } else { Refusal.changed }
  }

  // This core goes on answering datagrams meanwhile.
  cores.compute(() => sha256.sha256(bytes))
}

fn Source.read_piece(self, path: Path, piece: Size) -> List<u8> {
  file = io.open(path)
  from = piece * piece_size
  bytes =
    file.read_exact(from, min(piece_size, @edition.size - from)) else fail file.error(:changed)
  @check_edition(file)
  bytes
}

fn Source.check_edition(self, file: io.File) {
  if edition_of(file_details.metadata_of(file)) != @edition { fail file.error(:changed) }
}

fn refusal_for(error: io.Error) -> Refusal {
  match error.reason {
    :missing | :not_folder => :not_found
    :invalid => :bad_name
    :changed => :changed
    else => {
      Log.line("{error}")
      :read_failed
    }
  }
}
