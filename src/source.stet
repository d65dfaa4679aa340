// The files that the server offers.
import io
import ./wire { Refusal }

// A file in the served folder, as it was when it was offered.
pub data Source { name: Text, stat: io.Stat }

pub fn find(root: Path, name: Str) -> Source fails Refusal {
  path = root.inside(name) else fail :bad_name
  found = io.stat(path) catch e { fail refusal_for(e) }
  stat = found else fail :not_found
  if stat.kind is not :file { fail :not_found }
  Source { name, stat }
}

fn refusal_for(error: io.Error) -> Refusal {
  match error.reason {
    :missing | :not_folder => :not_found
    :invalid => :bad_name
    else => {
      Log.line("{error}")
      :read_failed
    }
  }
}
