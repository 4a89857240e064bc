// Finds which file a log's name leads to, so that one which is named twice can be read once.
import cli
import io

// This is the same for every path and link that leads to one file.
pub data FileId { device: Int, inode: Int }

// `file` is none unless the name leads to an ordinary file. A pipe gives new rows at each read.
pub data LogFile { name: cli.FileOrDash, file: FileId? }

pub spec fn LogFile.is_same_file(self, other: LogFile) -> Bool {
  @file is not none and @file == other.file
}

// Call this before reading any log, since one that's replaced during a long run can hand its id on
// to another.
pub fn look_up(names: [cli.FileOrDash]) -> List<LogFile> {
  claim if succeeds {
    result.size == names.size and every at, log in result { identical(log.name, names[at]) }
  }

  names.map(name => LogFile { name, file: file_at(name.path()) })
}

fn file_at(path: Path?) -> FileId? {
  // A path that can't be followed can't be opened either, and is reported when its turn comes.
  found = io.stat(try path) catch io.Error { reason: :denied | :invalid, .. } { none }
  stat = try found
  if stat.kind is :file { FileId { device: stat.device, inode: stat.inode } } else { none }
}
