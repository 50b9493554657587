// The head office's copy of each list that a branch could still be given. That's the folder
// state/lists, in which each is named by its checksum.
import error
import io
import ./version { Checksum }

pub data Archive { folder: Path }

fn Archive.file(self, name: Str) -> Path { "{@folder}/{name}" }

pub fn Archive.exists(self) -> Bool { io.exists(@folder) }

pub fn Archive.has_lists(self) -> Bool { @exists() and not io.list_names(@folder).is_empty() }

pub fn Archive.store(self, checksum: Checksum, prices: [u8]) { io.save(@file(checksum), prices) }

pub fn Archive.read(self, checksum: Checksum) -> List<u8> {
  claim if succeeds { version.checksum_of(result) == checksum }

  prices = io.read(@file(checksum))
  if version.checksum_of(prices) != checksum {
    fail error.other("state/lists/{checksum} is damaged")
  }

  prices
}

pub fn Archive.has_whole_list(self, checksum: Checksum) -> Bool {
  _ = @read(checksum) catch _ { return false }
  true
}

// This also clears away what a save that was killed left there.
pub fn Archive.remove_lists_except(self, needed: Set<Text>) {
  for name in io.list_names(@folder) {
    if not needed.has(name) { io.remove(@file(name), durable: false) }
  }
}
