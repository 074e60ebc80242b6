// A session's copy on disk of what it has caught and not yet filed, so that a kill or a power cut
// doesn't lose it. Each is a folder in the archive's .spool, which its session keeps locked.
import io
import ./archive { lock_wait }

const spools = ".spool"
const file_name = "unfiled.prn"

pub type Spool { name: Text, folder: io.Folder, _lock: io.Lock }

// Spools are made, adopted and removed under the archive's lock, so none is seen before it's
// locked.
pub fn Spool.create(root: io.Folder) -> Spool {
  _lock = root.lock(lock_wait)
  root.make_folders(spools)
  name = "{archive.next_number(root.list_names(spools))}"
  root.make_folders("{spools}/{name}")
  Spool.open(root, name)
}

fn Spool.open(root: io.Folder, name: Str) -> Spool {
  folder = root.subfolder("{spools}/{name}")
  lock = folder.lock(0s)
  Spool { name, folder, _lock: lock }
}

pub fn names(root: io.Folder) -> List<Text> { root.list_names(spools) }

// Takes over a spool whose session has died. Returns none if it's in use, or has just been removed.
pub fn Spool.adopt(root: io.Folder, name: Str) -> Spool? {
  _lock = root.lock(lock_wait)
  Spool.open(root, name) catch io.Error { reason: :busy | :missing, .. } { return none }
}

pub fn Spool.read(self) -> List<u8> {
  @folder.read(file_name) catch io.Error { reason: :missing, .. } { [] }
}

pub fn Spool.add(self, bytes: [u8]) {
  file = @folder.open_to_write(file_name)
  file.add(bytes)
  file.sync()
}

pub fn Spool.replace(self, bytes: [u8]) { @folder.save(file_name, bytes) }

pub fn Spool.remove(self, root: io.Folder) {
  _lock = root.lock(lock_wait)
  root.remove_tree("{spools}/{@name}")
}
