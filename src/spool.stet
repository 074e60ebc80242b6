// A session's copy on disk of what it has caught and not yet filed, so that a kill or a power cut
// doesn't lose it. Each is a folder in the archive's .spool, which its session keeps locked.
import io
import ./archive { lock_wait }

const spools = ".spool"
const file_name = "unfiled.prn"

pub type Spool {
  name: Text,
  folder: io.Folder,
  _lock: io.Lock,
  // What the reads and writes so far show its file to hold. A write that fails leaves that unknown.
  pub readonly contents: ProofOnly<List<u8>?>,
}

// Spools are made, adopted and removed under the archive's lock, so none is seen before it's
// locked.
pub fn Spool.create(root: io.Folder) -> Spool {
  claim if succeeds { result.contents is some(bytes) and bytes.is_empty() }

  _lock = root.lock(lock_wait)
  root.make_folders(spools)
  name = "{archive.next_number(root.list_names(spools))}"
  root.make_folders("{spools}/{name}")
  var spool = Spool.open(root, name)
  spool.contents = proof_only(some([]))
  spool
}

fn Spool.open(root: io.Folder, name: Str) -> Spool {
  folder = root.subfolder("{spools}/{name}")
  lock = folder.lock(0s)
  Spool { name, folder, _lock: lock, contents: proof_only(none) }
}

pub fn names(root: io.Folder) -> List<Text> { root.list_names(spools) }

// Takes over a spool whose session has died. Returns none if it's in use, or has just been removed.
pub fn Spool.adopt(root: io.Folder, name: Str) -> Spool? {
  _lock = root.lock(lock_wait)
  Spool.open(root, name) catch io.Error { reason: :busy | :missing, .. } { return none }
}

pub fn Spool.read(edit self) -> List<u8> {
  claim if succeeds { @contents == result }
  claim if succeeds {
    io.Folder.read(path: file_name) returned result
      or (result.is_empty() and io.Folder.read failed io.Error { reason: :missing, .. })
  }

  bytes = @folder.read(file_name) catch io.Error { reason: :missing, .. } { [] }
  @contents = proof_only(bytes)
  bytes
}

pub fn Spool.add(edit self, bytes: [u8]) {
  claim if succeeds and old @contents is some(earlier) { @contents == earlier + bytes }
  claim if succeeds {
    io.File.add(data: bytes) returned _ and io.File.add.calls.size == 1
  }

  claim if succeeds {
    after io.File.add(_, _) returned _ { io.File.sync returned _ }
  }

  claim before io.Folder.open_to_write(_, path, _, _, _) { path == file_name }

  spec known = @contents
  @contents = proof_only(none)
  file = @folder.open_to_write(file_name)
  file.add(bytes)
  file.sync()
  @contents = proof_only(if known is some(start) { some(start + bytes) } else { none })
}

pub fn Spool.replace(edit self, bytes: [u8]) {
  claim if succeeds {
    @contents == bytes and io.Folder.save(path: file_name, data: bytes) returned _
  }

  @contents = proof_only(none)
  @folder.save(file_name, bytes)
  @contents = proof_only(bytes)
}

pub fn Spool.remove(self, root: io.Folder) {
  claim before io.Folder.remove_tree(_, path, _) { path.starts_with(".spool/") }

  _lock = root.lock(lock_wait)
  root.remove_tree("{spools}/{@name}")
}
