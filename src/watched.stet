// Opens the files to watch, and keeps other convoys off them.
//
// A file's lock is an abstract socket that's named for it. Any user can take one, it doesn't touch
// the file or its folder, and Linux frees it however this process ends.
import backoff
import file_details
import io
import net
import sockets { SocketError, Sockets }
import ./report { FileNames }
import ./scans { FileId }

// `name` is as the operator gave it.
pub data Given { name: Text, path: Path }

pub type Refusal = taken(name: Text) | cannot_lock(name: Text, SocketError)

// The files stay open, so that no other file can take over one's inode number if it's deleted.
// They close before the locks are freed, or the next convoy could take this one for a reader.
pub type Watched { pub readonly names: FileNames, handles: List<io.File>, locks: List<net.Conn> }

// Nothing listens on the socket, so nobody can connect to it.
fn lock(file: FileId, name: Str) -> net.Conn {
  claim if succeeds { Sockets.bind returned :done }
  claim never uses network except [Sockets.open, Sockets.bind, network.io]

  socket = match Sockets.open(:local) {
    :ok(opened) => opened
    :failed(cause) => fail Refusal.cannot_lock(name, cause)
  }

  match Sockets.bind(socket, net.any_named_socket("@convoy-{file.device}-{file.inode}"), 0) {
    :done => socket
    :failed(:in_use) => fail Refusal.taken(name)
    :failed(cause) => fail Refusal.cannot_lock(name, cause)
  }
}

// Every convoy locks in the same order, so two that start together can't refuse each other.
fn lock_all(names: FileNames) -> List<net.Conn> {
  claim if succeeds {
    every file, _ in names { lock(file) returned _ }
  }

  var locks = List<net.Conn>()
  for file in names.keys().sorted_by(id => (id.device, id.inode)) {
    locks.push(lock(file, names.get(file) else panic("it's one of the keys")))
  }

  locks
}

fn id_at(path: Path) -> FileId {
  // If there's no such file, trying to open it says why not.
  details = file_details.metadata(path, follow: true)
    else file_details.metadata_of(file_details.open_regular_file(path))
  FileId { device: details.device, inode: details.inode }
}

// Fails if the name has passed to another file, which isn't locked.
fn open(path: Path, locked: FileId) -> io.File {
  handle = file_details.open_regular_file(path)
  details = file_details.metadata_of(handle)
  if details.device != locked.device or details.inode != locked.inode {
    fail io.error(path, :changed)
  }

  handle
}

// No file is opened until all are locked, or its convoy could take this one for a reader.
pub fn open_all(files: [Given]) -> Watched {
  claim if succeeds {
    every file, _ in result.names { lock(file) returned _ }
  }

  claim before open(_, _) { lock_all returned _ }

  ids = files.map(file => id_at(file.path))
  var names: FileNames = Map()
  for at, file in files { names[ids[at]] = file.name }

  // A convoy that's about to be refused one file can have another locked for a moment.
  locks = backoff.retry_any_failure(() => lock_all(names), first_delay: 10ms)
  var handles = List<io.File>()
  for at, file in files { handles.push(open(file.path, ids[at])) }
  Watched { names, handles, locks }
}
