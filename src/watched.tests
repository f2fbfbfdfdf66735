// The fake network says what each bind finds. test/rivals.py has real convoys contend.
import fake_net { FakeNet, FakeSockets, Network }
import system { FakeDisk }
import unix { FileControl, FileInfo }
import ./machine

with Fs, Disk, FileInfo, FileControl = FakeDisk.new(),
  Network = fake_net.new_fake_network(fake_net.no_faults),
  Sockets = FakeSockets {},
  Net = FakeNet {}

fn given(names: [Str]) -> List<Given> {
  for name in ["strip", "other"] { machine.put("/{name}", "pixels") }
  file_details.make_hard_link("/strip", at: "/alias")
  names.map(name => Given { name, path: "/{name}" })
}

test "each file is locked once, and in the same order however they're given" {
  files = given(each(["strip", "other", "alias"], ["other", "alias", "strip"]))
  expect open_all(files).names.size == 2
  ids = [machine.id_of("/strip"), machine.id_of("/other")].sorted_by(id => id.inode)
  expect Sockets.bind.calls.map(call => "{call.args.host}")
    == ids.map(id => "@convoy-{id.device}-{id.inode}")
}

test "a file that's only taken for a moment is waited for" {
  Sockets.bind.answer_next(:failed(:in_use))
  expect open_all(given(["strip"])).names.values() == ["strip"]
}

test "a file that can't be locked isn't watched" {
  (cause, expected) = each(
    (SocketError.in_use, Refusal.taken("alias")),
    (SocketError.denied, Refusal.cannot_lock("alias", :denied)),
  )
  for _ in 0..4 { Sockets.bind.answer_next(:failed(cause)) }
  _ = open_all(given(["alias"])) catch Refusal(refusal) {
    expect refusal == expected
    return
  }

  panic("it wasn't refused")
}

test "nor is one that has taken over the name of the one that was locked" {
  [strip, other] = given(["strip", "other"]) else panic("there are two")
  locked = id_at(strip.path)
  io.rename(other.path, strip.path)
  expect open(strip.path, locked) fails io.Error { reason: :changed, .. }
}
