import fake_net

const host: Host = "127.0.0.1"

with fake_net, Forgets = forgets.new()

test "a `forget` waits for the socket to be empty, but for no more than 100 ms" {
  socket = net.listen_udp(host, 8090)
  :ok(mesh) = Udp.connect(host, 8090) else panic("the mesh is up")
  for _ in 0..2 { expect Udp.write(mesh, "fern 0 x") is :sent }
  _ = Forgets.push("fern")
  var datagram = List<u8>()
  _ = tasks.sleep(90ms)
  expect receive(socket, edit datagram, forever) is :datagram(_)
  if each(true, false) {
    expect receive(socket, edit datagram, forever) is :datagram(_)
  } else {
    _ = tasks.sleep(10ms)
  }

  expect receive(socket, edit datagram, forever) is :caught_up
}
