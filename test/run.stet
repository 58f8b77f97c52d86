// Tries the built server on real sockets. PROGRAM has its path, and PORT a free port.
import exec
import net
import settings

// Reads until `text` has arrived.
fn wait_for(client: net.Conn, text: Str) {
  var heard = List<u8>()
  while not heard.contains(text) { heard.extend(client.next() else panic("never heard {text}")) }
}

fn main() {
  program = Env.get("PROGRAM") else panic("PROGRAM isn't set")
  port = settings.port("PORT") else panic("PORT isn't set")
  command = exec.any_program(program, ["--listen", "127.0.0.1:{port}"])
  :started(server) = exec.start(command, exec.Start { output: :pipe, error: :inherit })
    else panic("the server didn't start")
  if Exec.stream(server, :output)?.next() is none { panic("the server didn't start") }

  var clients = List<net.Conn>()
  for _ in 0..100 { clients.push(net.connect("127.0.0.1", port)) }
  for i, client in clients { client.add("join room{i / 4} p{i}\n".bytes) }
  for i, client in clients { wait_for(client, "p{i} joins room{i / 4}.") }

  if exec.stop(server, :term, 10s) is not :exited(0) { panic("the server didn't stop cleanly") }
}
