// Runs the built relay on real sockets.
import exec
import io
import net
import settings

const reference: [u8] = embed "../reference.json"

fn main() {
  io.save("reference.json", reference)
  program = Env.get("PROGRAM") else panic("PROGRAM isn't set")
  port = settings.port("PORT") else panic("PORT isn't set")
  command =
    exec.any_program(program, ["--listen", "127.0.0.1:{port}", "--reference", "reference.json"])
  tokens = exec.EnvVar { name: "ANALYZER_TOKENS", value: "xrf-1:secret-token-of-xrf-1" }
  start = exec.Start { output: :pipe, error: :inherit, settings: [tokens] }
  :started(server) = exec.start(command, start) else panic("the relay didn't start")
  if Exec.stream(server, :output)?.next() is none { panic("the relay didn't start") }

  operator = net.connect("127.0.0.1", port)
  operator.add("measure meal\n".bytes)
  if (operator.next() else []) != "queued 1 meal\n" { panic("the sample wasn't queued") }
  if exec.stop(server, :term, 10s) is not :exited(0) { panic("the relay didn't stop cleanly") }
}
