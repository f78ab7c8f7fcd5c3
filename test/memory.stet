// Runs the built server short of memory, which a simulation can't do. Each client has to get all
// that it asked for, or be told that the server is full.
import exec
import net
import settings
import tasks

const full = "error full the server has no room for this connection\n"

fn schema_of(columns: [Text]) -> Text {
  "\{\"seed\":1,\"tables\":[\{\"name\":\"t\",\"rows\":1000000,\"columns\":[{columns.join(",")}]}]}\n"
}

// Once it's checked, this takes about 11 MB, which is the most for a schema's size.
fn heavy_schema() -> Text {
  schema_of(List.filled_by(244, i => {
    "\{\"name\":\"c{i}\",\"type\":\"pattern\",\"pattern\":\"{"x".repeat(1024)}\"}"
  }))
}

type Outcome = served | refused

// Sends text, and reads until the reply ends in `wanted`, or in a line that says the server is
// full.
fn ask(client: net.Conn, text: Str, wanted: Str) -> Outcome {
  tasks.limit_waits(120s, () => {
    client.add(text.bytes)
    var recent = copy "\n".bytes
    while not recent.ends_with(wanted) {
      if recent.ends_with("\n{full}") { return Outcome.refused }
      chunk = (client.next() catch _ { none })
        else panic("a client was cut off with no reason, as it waited for {wanted.trim()}")
      recent = concat([recent.last_items(100), chunk])
    }

    Outcome.served
  })
}

// These want far more memory than there is. Those that get it keep it until the rest are refused,
// which takes half a minute.
fn use_up_memory(port: net.Port) {
  clients = List.filled_by(20, _ => net.connect("127.0.0.1", port))
  outcomes = tasks.map(clients, client => ask(client, heavy_schema(), "ready\n"))
  if not outcomes.has(:served) { panic("no large schema was accepted") }
  if not outcomes.has(:refused) { panic("memory didn't run out") }
}

fn main() {
  program = Env.get("PROGRAM") else panic("PROGRAM isn't set")
  port = settings.port("PORT") else panic("PORT isn't set")
  command = exec.any_program(program, ["--listen", "127.0.0.1:{port}"])
  limit = exec.EnvVar { name: "STET_MEMORY", value: "128M" }
  :started(server) = exec.start(command, exec.Start {
    output: :pipe,
    error: :inherit,
    settings: [limit],
  }) else panic("the server didn't start")

  if Exec.stream(server, :output)?.next() is none { panic("the server didn't start") }

  use_up_memory(port)

  if exec.stop(server, :term, 10s) is not :exited(0) { panic("the server didn't stop cleanly") }
}
