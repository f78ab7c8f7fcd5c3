// Runs the built server short of memory, which a simulation can't do. Each client has to get all
// that it asked for, or be told that the server is full.
import exec
import net
import settings
import tasks

const full = "error full the server has no room for this connection\n"
const id = `{"name":"id","type":"serial"}`

fn schema_of(columns: [Text]) -> Text {
  "\{\"seed\":1,\"tables\":[\{\"name\":\"t\",\"rows\":1000000,\"columns\":[{columns.join(",")}]}]}\n"
}

// Once it's checked, this takes about 11 MB, which is the most for a schema's size.
fn heavy_schema() -> Text {
  schema_of(List.filled_by(244, i => {
    "\{\"name\":\"c{i}\",\"type\":\"pattern\",\"pattern\":\"{"x".repeat(1024)}\"}"
  }))
}

// Each of its rows is 6 MB.
fn wide_schema() -> Text {
  choice = "\{\"name\":\"c\",\"type\":\"choice\",\"values\":[\"{`\u0001`.repeat(1024)}\"]}"
  first: List<Text> = [id, choice, `{"name":"r","type":"reference","table":"t","column":"id"}`]
  schema_of(
    first + List.filled_by(997, i => {
      "\{\"name\":\"c{i}\",\"type\":\"lookup\",\"via\":\"r\",\"column\":\"c\"}"
    })
  )
}

type Outcome = served | refused

// Sends text, and reads until the reply ends in `wanted`, or in a line that says the server is
// full.
fn ask(client: net.Conn, text: Str, wanted: Str) -> Outcome {
  tasks.limit_waits(120s, () => {
    client.add(text.bytes)
    var recent = copy "\n".bytes
    while not recent.ends_with(wanted) {
      if recent.ends_with("\n{full}") { return Outcome.refused }
      chunk = (client.next() catch _ { none })
        else panic("a client was cut off with no reason, as it waited for {wanted.trim()}")
      recent = concat([recent.last_items(100), chunk])
    }

    Outcome.served
  })
}

// These want far more memory than there is. Those that get it keep it until the rest are refused,
// which takes half a minute.
fn use_up_memory(port: net.Port) {
  clients = List.filled_by(20, _ => net.connect("127.0.0.1", port))
  outcomes = tasks.map(clients, client => ask(client, heavy_schema(), "ready\n"))
  if not outcomes.has(:served) { panic("no large schema was accepted") }
  if not outcomes.has(:refused) { panic("memory didn't run out") }
}

fn with_open_stream(port: net.Port, schema: Str) -> net.Conn {
  client = net.connect("127.0.0.1", port)
  if ask(client, "{schema}open s t\n", "opened s 1000000\n") is :refused {
    panic("it's full too soon")
  }

  client
}

fn expect_whole_table(client: net.Conn) {
  if ask(client, "credit s 1000000\n", "end s\n") is :refused {
    panic("a modest client was refused")
  }
}

// Tries each way for a connection to need more memory, while others have used it up.
fn needs_in_a_shortage(port: net.Port) {
  wide = with_open_stream(port, wide_schema())
  chatty = with_open_stream(port, schema_of([id]))
  modest = with_open_stream(port, schema_of([id]))

  // While its rows are unread, the server takes in commands whose replies come to 7 MB.
  chatty.add("credit s 1000000\n".bytes)
  _ = tasks.sleep(1s)
  chatty.add("close a\n".repeat(375_000).bytes)

  _ = tasks.all(
    () => use_up_memory(port),
    () => {
      _ = tasks.sleep(5s)

      // Those that need little are still served, whether or not they were there first.
      expect_whole_table(modest)
      expect_whole_table(with_open_stream(port, schema_of([id])))

      _ = tasks.all(
        () => ask(chatty, "close s\n", "closed s\n"),
        () => ask(wide, "open w t 0 3\ncredit w 3\n", "end w\n"),
      )
    },
  )
}

// Half of the memory makes room for 64 connections.
fn too_many_connections(port: net.Port) {
  var clients = List<net.Conn>()
  while clients.size < 100 {
    client = net.connect("127.0.0.1", port)
    if ask(client, schema_of([id]), "ready\n") is :refused { break }
    clients.push(client)
  }

  if clients.size != 64 { panic("{clients.size} clients were let in") }

  // Each is seen out, so that its place is free again.
  for client in clients {
    Net.shutdown(client)
    if client.next() is not none { panic("a client was sent too much") }
  }
}

fn main() {
  program = Env.get("PROGRAM") else panic("PROGRAM isn't set")
  port = settings.port("PORT") else panic("PORT isn't set")
  command = exec.any_program(program, ["--listen", "127.0.0.1:{port}"])

  // With several cores, a few more connections may be let in.
  limits: List<exec.EnvVar> = [
    exec.EnvVar { name: "STET_MEMORY", value: "128M" },
    exec.EnvVar { name: "STET_CORES", value: "1" },
  ]
  :started(server) = exec.start(command, exec.Start {
    output: :pipe,
    error: :inherit,
    settings: limits,
  }) else panic("the server didn't start")

  if Exec.stream(server, :output)?.next() is none { panic("the server didn't start") }

  too_many_connections(port)
  needs_in_a_shortage(port)

  if exec.stop(server, :term, 10s) is not :exited(0) { panic("the server didn't stop cleanly") }
}
