// Checks the built server for what a simulation can't show: real sockets, many clients, and the
// largest inputs under its real limits on memory and time.
//
// It runs in an empty folder, with the program's path in PROGRAM and a free port in PORT.
import exec
import net
import settings
import tasks

const max_schema_size = 256 << 10
const most_rows = 999_999_999_999_999_999
const id = `{"name":"id","type":"serial"}`

fn schema_of(rows: Int, columns: Str) -> Text {
  "\{\"seed\":1,\"tables\":[\{\"name\":\"t\",\"rows\":{rows},\"columns\":[{columns}]}]}"
}

// Connects, and sends a schema that has to be accepted.
fn connect(port: net.Port, schema: Str) -> net.Conn {
  client = net.connect("127.0.0.1", port)
  _ = ask(client, "{schema}\n", "ready\n")
  client
}

// Sends text, and reads until `wanted` has arrived. Returns how many lines it read.
fn ask(client: net.Conn, text: Str, wanted: Str) -> Int {
  tasks.limit_waits(60s, () => {
    client.add(text.bytes)
    var recent = List<u8>(), line_count = 0
    while not recent.contains(wanted) {
      chunk = client.next() else panic("it closed after {recent.utf8_lossy().last_bytes(200)}")
      line_count += chunk.count(byte => byte == '\n')
      recent = concat([recent.last_items(wanted.size), chunk])
    }

    line_count
  })
}

fn many_clients(port: net.Port) {
  _ = tasks.map_index(100, i => {
    client = connect(port, schema_of(most_rows, id))
    lines = ask(client, "open s t {i * 20_000} 20000\ncredit s 20000\n", "end s\n")
    if lines != 20_002 { panic("a client got {lines} lines") }
  })
}

fn many_busy_streams(port: net.Port) {
  client = connect(port, schema_of(most_rows, id))
  var commands = ""
  for i in 1..1000 { commands.add("open s{i} t\ncredit s{i} {most_rows}\n") }
  commands.add("open last t {most_rows - 1}\ncredit last 1\n")
  _ = ask(client, commands, "\{\"id\":{most_rows}}\nend last\n")
}

// The server has to keep reading while it can't write, or each side would wait for the other.
fn commands_without_reading(port: net.Port) {
  client = connect(port, schema_of(most_rows, id))
  _ = ask(client, "open s t\n{"credit s 9\n".repeat(350_000)}close s\n", "closed s\n")
}

// Fills a schema's line with copies of `item`, in the place of the * in `columns`.
fn largest_schema(columns: Str, item: Str) -> Text {
  room = max_schema_size - schema_of(10, columns).size
  schema_of(10, columns.replace("*", item.repeat(room / item.size))).pad_end(max_schema_size)
}

fn largest_schemas(port: net.Port) {
  choices = largest_schema(`{"name":"c","type":"choice","values":[*""]}`, `"",`)

  var patterns: Text = id
  for i in 0..245 {
    patterns.add(",\{\"name\":\"c{i}\",\"type\":\"pattern\",\"pattern\":\"{"#x".repeat(512)}\"}")
  }

  // Each of 1,000 cells is the longest text there can be, with every character escaped.
  var widest = "\{\"name\":\"c\",\"type\":\"choice\",\"values\":[\"{`\u0001`.repeat(1024)}\"]},{id}"
  widest.add(`,{"name":"r","type":"reference","table":"t","column":"id"}`)
  for i in 3..1000 {
    widest.add(",\{\"name\":\"c{i}\",\"type\":\"lookup\",\"via\":\"r\",\"column\":\"c\"}")
  }

  for schema in [choices, schema_of(10, patterns), schema_of(10, widest)] {
    lines = ask(connect(port, schema), "open s t\ncredit s 10\n", "end s\n")
    if lines != 12 { panic("a large schema gave {lines} lines") }
  }
}

fn most_tables(port: net.Port) {
  to_last = `{"name":"r","type":"reference","table":"t999","column":"id","unique":true}`
  tables = List.filled_by(1000, i => {
    "\{\"name\":\"t{i}\",\"rows\":{most_rows},\"columns\":[{id},{to_last}]}"
  })

  client = connect(port, "\{\"seed\":1,\"tables\":[{tables.join(",")}]}")
  _ = ask(client, "open s t500 {most_rows - 1}\ncredit s 1\n", "end s\n")
}

// One table draws 999 columns together, and another has 999 references to one of them. Lists that
// hold already, short or long, fill the rest of the schema's line.
fn largest_lists(port: net.Port) {
  names = List.filled_by(999, i => "\"c{i}\"")
  booleans = names.map(name => "\{\"name\":{name},\"type\":\"boolean\"}").join(",")
  references = names
    .map(name => "\{\"name\":{name},\"type\":\"reference\",\"table\":\"t\",\"column\":\"c998\"}")
    .join(",")
  start = schema_of(most_rows, "{booleans},{id}").trim_suffix("}]}")
    + ",\"unique_together\":[[{names.join(",")}]"
  end = "]},\{\"name\":\"u\",\"rows\":{most_rows},\"columns\":[{references}]}]}"
  for list in [`,["c998","id"]`, ",[{names.join(",")},\"id\"]"] {
    schema = start + list.repeat((max_schema_size - start.size - end.size) / list.size) + end
    for table in ["t", "u"] {
      lines =
        ask(connect(port, schema), "open s {table} {most_rows - 10}\ncredit s 10\n", "end s\n")
      if lines != 12 { panic("a schema of many lists gave {lines} lines") }
    }
  }
}

// Each column has its own max_length, and nearly all of 4,096 names to choose from.
fn most_limits(port: net.Port) {
  columns = List.filled_by(1000, i => {
    "\{\"name\":\"{i}\",\"type\":\"email\",\"max_length\":{30 + i % 4}}"
  })

  tables = List.filled_by(5, i => {
    "\{\"name\":\"t{i}\",\"rows\":{most_rows},\"columns\":[{columns.join(",")}]}"
  })

  client = connect(port, "\{\"seed\":1,\"tables\":[{tables.join(",")}]}")
  lines = ask(client, "open s t4 {most_rows - 10}\ncredit s 10\n", "end s\n")
  if lines != 12 { panic("a schema of many limits gave {lines} lines") }
}

fn main() {
  program = Env.get("PROGRAM") else panic("PROGRAM isn't set")
  port = settings.port("PORT") else panic("PORT isn't set")
  command = exec.any_program(program, ["--listen", "127.0.0.1:{port}"])
  :started(server) = exec.start(command, exec.Start { output: :pipe, error: :inherit })
    else panic("the server didn't start")
  if Exec.stream(server, :output)?.next() is none { panic("the server didn't start") }

  // This client never reads its rows, which mustn't hold up the others or the shutdown.
  stuck = connect(port, schema_of(most_rows, id))
  stuck.add("open s t\ncredit s {most_rows}\n".bytes)

  many_clients(port)
  many_busy_streams(port)
  commands_without_reading(port)
  largest_schemas(port)
  most_tables(port)
  largest_lists(port)
  most_limits(port)

  if exec.stop(server, :term, 10s) is not :exited(0) { panic("the server didn't stop cleanly") }
}
