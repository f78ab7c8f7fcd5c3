"""Starts the built server, connects to it and writes schemas, for all of the scripts."""
import contextlib
import json
import os
import pathlib
import socket
import subprocess
import time
from concurrent.futures import ThreadPoolExecutor

PORT = int(os.environ["PORT"])

# A small server has this many MiB, and takes one connection for each two of them. With several
# cores, it may let in a few more.
SMALL_MEMORY = 128
MAX_CONNECTIONS = SMALL_MEMORY // 2

# A small server has room for this many heavy schemas, and then for nothing else that's large. A
# development build takes more memory for each, so give `stet test --scripts` the flag --thorough.
CROWD_SIZE = 7


@contextlib.contextmanager
def server(**settings):
    """Runs the server with these environment variables. It has to stop cleanly afterward."""
    command = [os.environ["PROGRAM"], "--listen", f"127.0.0.1:{PORT}"]
    with subprocess.Popen(command, stdout=subprocess.PIPE, env=os.environ | settings) as process:
        try:
            assert process.stdout.readline().startswith(b"listening")
            yield process
        finally:
            process.terminate()
            with contextlib.suppress(subprocess.TimeoutExpired):
                process.wait(10)
            process.kill()

    assert process.returncode == 0, "the server didn't stop cleanly"


def small_server(cores=1):
    return server(STET_MEMORY=f"{SMALL_MEMORY}M", STET_CORES=str(cores))


class Client:
    def __init__(self, schema, commands="", receive_buffer=None):
        """Connects, and sends the schema, which may be JSON already, along with the commands."""
        self.socket = socket.socket()
        self.socket.settimeout(45)
        if receive_buffer:
            self.socket.setsockopt(socket.SOL_SOCKET, socket.SO_RCVBUF, receive_buffer)
        self.socket.connect(("127.0.0.1", PORT))
        self.lines = self.socket.makefile("rb")
        self.send((schema if isinstance(schema, str) else compact(schema)) + "\n" + commands)

    def send(self, text):
        self.socket.sendall(text.encode())

    def stop_sending(self):
        self.socket.shutdown(socket.SHUT_WR)

    def close(self):
        self.lines.close()
        self.socket.close()

    def expect(self, *starts):
        for start in starts:
            try:
                line = self.lines.readline()
            except OSError as error:
                raise AssertionError(f"expected {start!r}, but got {error}") from None
            assert line.startswith(start.encode()), f"expected {start!r}, but got {line[:80]}"

    def expect_rows(self, count, first=0):
        """Reads all of the stream s."""
        rows = (f"row s {row} " for row in range(first, first + count))
        self.expect(f"opened s {count}\n", *rows, "end s\n")

    def skip_to(self, *wanted, seconds=60):
        """Reads until one of the wanted lines arrives, and returns it."""
        endings = {line.encode() for line in wanted}
        deadline = time.monotonic() + seconds
        self.socket.settimeout(seconds)
        for line in self.lines:
            assert time.monotonic() < deadline, f"none of {wanted} arrived in {seconds} s"
            if line in endings:
                return line.decode()
        raise AssertionError(f"the connection ended before any of {wanted} arrived")

    def expect_clean_end(self):
        assert self.lines.read() == b""


def accepted(schema):
    client = Client(schema)
    client.expect("ready\n")
    return client


def side_by_side(work, cases):
    with ThreadPoolExecutor(len(cases)) as pool:
        return list(pool.map(work, cases))


def compact(value):
    return json.dumps(value, separators=(",", ":"))


def example(name):
    return json.loads((pathlib.Path(__file__).parent / f"../examples/{name}.json").read_text())


def schema_of(*tables):
    return {"seed": 1, "tables": tables}


def table(name, rows, columns, **options):
    return {"name": name, "rows": rows, "columns": columns, **options}


def numbered(count, **options):
    return [{"name": f"c{i}", **options} for i in range(count)]


def wide_table(lookups=997, **repeated):
    """Each of its ten rows repeats one value, in all of its lookups."""
    reference = {"name": "r", "type": "reference", "table": "w", "column": "id"}
    copies = numbered(lookups, type="lookup", via="r", column="c")
    return table("w", 10, [SERIAL, {"name": "c", **repeated}, reference, *copies])


SHOP = example("shop")
SERIAL = {"name": "id", "type": "serial"}
WIDEST = wide_table(type="choice", values=["\1" * 1024])  # A row has 6 MB.


def heavy_schema():
    """Once it's checked, this takes about 11 MB, which is the most for a schema's size."""
    return schema_of(table("w", 10, numbered(244, type="pattern", pattern="x" * 1024)))


@contextlib.contextmanager
def crowd():
    """Leaves a small server short of memory."""
    others = [accepted(heavy_schema()) for _ in range(CROWD_SIZE)]
    yield
    for other in others:
        other.close()
