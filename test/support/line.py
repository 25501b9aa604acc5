"""Starts the built server and calls it. The test runner sets PROGRAM and PORT."""
import contextlib
import os
import pathlib
import socket
import subprocess

PORT = int(os.environ["PORT"])
TOKEN = "a-token-of-sixteen-bytes"
SPELLINGS = pathlib.Path(__file__).resolve().parents[2] / "spellings.txt"
DETAILS = ["name", "family", "mother", "father", "home"]

# Two words that end in "eh", among listed names and an ignored word, make the most keys.
LARGEST_WORDING = f"Cali al {'mana' * 21}feh {'mana' * 21}leh Cali Cali"


def hoax(first, second):
    """Like the largest wording, but two hoaxes with other letters agree only in part."""
    wording = f"Cali al {'mana' * 21}{first}eh {'mana' * 21}{second}eh Cali Cali"
    return "; ".join([*(f"{detail}={wording}" for detail in DETAILS), "born=1990"])


def with_note(details):
    """Adds a year of birth, and fills the rest of a line with the note."""
    fields = f"{details}; born=1990; note="
    return fields + "x" * (4_096 - len(f"SEEK {fields}".encode()))


def description(wording):
    """Gives every detail the same wording."""
    return with_note("; ".join(f"{detail}={wording}" for detail in DETAILS))


LARGEST = description(LARGEST_WORDING)


@contextlib.contextmanager
def server(*flags, spellings=SPELLINGS, **environment):
    """Runs the server on the folder ./data, and kills it at the end."""
    process = subprocess.Popen(
        [os.environ["PROGRAM"], "--listen", f"127.0.0.1:{PORT}", "--spellings", spellings, *flags],
        env={**os.environ, "CASEWORKERS": f"maya:{TOKEN}", **environment},
        stdout=subprocess.PIPE,
    )
    try:
        assert process.stdout.readline().startswith(b"listening"), "the server didn't start"
        yield process
    finally:
        process.kill()
        process.wait()


class Call:
    def __init__(self, tls=None):
        self.socket = socket.create_connection(("127.0.0.1", PORT), timeout=120)
        if tls:
            self.socket = tls.wrap_socket(self.socket, server_hostname="line.test")
        self.lines = self.socket.makefile("rb")

    def close(self):
        self.lines.close()
        self.socket.close()

    def hear(self):
        line = self.lines.readline().decode()
        assert line.endswith("\n"), "the server hung up"
        return line[:-1]

    def ask(self, request):
        """Returns the lines that arrive, up to the OK or ERR that ends the reply."""
        self.socket.sendall(f"{request}\n".encode())
        heard = [self.hear()]
        while not heard[-1].startswith(("OK", "ERR")):
            heard.append(self.hear())
        return heard

    def do(self, request):
        heard = self.ask(request)
        assert heard[-1].startswith("OK"), (request[:80], heard)
        return heard

    def file(self, me, sought):
        """Returns the ticket."""
        self.do(f"ME {me}")
        ticket = self.do(f"SEEK {sought}")[-1].removeprefix("OK ")
        assert self.hear() == "STATUS searching"
        return ticket


def caseworker():
    call = Call()
    call.do(f"CASEWORKER {TOKEN}")
    return call


def introduce(one, other, ids="1 2"):
    """Approves two callers' searches, and has the first say yes."""
    caseworker().do(f"APPROVE {ids}")
    for call in one, other:
        assert call.hear() == "STATUS offered 1"
    one.do("YES 1")
    assert one.hear() == "STATUS agreed 1"


def connect(one, other, ids="1 2"):
    """The same, and then the other says yes too."""
    introduce(one, other, ids)
    other.do("YES 1")
    for call in one, other:
        assert call.hear() == "STATUS connected 1"
