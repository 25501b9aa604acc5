"""Starts the built server and calls it. The test runner sets PROGRAM and PORT."""
import concurrent.futures
import contextlib
import os
import pathlib
import socket
import subprocess

PORT = int(os.environ["PORT"])
TOKEN = "a-token-of-sixteen-bytes"
TOP = pathlib.Path(__file__).resolve().parents[2]
SPELLINGS = TOP / "spellings.txt"
DETAILS = ["name", "family", "mother", "father", "home"]


def long_wording(first, second):
    """Has 150 keys, from two words that end in "eh" among listed names and an ignored word.

    Only run-together words, as in floods.draw_compounds, make many more: about 170.
    """
    return f"Cali al {'mana' * 21}{first}eh {'mana' * 21}{second}eh Cali Cali"


def in_details(wording, details=DETAILS):
    """Gives each of the details the same wording."""
    return "; ".join(f"{detail}={wording}" for detail in details)


def with_note(details):
    """Adds a year of birth, and fills the rest of a line with the note."""
    fields = f"{details}; born=1990; note="
    return fields + "x" * (4_096 - len(f"SEEK {fields}".encode()))


# This fills its line, and counts as much against the hourly limit as any description can.
LARGEST_WORDING = long_wording("f", "l")
LARGEST = with_note(in_details(LARGEST_WORDING))

# A search whose two sides are like the largest, but agree with each other only in part.
HOAX = tuple(f"{in_details(long_wording(*letters))}; born=1990" for letters in ("jr", "fl"))


@contextlib.contextmanager
def server(*flags, spellings=SPELLINGS, **environment):
    """Runs the server on the folder ./data, and kills it at the end."""
    process = subprocess.Popen(
        [os.environ["PROGRAM"], "--listen", f"127.0.0.1:{PORT}", "--spellings", spellings, *flags],
        env={**os.environ, "CASEWORKERS": f"maya:{TOKEN}", **environment},
        stdout=subprocess.PIPE,
    )
    try:
        assert process.stdout.readline().startswith(b"listening"), "the server didn't start"
        yield process
    finally:
        process.kill()
        process.wait()


class Call:
    def __init__(self, tls=None):
        self.socket = socket.create_connection(("127.0.0.1", PORT), timeout=120)
        if tls:
            self.socket = tls.wrap_socket(self.socket, server_hostname="line.test")
        self.lines = self.socket.makefile("rb")

    def close(self):
        self.lines.close()
        self.socket.close()

    def send(self, request):
        self.socket.sendall(f"{request}\n".encode())

    def hear(self):
        line = self.lines.readline().decode()
        assert line.endswith("\n"), "the server hung up"
        return line[:-1]

    def ask(self, request):
        """Returns the lines that arrive, up to the OK or ERR that ends the reply."""
        self.send(request)
        heard = [self.hear()]
        while not heard[-1].startswith(("OK", "ERR")):
            heard.append(self.hear())
        return heard

    def do(self, request):
        heard = self.ask(request)
        assert heard[-1].startswith("OK"), (request[:80], heard)
        return heard

    def file(self, me, sought):
        """Returns the ticket."""
        self.do(f"ME {me}")
        ticket = self.do(f"SEEK {sought}")[-1].removeprefix("OK ")
        assert self.hear() == "STATUS searching"
        return ticket


def file(search):
    """Files a search, which is who calls and whom they seek, and hangs up. Returns the ticket."""
    with contextlib.closing(Call()) as call:
        return call.file(*search)


def file_at_once(searches, callers=16):
    """The same for many, in no fixed order. Returns the tickets."""
    with concurrent.futures.ThreadPoolExecutor(callers) as pool:
        return list(pool.map(file, searches))


def first_refusal(searches):
    """Files searches in turn until one is refused, and returns that reply, or "" if none is."""
    for me, sought in searches:
        with contextlib.closing(Call()) as call:
            call.do(f"ME {me}")
            [reply] = call.ask(f"SEEK {sought}")
        if not reply.startswith("OK"):
            return reply
    return ""


def caseworker():
    call = Call()
    call.do(f"CASEWORKER {TOKEN}")
    return call


def introduce(one, other, ids="1 2"):
    """Approves two callers' searches, and has the first say yes."""
    caseworker().do(f"APPROVE {ids}")
    for call in one, other:
        assert call.hear() == "STATUS offered 1"
    one.do("YES 1")
    assert one.hear() == "STATUS agreed 1"


def connect(one, other, ids="1 2"):
    """The same, and then the other says yes too."""
    introduce(one, other, ids)
    other.do("YES 1")
    for call in one, other:
        assert call.hear() == "STATUS connected 1"
