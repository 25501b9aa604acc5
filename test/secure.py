#!/usr/bin/env python3
"""With a certificate, the built server speaks TLS and nothing else."""
import ssl
import subprocess

from support.line import Call, server

subprocess.run(
    "openssl req -x509 -newkey ec -pkeyopt ec_paramgen_curve:P-256 -nodes -days 1"
    " -subj /CN=line.test -addext subjectAltName=DNS:line.test -keyout key.pem -out line.pem".split(),
    check=True,
    capture_output=True,
)

with server("--certificate", "line.pem", "--key", "key.pem"):
    tls = ssl.create_default_context(cafile="line.pem")
    waiting = Call(tls)
    ticket = waiting.file("name=Amina", "name=Hassan")

    plain = Call()
    plain.send(f"RESUME {ticket}")
    try:
        assert b"OK" not in plain.lines.read()
    except ConnectionResetError:
        pass

    back = Call(tls)
    back.do(f"RESUME {ticket}")
    back.do("WITHDRAW")
    assert waiting.hear() == "STATUS closed"
