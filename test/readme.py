#!/usr/bin/env python3
"""Runs the example in README.md as it's shown, but for its port."""
import contextlib
import pathlib
import re
import subprocess
import sys

from harness import PORT, run

README = pathlib.Path(__file__).resolve().parent.parent / "README.md"


def blocks(language):
    return re.findall(rf"^```{language}\n(.*?)^```$", README.read_text("utf-8"), re.M | re.S)


@contextlib.contextmanager
def running(program):
    command = [sys.executable, "-c", program.replace("7400", str(PORT))]
    pipe = subprocess.PIPE
    with subprocess.Popen(command, stdin=pipe, stdout=pipe, text=True) as process:
        try:
            yield process
        finally:
            process.kill()


def the_client_prints_what_the_readme_shows():
    [client_program, service_program], [shown] = blocks("python"), blocks("text")
    with running(client_program) as client:
        printed = client.stdout.readline() + client.stdout.readline()
        with running(service_program) as service:
            printed += client.stdout.readline()
            assert service.communicate("\n", 60)[0] == "registered 1\nPress Enter to stop. "
            assert service.returncode == 0
        printed += client.stdout.readline()
    assert printed == shown, printed


run(the_client_prints_what_the_readme_shows)
