"""Starts the built server, and talks to it as a device would."""
import contextlib
import os
import pathlib
import socket
import subprocess
import sys
import zoneinfo

ADDRESS = ("127.0.0.1", int(os.environ["PORT"]))


@contextlib.contextmanager
def server(rules):
    command = [os.environ["PROGRAM"], "--rules", rules, "--listen", "%s:%d" % ADDRESS]
    process = subprocess.Popen(command, stdout=subprocess.PIPE)
    try:
        assert process.stdout.readline().startswith(b"listening on "), "the server didn't start"
        yield
        process.terminate()
        assert process.wait(10) == 0, "the server didn't stop cleanly"
    finally:
        process.kill()


class Client:
    def __init__(self):
        self.socket = socket.socket(type=socket.SOCK_DGRAM)
        self.socket.settimeout(10)
        self.socket.connect(ADDRESS)
        self.tag = 0

    def ask(self, request):
        """Returns the words of each line of the reply, without the tag."""
        self.tag += 1
        self.socket.send(f"{self.tag} {request}".encode().ljust(300))
        tag, reply = self.socket.recv(2000).decode().split(" ", 1)
        assert tag == str(self.tag), (request, tag, reply)
        return [line.split() for line in reply.splitlines()]

    def changes(self, zone, since, until):
        """Pages through the changes after one instant, up to another."""
        while True:
            heading, *lines, ending = self.ask(f"local {zone} {since} 20")
            assert heading[0] == "ok", (zone, since, heading)
            for at, offset, abbreviation, kind in lines:
                since = int(at)
                if since > until:
                    return
                yield since, (int(offset), abbreviation, kind == "dst")
            if ending == ["end"]:
                return


def system_rules():
    """Finds the system's tz database, or else skips the script."""
    for folder in zoneinfo.TZPATH:
        if (path := pathlib.Path(folder, "tzdata.zi")).exists():
            return path
    pathlib.Path(os.environ["SKIP_FILE"]).write_text("this system has no tzdata.zi")
    sys.exit(0)
