"""Starts the built server for a script, and calls it."""
import contextlib
import http.client
import json
import os
import subprocess
import time

TOKEN = "admin-token-for-scripts"


class Server:
    def __init__(self, port):
        self.port = port

    def call(self, method, path, body=None):
        connection = http.client.HTTPConnection("127.0.0.1", self.port, timeout=60)
        with contextlib.closing(connection):
            headers = {"authorization": f"Bearer {TOKEN}", "content-type": "application/json"}
            connection.request(method, path, body and json.dumps(body), headers)
            reply = connection.getresponse()
            return reply.status, reply.read()

    def ok(self, method, path, body=None):
        status, reply = self.call(method, path, body)
        assert status in (200, 201), (method, path, status, reply)
        return json.loads(reply)

    def sheet(self, label, length, width):
        return self.ok("POST", "/sheets", {
            "label": label, "length": length, "width": width,
            "finish": "birch", "thickness": 18, "grain": "along_length"})

    def crosscut(self, piece_id, first, kerf, second):
        cut = {"dimension": "length", "first": first, "kerf": kerf, "second": second}
        return self.ok("POST", f"/pieces/{piece_id}/cut", cut)

    def mark(self, sheet_id, x, length, width):
        rect = {"x": x, "y": 0, "length": length, "width": width}
        return self.ok("POST", f"/sheets/{sheet_id}/defects", {"rect": rect})

    def bad_panel(self, name):
        """Makes a panel of 600 by 400 with a defect in it, and returns its id."""
        sheet = self.sheet(name, 600, 400)
        cabinet = self.ok("POST", "/cabinets", {"name": name})
        new = {"name": "side", "piece_id": sheet["piece_id"]}
        panel = self.ok("POST", f"/cabinets/{cabinet['id']}/panels", new)
        self.mark(sheet["id"], 0, 5, 5)
        return panel["id"]

    def plan(self, panel_id):
        new = {"kerf": 3, "open_sheet": True}
        return self.ok("POST", f"/panels/{panel_id}/planned-remakes", new)


def timed(what, call):
    start = time.monotonic()
    result = call()
    print(f"{what}: {time.monotonic() - start:.3f} s")
    return result


@contextlib.contextmanager
def running(copy=0):
    server = Server(int(os.environ["PORT"]) + copy)
    settings = {**os.environ, "PORT": str(server.port), "ADMIN_TOKEN": TOKEN}
    process = subprocess.Popen([os.environ["PROGRAM"]], env=settings)
    try:
        for _ in range(600):
            assert process.poll() is None, "the server ended"
            with contextlib.suppress(ConnectionError):
                if server.call("GET", "/healthz")[0] == 200:
                    break
            time.sleep(0.1)
        yield server
    finally:
        process.terminate()
        process.wait()
