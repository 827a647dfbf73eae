#!/usr/bin/env python3
"""Somebody changes an offcut's thickness in psql while a remake reserves it, and both are saved."""
import json
import os
from subprocess import PIPE, Popen

from lib.shop import running


def remake_from_wrong_wood(server, name):
    sheet = server.sheet(f"{name} offcut", 703, 500)
    server.crosscut(sheet["piece_id"], 700, 3, 0)
    panel = server.bad_panel(name)

    command = ["psql", os.environ["DATABASE_URL"], "-qAt", "-v", "ON_ERROR_STOP=1"]
    with Popen(command, stdin=PIPE, stdout=PIPE, text=True) as psql:
        change = f"begin; update sheet set thickness = 12 where id = {sheet['id']} returning id;"
        print(change, file=psql.stdin, flush=True)
        assert int(psql.stdout.readline()) == sheet["id"]
        job = server.ok("POST", f"/panels/{panel}/remakes")
        psql.communicate("commit;\n")
    assert psql.returncode == 0
    assert server.ok("GET", f"/remakes/{job['id']}")["piece"]["wood"]["thickness"] == 12
    return job


with running() as server:
    job = remake_from_wrong_wood(server, "Galaga")
    cut = {"dimension": "length", "first": 600, "kerf": 3, "second": 97}
    for route, body in [("cut", cut), ("finish", None)]:
        status, reply = server.call("POST", f"/remakes/{job['id']}/{route}", body)
        assert (status, json.loads(reply).get("code")) == (409, "wrong_wood"), (route, reply)

    assert server.ok("POST", f"/remakes/{job['id']}/cancel")["status"] == "canceled"
    assert server.ok("GET", f"/pieces/{job['piece']['id']}")["status"] == "shelved"

    job = remake_from_wrong_wood(server, "Joust")
    report = server.mark(job["piece"]["sheet_id"], 0, 5, 5)
    assert [remake["id"] for remake in report["spoiled_remakes"]] == [job["id"]], report
