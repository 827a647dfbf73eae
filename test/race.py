#!/usr/bin/env python3
"""Two copies of the server share a database, and 16 remakes of both kinds race for 12 offcuts."""
import json
from concurrent.futures import ThreadPoolExecutor

from lib.shop import running

with running(0) as one, running(1) as other:
    offcuts = []
    for i in range(12):
        sheet = one.sheet(f"offcut {i}", 703 + i, 400)
        offcuts.append(other.crosscut(sheet["piece_id"], 700 + i, 3, 0)["first"]["id"])
    panels = [one.bad_panel(f"cabinet {i}") for i in range(16)]

    def remake(panel):
        route, body = [("remakes", None), ("planned-remakes", {"kerf": 3})][panel // 2 % 2]
        status, reply = [one, other][panel % 2].call("POST", f"/panels/{panel}/{route}", body)
        return status, json.loads(reply)

    with ThreadPoolExecutor(len(panels)) as pool:
        replies = list(pool.map(remake, panels))

    taken = [job["piece"]["id"] for status, job in replies if status == 201]
    refusals = [(status, reply.get("code")) for status, reply in replies if status != 201]
    assert sorted(taken) == offcuts, replies
    assert refusals == [(409, "no_offcut")] * 4, refusals
