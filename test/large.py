#!/usr/bin/env python3
"""A shop far larger than any real one: a sheet cut 1,000 times, and 50,000 offcuts of one wood."""
import os
import subprocess
from concurrent.futures import ThreadPoolExecutor

from lib.shop import running, timed

DEPTH = 1_000
OFFCUTS = 50_000
NEWEST = 100_000 + 2 * OFFCUTS

# Each of these sheets is trimmed to one offcut, and all but the newest have a defect in them.
STOCK = f"""
    create temp table n as select generate_series(100001, 100000 + {OFFCUTS}) as id;
    insert into sheet select id, id::text, 'birch', 18, 'along_length', 703, 400 from n;
    insert into piece select id, id, null, 'cut_up', 0, 0, 703, 400 from n;
    insert into cut select id, 'length', 700, 3, 0, 1 from n;
    insert into piece select id + {OFFCUTS}, id, id, 'shelved', 0, 0, 700, 400 from n;
    insert into defect select id, id, 10, 10, 5, 5, '', 1 from n where id + {OFFCUTS} < {NEWEST};
    analyze
"""

with running() as server:
    sheet = server.sheet("largest", 100_000, 100_000)
    rest = server.ok("GET", f"/pieces/{sheet['piece_id']}")
    for _ in range(DEPTH):
        rest = server.crosscut(rest["id"], 47, 3, rest["rect"]["length"] - 50)["second"]

    line = timed("ancestry", lambda: server.ok("GET", f"/pieces/{rest['id']}/ancestry"))
    assert [each["rect"]["x"] for each in line["ancestors"]] == list(range(0, 50 * DEPTH, 50))

    report = timed("defect", lambda: server.mark(sheet["id"], 0, 50 * DEPTH, 100_000))
    assert len(report["offcut_ids"]) == DEPTH

    subprocess.run(["psql", os.environ["DATABASE_URL"], "-qc", STOCK], check=True)

    # A plan finds room in every one of them, and still has to take the one that's sound.
    panel = server.bad_panel("Tron")
    job = timed("planned remake", lambda: server.plan(panel))
    assert job["piece"]["id"] == NEWEST, job
    server.ok("POST", f"/remakes/{job['id']}/cancel")

    # The two that will do are at the two ends of the shelf, so a remake has to read all of it.
    for name, offcut_id in [("Galaga", NEWEST), ("Joust", rest["id"])]:
        panel = server.bad_panel(name)
        job = timed("remake", lambda: server.ok("POST", f"/panels/{panel}/remakes"))
        assert job["piece"]["id"] == offcut_id, job

    # Remakes conflict with each other, so these are run again until each has had its turn.
    spares = [server.sheet(f"spare {i}", 703, 400)["piece_id"] for i in range(8)]
    spares = [server.crosscut(whole, 700, 3, 0)["first"]["id"] for whole in spares]
    panels = [server.bad_panel(f"cabinet {i}") for i in range(8)]
    with ThreadPoolExecutor(len(panels)) as pool:
        replies = timed("8 remakes at once", lambda: list(pool.map(
            lambda panel: server.ok("POST", f"/panels/{panel}/remakes"), panels)))
    assert sorted(job["piece"]["id"] for job in replies) == spares, replies

    page = timed("list", lambda: server.ok("GET", "/pieces?status=shelved"))
    assert len(page["items"]) == 100
