#!/usr/bin/env python3
"""Plans a remake on a sheet with 200 defects, and then on a shelf that has 500 more such sheets."""
import os
import subprocess

from lib.shop import running, timed

DEFECTS = 200
SHEETS = 500

# Cracks run right across these sheets. So none has room, but only trying past each crack shows it.
STOCK = f"""
    create temp table n as select generate_series(100001, 100000 + {SHEETS}) as id;
    insert into sheet select id, id::text, 'birch', 18, 'along_length', 2440, 1220 from n;
    insert into piece select id, id, null, 'shelved', 0, 0, 2440, 1220 from n;
    insert into defect (sheet_id, x, y, length, width, note, marked_by)
      select id, 10 * i, 0, 1, 1220, '', 1 from n, generate_series(1, {DEFECTS}) as i;
    analyze
"""

with running() as server:
    sheet = server.sheet("cracked", 3000, 1220)
    for i in range(1, DEFECTS + 1):
        server.mark(sheet["id"], 10 * i, 1, 1220)

    panel = server.bad_panel("Galaga")
    job = timed("plan on one sheet", lambda: server.plan(panel))
    place = {"x": 10 * DEFECTS + 1, "y": 0, "length": 600, "width": 400}
    assert job["place"] == place, job
    server.ok("POST", f"/remakes/{job['id']}/cancel")

    subprocess.run(["psql", os.environ["DATABASE_URL"], "-qc", STOCK], check=True)
    job = timed(f"plan among {SHEETS} more", lambda: server.plan(panel))
    assert (job["piece"]["id"], job["place"]) == (sheet["piece_id"], place), job

    # This goes into the place, so both sides are searched again.
    stray = {"dimension": "width", "first": 200, "kerf": 3, "second": 1017}
    job = timed("stray cut", lambda: server.ok("POST", f"/remakes/{job['id']}/cut", stray))
    assert job["place"] == {**place, "y": 203}, job

    while job["cuts"]:
        job = server.ok("POST", f"/remakes/{job['id']}/cut", job["cuts"][0])
    assert job["piece"]["rect"] == job["place"] and not job["piece"]["is_condemned"], job
    server.ok("POST", f"/remakes/{job['id']}/finish")
