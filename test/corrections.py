#!/usr/bin/env python3
"""Corrects a sheet whose pieces are reserved for 1,000 remakes, in a shop with 50,000 sheets."""
import json
import os
import subprocess

from lib.shop import running, timed

REMAKES = 1_000
SHEETS = 50_000

# Each offcut of sheet 1 is reserved for a panel of 50 by 50, which is a whole sheet of its own.
STOCK = f"""
    create temp table n as select generate_series(100001, 100000 + {SHEETS}) as id;
    insert into sheet select id, id::text, 'birch', 18, 'along_length', 50, 50 from n;
    insert into piece select id, id, null, 'shelved', 0, 0, 50, 50 from n;
    create temp table job as
      select 100000 + row_number() over (order by id) as id, id as offcut_id
      from piece where sheet_id = 1 and length = 50;
    insert into cabinet values (1, 'Galaga');
    insert into panel select id, 1, id::text, id from job;
    update piece set status = 'fitted' where id in (select id from job);
    analyze
"""

# This is a second transaction, since a piece has to be sound when it's fitted.
RESERVE = """
    insert into defect select id, id, 0, 0, 5, 5, '', 1 from job;
    update piece set status = 'reserved' where id in (select offcut_id from job);
    insert into remake (panel_id, status, old_piece_id, new_piece_id)
      select id, 'open', id, offcut_id from job;
    analyze
"""

with running() as server:
    rest = server.ok("GET", f"/pieces/{server.sheet('largest', 100_000, 100_000)['piece_id']}")
    for _ in range(REMAKES):
        rest = server.crosscut(rest["id"], 50, 3, rest["rect"]["length"] - 53)["second"]
    subprocess.run(["psql", os.environ["DATABASE_URL"], "-qc", STOCK, "-c", RESERVE], check=True)

    path = "/sheets/1/correct"
    status, reply = timed("refused", lambda: server.call("POST", path, {"finish": "oak"}))
    assert (status, json.loads(reply)["code"]) == (409, "remake_in_the_way"), reply
    assert f"{REMAKES} in all".encode() in reply, reply

    # The panels are square, so every remake can go on.
    timed("accepted", lambda: server.ok("POST", path, {"grain": "along_width"}))
    wood = server.ok("GET", f"/remakes/{REMAKES}")["piece"]["wood"]
    assert wood == {"finish": "birch", "thickness": 18, "grain": "along_width"}, wood

    path = f"/sheets/{100_000 + SHEETS}/correct"
    timed("a sheet with no remakes", lambda: server.ok("POST", path, {"finish": "oak"}))
