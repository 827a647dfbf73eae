# Plywood Offcut Family Tree

An HTTP service on Postgres for an arcade cabinet shop. Operators record each straight cut, and it
works out where every piece lay in its sheet. When an inspector marks a bad patch, it names the
panels and cabinets affected. For each remake, it reserves the smallest sound offcut with the right
finish, thickness and grain. A planned remake can also work around an offcut's flaws or open a new
sheet, and lists the cuts to make.

## Running it

Postgres 14 or later has to be installed.

    export ADMIN_TOKEN=$(openssl rand -hex 16)
    stet run        # serves http://127.0.0.1:8080, on a development database

`stet release` builds it for production, where `DATABASE_URL` names the database, and `HOST`, `PORT`
and `HOSTS` say where it listens and which names it answers to.

## Measuring

Sizes are millimeters, exact to three places, up to 100,000. Mark one corner of each sheet: `x` runs
from there along its `length`, and `y` along its `width`. Every piece keeps those directions,
whichever side is now longer, so mark the same corner on each piece.

A cut divides a piece's `length` or its `width` into `first` (the side at the marked corner), `kerf`
(the blade's width) and `second`. For a trim that leaves one piece, give the other side as 0.

## An example

On an empty database, in a shell that has the same `ADMIN_TOKEN`:

    get()  { curl -s "127.0.0.1:8080$1" -H "Authorization: Bearer $ADMIN_TOKEN"; echo; }
    post() { curl -s "127.0.0.1:8080$1" -H "Authorization: Bearer $ADMIN_TOKEN" --json "${2-}"; echo; }

    # The sheet is piece 1. Rip it into 2 and 3, and crosscut 2 into 4 and 5.
    post /sheets '{"label": "B-17", "finish": "birch", "thickness": 18,
                   "grain": "along_length", "length": 2440, "width": 1220}'
    post /pieces/1/cut '{"dimension": "width", "first": 600, "kerf": 3.175, "second": 616.825}'
    post /pieces/2/cut '{"dimension": "length", "first": 900, "kerf": 3.175, "second": 1536.825}'
    post /cabinets '{"name": "Galaga"}'
    post /cabinets/1/panels '{"name": "left side", "piece_id": 4}'

    # This names Galaga's left side. Its remake reserves piece 5, which is smaller than 3.
    post /sheets/1/defects '{"rect": {"x": 200, "y": 80, "length": 40, "width": 25}, "note": "void"}'
    post /panels/1/remakes
    post /remakes/1/cut '{"dimension": "length", "first": 900, "kerf": 3.175, "second": 633.65}'
    post /remakes/1/finish
    get /pieces/6/ancestry

## Planned remakes

`POST /panels/:id/planned-remakes` takes `kerf`, and `open_sheet`, which is false if it's left out. It
looks among the shelved pieces of the panel's finish and thickness for those that have room: a
rectangle of the size `cut_to` that overlaps no defect. It prefers sound offcuts, then condemned
ones, and then whole sheets if `open_sheet` is true. Within a group it takes the smallest piece.

The reply's `place` is that rectangle, in the sheet's coordinates, at the lowest `x` and then the
lowest `y`. Its `cuts` are those still to make: the width before the length, and the marked corner's
side before the far one. Send the first to `POST /remakes/:id/cut` as it is, and that reply lists the
rest. Any other cut that leaves room may be recorded too, and the plan follows it. Both fields are
null unless the remake is planned and open.

## A cut that ruins a reserved piece

If neither side of a cut has room for the panel, `POST /remakes/:id/cut` gets 409 `too_small`. If
the wood is already sawn, send that cut to `POST /remakes/:id/cancel`, as in
`{"cut": {"dimension": "length", "first": 590, "kerf": 3, "second": 107}}`. That cancels the remake
and records the cut in one step, or does neither. The reply is the remake, with `first` and `second`
as a plain cut shows them.

## Correcting a sheet

`POST /sheets/:id/correct` takes any of `label`, `finish`, `thickness` and `grain`, and leaves the
others as they were. All of the sheet's pieces then show that wood, even those that are panels, and
the next remake goes by it. A sheet's size can't be corrected.

If an open remake would be left with the wrong wood for its panel, or with another `cut_to`, the
correction gets 409 `remake_in_the_way` and changes nothing, and the remake goes on. To make the
correction, cancel that remake, correct the sheet, and ask for the remake again.

A panel's finish, thickness, and size along and across the grain are those of the piece that it was
first recorded with, as that piece's sheet now stands. Every remake goes by them. If a correction
shows that a fitted replacement differs in any of them, the panel may be remade without a defect.
That remake goes on even if another correction makes the fitted piece right again, and finishing it
shelves that piece, still sound.

An open remake can still have the wrong wood, if a sheet was changed in the database itself or an
earlier release reserved its piece. Its cuts and its finish then get 409 `wrong_wood` and change
nothing. Canceling it, with or without a cut, and marking defects work as usual.

A panel that's recorded with the wrong piece is final. No route changes its first piece.

## Routes

| Route | What it does |
|-|-|
| `POST /sheets` | Adds a sheet, whose `grain` is `along_length` or `along_width`. The reply's `piece_id` is the whole sheet |
| `POST /sheets/:id/correct` | Corrects a sheet's label or wood, and shows the sheet. For managers |
| `GET /sheets`, `GET /sheets/:id` | Shows sheets |
| `POST /pieces/:id/cut` | Records a cut of a shelved piece, and shelves its two sides |
| `POST /pieces/:id/discard` | Throws a shelved piece away |
| `GET /pieces?sheet_id=&status=`, `GET /pieces/:id` | Shows where pieces lay, and whether they're condemned. A status is `shelved`, `reserved`, `fitted`, `cut_up` or `discarded` |
| `GET /pieces/:id/ancestry` | Shows a piece's sheet, and each cut that led to it |
| `POST /cabinets`, `GET /cabinets` | Adds or lists cabinets |
| `POST /cabinets/:id/panels` | Makes a sound, shelved piece into a panel |
| `GET /cabinets/:id/panels`, `GET /panels/:id` | Shows panels, each with its piece's id |
| `POST /sheets/:id/defects` | Marks a bad patch, and names the panels, cabinets, offcuts and remakes affected. For inspectors and managers |
| `GET /sheets/:id/defects`, `GET /defects/:id` | Lists a sheet's defects, or shows what one affects now |
| `POST /panels/:id/remakes` | Reserves an offcut for a panel that's condemned or the wrong wood, and gives the size to cut it to |
| `POST /panels/:id/planned-remakes` | The same, but the piece may be flawed or a whole sheet, and it also gives a place and the cuts |
| `POST /remakes/:id/cut` | Records a cut of the reserved piece |
| `POST /remakes/:id/finish`, `POST /remakes/:id/cancel` | Fits the reserved piece, or puts it back on the shelf. A cancel may have a `cut` of that piece |
| `GET /remakes?status=`, `GET /remakes/:id` | Shows remakes, which are `open`, `done`, `canceled` or `spoiled` |
| `POST /accounts` | Adds a `name` with the `role` of `operator`, `inspector` or `manager`. For managers |
| `POST /accounts/:id/token` | Gives an account a new token, and ends its last. For managers. Account 1 is refused, since its token is `ADMIN_TOKEN` |

Every route but `GET /healthz` needs a bearer token, and `ADMIN_TOKEN` is a manager's. A list has up
to `limit` items (100 at most), and its `next` is the following page's `after`. A write that was
saved, and is sent again within a day with the same `idempotency-key` header, gets its first reply,
except that each request for a token makes a new one. A 409 or a 422 has a `code`, such as
`does_not_add_up`, `reserved` or `no_offcut`. NOTES.md has the finer rules.

Every write gets 400, and changes nothing, if its body has an unknown field or isn't a JSON object.
One that needs no fields also takes no body, an empty one or `{}`.

## What's proved, and what isn't

The numbers are those of the rules in NOTES.md.

The rules go by a sheet's wood as it's recorded at the time. A finished remake isn't checked again,
so after a correction a fitted replacement may not match its panel until that's remade.

**Proved, for every input.** Each proof is about a calculation on the pieces and defects that were
read from the database. None says that the right ones are read, or that the answer is saved.

- A cut's measurements are accepted exactly when its sides and the blade add up to the dimension
  and leave some wood. Each side gets exactly the wood on its side of the blade (1, 2).
- A defect counts as lying on its sheet exactly when all of it does.
- A piece counts as condemned exactly when some of its own wood lies in a defect of its sheet (3).
- A piece counts as free to cut, fit or throw away exactly when it's shelved.
- An unplanned remake picks the smallest sound, shelved offcut that has the panel's finish and
  thickness, and covers the panel with their grains in line. Of two with the same area, it picks the
  older. It picks none only if there's no such offcut (4, 5, 6).
- A planned remake picks a shelved piece that has the panel's finish and thickness, and has room. It
  prefers a sound offcut, then a condemned one, and then a whole sheet, but only with `open_sheet`.
  Within that group it picks the smallest, or the older of equals. It picks none only if no piece
  that it may use has room (4, 6).
- The place lies within that piece, has the panel's size and grain, and overlaps no defect. Of all
  such places, it has the lowest `x`, and then the lowest `y` (5).
- Following a plan takes at most four cuts, each of which adds up, and ends with a piece that's
  exactly the place (8).
- After any cut of a planned remake's piece, the side that holds the place is picked. If neither
  does, a side and a place are picked from the two as at the start (8).
- The size to cut a replacement to is the panel's own, with its grain the same way. Only that size
  counts as cut to size (5).
- A fitted piece counts as the wrong wood exactly when its finish, its thickness, or its size along
  or across the grain isn't the panel's.
- An open remake's wood counts as right exactly when its piece has the panel's finish and thickness,
  and the panel fits with their grains in line. If it's planned, the place has to be just the
  panel's size, so the plan ends with a piece that can be fitted (5, 8).
- A piece whose wood is right, and that's cut to size, is just the panel's wood and size (5).
- An open remake allows a correction exactly when its wood would then be right, and the panel
  wouldn't be turned on it or is square. So a piece that's sawn to the earlier `cut_to` can still be
  fitted (10).
- A remake whose wood is right, and is from the sheet of the panel's first piece, allows any
  correction of that sheet.

**Checked by the database at each commit,** whichever route or program wrote the rows. These aren't
proved, so a route that broke one would fail and save nothing.

- A sheet has one whole piece, of its own size. A cut adds up, and each of its sides is saved exactly
  once, where the cut put it. A piece is cut once, and never moves (1, 2).
- A cut, a piece, a panel, a defect or a remake is never deleted. A defect never moves, and a
  sheet's size never changes. So a piece stays condemned, or sound, through a correction (2, 3).
- A piece has no finish, thickness or grain but its sheet's, since only that row stores them (9).
- Only a shelved piece is reserved, and for one remake. A piece is at most one panel, and a
  discarded piece stays discarded (4).
- A remake begins only if its panel's piece is condemned or the wrong wood.
- A reserved piece has no defect in its place, or anywhere if its remake is unplanned. A piece has
  none at the moment that it's fitted. Whenever a remake is written as open or done, its piece has
  its panel's finish and thickness and covers it with their grains in line, and it's fitted only at
  the panel's size. A place lies within its piece, and has the panel's size and grain. All of that
  goes by the panel's first piece. A panel gets another piece only by finishing its remake (5).
- When a sheet's wood changes, its open remakes are checked again in that way (5, 8). If one is
  started at the same moment, that needs both writers to be serializable, as the server is.
- A remake has a whole sheet only if it's planned, and was saved with `open_sheet` (6).
- No token is stored for the admin's account (7).

**Only tested.**

- That a remake reads every piece that could do, and so that no better one was missed (6).
- The order of a plan's cuts and the `kerf` of each, that a remake is saved with the side and place
  that were chosen (8), and that a defect beside the place leaves it open.
- That the right defects are read for a piece, and that a defect's report names every panel, cabinet
  and offcut (3).
- That the piece which the proved calculations take for the panel is its first (5).
- That a correction finds each open remake of its sheet, and no other, and that one that's refused
  changes nothing. Also that no other request changes an open remake's `cut_to` (10).
- That a remake can be canceled or spoiled whatever its wood is, and that a cancel and its cut are
  saved together (11).
- That a valid request is accepted, that what's saved is what was sent, and that "Birch " and "birch"
  are kept as one finish.
- That every route refuses a token that's been replaced (7), and every write an unknown field.
- The ancestry, which side of an unplanned remake's cut stays reserved, roles, retries, and that a
  token is never saved.

The tests compare the server with a plain model of the shop, and each of 45 races for one offcut or
label with its two orders. They also search for a request that breaks a rule, retry an unplanned
remake after every single fault that can be injected, change a sheet in psql while a remake reserves
its offcut, run two real servers on one database, and fill a shelf with 50,000 offcuts, from which a
remake of either kind takes about 0.3 s. Planning takes about 0.02 s on a sheet with 200 defects,
and 0.3 s among 500 such sheets. Correcting a sheet takes about 0.5 s if it has 1,000 open remakes,
and under 0.01 s if it has none.
