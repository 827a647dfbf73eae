# Plywood Offcut Family Tree

This is an HTTP service, on Postgres, for a shop that builds arcade cabinets from plywood. Operators
record each straight cut, and the service works out where every piece lay in its sheet. When an
inspector marks a defect on a sheet, the service names the panels and cabinets that it affects. It
then finds the smallest matching offcut to remake each panel from.

A **piece** is a whole sheet, or one side of a cut. It waits on the shelf until it's cut again,
thrown away, reserved for a remake, or fitted in a cabinet as a **panel**. An **offcut** is a
shelved piece that isn't a whole sheet. A piece is **condemned** if its own rectangle overlaps a
defect, and **sound** if it doesn't.

## Running it

Postgres 14 or later has to be installed. This serves http://127.0.0.1:8080, on a development
database:

    export ADMIN_TOKEN=only-for-trying-it-out
    stet run

`stet release` builds it for production. There, `ADMIN_TOKEN` should be a secret of at least 16
bytes, such as `openssl rand -hex 16` makes. `DATABASE_URL` names the database, and `HOST`, `PORT`
and `HOSTS` say where the server listens and which names it answers to.

## Measuring

Sizes are millimeters, exact to three places, up to 100,000. Mark one corner of each sheet: `x` runs
from there along its `length`, and `y` along its `width`. Every piece keeps those directions,
whichever side is now longer, so mark the same corner on each piece.

A cut divides a piece's `length` or its `width` into `first` (the side at the marked corner), `kerf`
(the blade's width) and `second`. For a trim that leaves one piece, give the other side as 0.

## An example

This builds a panel, finds a defect in it, and remakes it. Run it in a second shell, while the
database is still empty. It needs curl 7.82 or later.

    export ADMIN_TOKEN=only-for-trying-it-out
    get()  { curl -s "127.0.0.1:8080$1" -H "Authorization: Bearer $ADMIN_TOKEN"; echo; }
    post() { curl -s "127.0.0.1:8080$1" -H "Authorization: Bearer $ADMIN_TOKEN" --json "${2-}"; echo; }

    # The sheet is piece 1. Rip it into 2 and 3, crosscut 2 into 4 and 5, and fit 4.
    post /sheets '{"label": "B-17", "finish": "birch", "thickness": 18,
                   "grain": "along_length", "length": 2440, "width": 1220}'
    post /pieces/1/cut '{"dimension": "width", "first": 600, "kerf": 3.175, "second": 616.825}'
    post /pieces/2/cut '{"dimension": "length", "first": 900, "kerf": 3.175, "second": 1536.825}'
    post /cabinets '{"name": "Galaga"}'
    post /cabinets/1/panels '{"name": "left side", "piece_id": 4}'

    # The reply to this defect names Galaga's left side.
    post /sheets/1/defects '{"rect": {"x": 200, "y": 80, "length": 40, "width": 25}, "note": "void"}'

    # The remake reserves piece 5, which is smaller than 3, and says to cut it to 900 by 600.
    post /panels/1/remakes
    post /remakes/1/cut '{"dimension": "length", "first": 900, "kerf": 3.175, "second": 633.65}'
    post /remakes/1/finish

    # The panel is now piece 6. This shows the three cuts that made it.
    get /pieces/6/ancestry

## Remaking a panel

**Every remake goes by the panel's first piece,** which is the one that the panel was recorded with.
A replacement has that piece's finish and thickness, and its size along and across the grain, as its
sheet now stands. That holds however often the panel has been remade.

A panel may be remade if the piece that it has now is condemned, or is the **wrong wood**, which
means that it differs from the first piece in any of those ways. A correction to a sheet can show
that. Marking a defect starts no remake, so each has to be asked for.

### An unplanned remake

1. `POST /panels/:id/remakes` reserves the smallest sound offcut that has the right finish and
   thickness, and is large enough with its grain running the right way. If there's none, it gets 409
   `no_offcut`. The reply has the `piece` to fetch, and `cut_to`, which is the length and width to
   saw it down to.
2. Saw it as you see fit, and send each cut to `POST /remakes/:id/cut`. The smaller side that's
   still large enough stays reserved, and the other goes on the shelf as the `leftover`.
3. Once the piece is exactly the size `cut_to`, `POST /remakes/:id/finish` fits it. The old piece
   goes on the shelf, condemned or sound as it was.

`POST /remakes/:id/cancel` gives a remake up, and puts its piece back on the shelf. A defect that's
marked anywhere in the reserved piece **spoils** the remake, which also shelves the piece. The
defect's report lists that remake, and the panel needs another.

### A planned remake

A planned remake can also work around an offcut's defects or open a new sheet, and it lists the cuts
to make. `POST /panels/:id/planned-remakes` takes the blade's `kerf`, and `open_sheet`, which is
false if it's left out. It looks among the shelved pieces of the right finish and thickness for
those that have room, which is a rectangle of the size `cut_to` that overlaps no defect. It prefers
sound offcuts, then condemned ones, and then whole sheets if `open_sheet` is true. Within a group it
takes the smallest piece.

The reply's `place` is that rectangle, in the sheet's coordinates, at the lowest `x` and then the
lowest `y`. Its `cuts` are those still to make: the width before the length, and the marked corner's
side before the far one. Both fields are null unless the remake is planned and open.

Send the first cut to `POST /remakes/:id/cut` as it is, and that reply lists the rest. Any other cut
that leaves room may be recorded too, and the plan follows it. The remake is finished or canceled as
an unplanned one is, but only a defect in its place spoils it.

### When a remake can't go on

If neither side of a cut has room for the panel, the cut gets 409 `too_small`. If the wood is
already sawn, send that cut with the cancel, as in
`{"cut": {"dimension": "length", "first": 590, "kerf": 3, "second": 107}}`. That cancels the remake
and records the cut in one step, or does neither. The reply is the remake, with `first` and `second`
as a plain cut shows them.

A reserved piece can be the wrong wood, if a sheet was changed in the database itself or an earlier
release reserved it. The remake's cuts and its finish then get 409 `wrong_wood`, and change nothing.
It can still be canceled, with or without a cut, or spoiled.

## Correcting a sheet

`POST /sheets/:id/correct` takes any of `label`, `finish`, `thickness` and `grain`, and leaves the
others as they were. All of the sheet's pieces then show that wood, even those that are panels. A
sheet's size can't be corrected, and nor can a cut, a defect, or the piece that a panel was recorded
with.

If an open remake would be left with the wrong wood, or with another `cut_to`, the correction gets
409 `remake_in_the_way` and changes nothing. Cancel that remake, correct the sheet, and ask for the
remake again. A finished remake isn't checked again, so a correction can leave a panel with the
wrong wood until somebody notices and remakes it.

## Routes

| Route | What it does |
|-|-|
| `POST /sheets` | Adds a sheet, whose `grain` is `along_length` or `along_width`. The reply's `piece_id` is the whole sheet |
| `POST /sheets/:id/correct` | Corrects a sheet's label or wood, and shows the sheet. For managers |
| `GET /sheets`, `GET /sheets/:id` | Shows sheets |
| `POST /pieces/:id/cut` | Records a cut of a shelved piece, and shelves its two sides |
| `POST /pieces/:id/discard` | Throws a shelved piece away |
| `GET /pieces?sheet_id=&status=`, `GET /pieces/:id` | Shows where pieces lay, and whether they're condemned. A status is `shelved`, `reserved`, `fitted`, `cut_up` or `discarded` |
| `GET /pieces/:id/ancestry` | Shows a piece's sheet, and each cut that led to it |
| `POST /cabinets`, `GET /cabinets` | Adds or lists cabinets |
| `POST /cabinets/:id/panels` | Makes a sound, shelved piece into a panel |
| `GET /cabinets/:id/panels`, `GET /panels/:id` | Shows panels, each with its piece's id |
| `POST /sheets/:id/defects` | Marks a bad patch, and names the panels, cabinets, offcuts and remakes affected. For inspectors and managers |
| `GET /sheets/:id/defects`, `GET /defects/:id` | Lists a sheet's defects, or shows what one affects now |
| `POST /panels/:id/remakes` | Starts an unplanned remake |
| `POST /panels/:id/planned-remakes` | Starts a planned remake |
| `POST /remakes/:id/cut` | Records a cut of the reserved piece |
| `POST /remakes/:id/finish`, `POST /remakes/:id/cancel` | Fits the reserved piece, or puts it back on the shelf. A cancel may have a `cut` of that piece |
| `GET /remakes?status=`, `GET /remakes/:id` | Shows remakes, which are `open`, `done`, `canceled` or `spoiled` |
| `POST /accounts` | Adds a `name` with the `role` of `operator`, `inspector` or `manager`. For managers |
| `POST /accounts/:id/token` | Gives an account a new token, and ends its last. For managers. Account 1 is refused, since its token is `ADMIN_TOKEN` |

Every route but `GET /healthz` needs a bearer token, and `ADMIN_TOKEN` is a manager's. Any account
may use a route unless the table says who it's for. A list has up to `limit` items (100 at most),
and its `next` is the following page's `after`. A 409 or a 422 has a `code`, such as
`does_not_add_up`, `reserved` or `no_offcut`. NOTES.md has the finer rules.

Every write gets 400, and changes nothing, if its body has an unknown field or isn't a JSON object.
One that needs no fields also takes no body, an empty one or `{}`.

A write that was saved, and is sent again within a day with the same `idempotency-key` header, isn't
done twice. It gets its first reply, or 409 `already_done` if that reply was over 1 MiB, as the
report of a defect in thousands of panels can be. A request for a token is the exception, since each
makes a new one.

## What's proved, and what's only tested

The numbers are those of the rules in NOTES.md.

### Proved for every input

Each proof is about a calculation on the pieces and defects that were read from the database. None
says that the right ones are read, or that the answer is saved.

- **Cuts (1, 2).** A cut's measurements are accepted exactly when they add up and leave some wood.
  Each side gets exactly the wood on its side of the blade. A piece counts as free to cut, fit or
  throw away exactly when it's shelved.
- **Defects (3).** A defect counts as lying on its sheet exactly when all of it does. A piece counts
  as condemned exactly when some of its own wood lies in a defect of its sheet.
- **Choosing a piece (4, 5, 6).** Each kind of remake chooses its piece as described above, and
  takes the older of two with the same area. It finds none only if none would do.
- **Plans (5, 8).** A place is the first sound rectangle of the panel's size and grain in its piece.
  At most four cuts, each of which adds up, end with exactly that place. After any other cut, the
  side that holds the place is kept, or else a side and a place are chosen as at the start.
- **Matching the first piece (5).** `cut_to` is that piece's size, with the grain the same way. The
  checks of a remake's wood and size accept exactly what matches it, so a piece that passes them
  isn't the wrong wood.
- **Corrections (10).** An open remake allows one exactly when its wood would then be right, and its
  `cut_to` wouldn't change. If its wood is right and comes from the first piece's own sheet, it
  allows any correction of that sheet.

### Checked by the database at each commit

These hold whichever route or program wrote the rows. They aren't proved, so a route that broke one
would fail and save nothing. The top of src/database.stet lists each check.

- **The family tree (1, 2, 3, 9).** Each cut adds up, and each of its sides is saved once, where the
  cut put it. A piece is cut once, and has no wood but its sheet's. No piece or defect moves, and no
  cut, piece, defect, panel or remake is deleted.
- **Who has a piece (4).** Only a shelved piece is reserved, and for one remake. A piece is at most
  one panel, and one that's thrown away stays so.
- **Remakes (5, 6, 8).** A remake begins only for a piece that's condemned or the wrong wood. The
  wood that it reserves, which for a plan is the place, has to be sound and suit the first piece,
  and the piece that it fits has to be sound and match it. It has a whole sheet only with
  `open_sheet`. A panel gets another piece in no other way.
- **Corrections (5, 8).** A sheet's open remakes are checked again when its wood changes. To see one
  that starts at the same moment, both writers have to be serializable, as the server is.
- **Tokens (7).** None is stored for the admin's account.

### Only tested

- **Reading the right rows.** A remake reads every piece that could do (6), and goes by the panel's
  first piece (5). A defect's report names all that it affects (3), a correction finds each open
  remake of its sheet (10), and an ancestry has the right cuts.
- **Saving the right answer.** A valid request is accepted and saved as it was sent, and a refused
  one changes nothing. A remake is saved with the piece and place that were chosen (8), and no
  request changes its `cut_to` while it's open (10).
- **The course of a remake.** This covers the order and `kerf` of a plan's cuts, which side an
  unplanned remake keeps, and which defects spoil a remake. Any open remake can be canceled,
  together with its cut (11).
- **Requests.** This covers roles, retries, unknown fields and how a finish is spelled. A token is
  never saved, and one that's been replaced is refused by every route (7).

`stet prove --thorough` runs the proofs, and `stet test --thorough --scripts` runs the tests. Those
compare the server with a plain model of the shop, race pairs of requests, search for a request that
breaks a rule, and retry an unplanned remake after every single fault that can be injected. The
scripts run two real servers on one database, and try very large shops. A remake among 50,000
offcuts takes about 0.3 s, and so does a plan among 500 sheets that have 200 defects each.
Correcting a sheet that has 1,000 open remakes takes about 0.5 s.
