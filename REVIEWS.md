# Reviews

## 2027-01-09, a second look at the same code

**No bug found on input that a real shop could have.** This looked where the review below didn't,
on running servers with Postgres:

- Up to 48 operators on two servers, each taking sheets from the first cut to a finished remake:
  52,000 requests, and no 5xx. Remakes take turns, so with 48 the slowest took 12 s.
- The database's connections cut 2,400 times under load, 585 of them just after a commit. With
  idempotency keys, the rows matched the replies exactly. Without, no reply misled about a save.
- Upgrading from each of the three earlier versions, with open remakes and the old server still
  running. Also four first starts at once, 25 first starts killed early, and a restored backup.
- A long history, of 109,000 sheets, 1.2 million pieces and 109,000 remakes. With one operator no
  write took 0.1 s, and paging listed every sheet.
- README.md's example as written, exponents, encodings, other methods, stray query names, and one
  server's `next` given to another.

Two inputs went wrong, but both had to be contrived, and neither lost anything:

- With 20,000 defects laid in a staircase on one piece, a planned remake starts, but a cut into its
  place gets 500, for using over 250 ms of CPU. The planned cut is still accepted. 2,000 such
  defects, or 20,000 scattered ones, were fine.
- A defect over 7,260 panels with 100-character names has a report of over 1 MiB. Sent again with
  its key, it gets 409 `already_done`, where README.md promises the first reply.

### For the owner to decide

Each was seen, and the worst is first. The four in the review below are still open.

1. **A panel that's recorded with the wrong piece can't be put right.** Cut two 600 by 400 pieces,
   fit the first, and type the second's id. A defect in the first then names no panel or cabinet, and
   the remake gets `panel_is_sound`. NOTES.md says that a panel is final, but the slips that the
   owner was asked about were those in cuts and defects. Should a manager be able to correct one?
2. **A piece that's known to be sawn can be reserved again.** A 700 by 500 offcut is reserved for a
   600 by 400 panel, and sawn at 590. That cut gets `too_small`, which says to cancel the remake.
   Canceling shelves the piece at its old size, and another panel's remake may take it before the
   cut is recorded, which then gets `reserved`. Should one request cancel and record the cut?
3. **A route that takes no body ignores one,** though other routes refuse an unknown field.
   `POST /pieces/:id/discard` with a `rect` throws the whole piece away, for good.
   `POST /panels/:id/remakes` with `kerf` and `open_sheet` runs as an unplanned remake, so it gets
   `no_offcut` with a whole sheet on the shelf. Should those get 400?

After restoring a backup, run `analyze`. Until Postgres did so itself, about half a minute later, a
remake among 12,000 offcuts took 1.5 s in place of 0.05 s.

## 2027-01-09, after "Correct a sheet that was entered wrongly"

**No bug found.** All of this was tried on the running server, with Postgres:

- 300 random shops of 350 steps, against a brute-force model written for this review, in units from
  0.001 mm to 6 m. They had about 1,200 remakes of both kinds and 9,000 corrections. All agreed.
- Nulls, repeated and unknown fields, sizes at their limits, odd Unicode, bad ids and pages, each
  role, a stranger, a replaced token and reused idempotency keys.
- 100 remakes at once, corrections against remakes and each other, and swapped labels. A finish, a
  defect and a correction at once often deadlock for 1 or 2 s, and are then answered rightly.
- Eight callers retrying with keys while the server was killed eight times. Nothing was lost or
  saved twice.
- A sheet with 1,000 open remakes corrected (0.4 s) and then spoiled by one defect (0.7 s), and a
  plan among 3,000 defects (0.03 s).

### For the owner to decide

Each follows from a gap that NOTES.md or README.md names, and each was seen. The worst is first.

1. **A panel that was remade from the wrong wood is remade from the wrong wood again.** Finish a
   birch panel's remake, and then correct the offcut's sheet to oak. Nothing points the panel out,
   and a remake gets `panel_is_sound`. NOTES.md suggests marking a defect in it, but that remake goes
   by the piece now fitted: it gets `no_offcut` with sound birch on the shelf, and takes oak if there
   is any. Thickness is the same, and so is grain, where the 600 by 400 panel is cut 400 along the
   grain. Should a panel keep the wood that it was first made of?
2. **A refused correction doesn't stop the saw.** A manager corrects a reserved offcut's finish, and
   gets `remake_in_the_way`. Until somebody cancels that remake, the operator can cut and finish it
   with no warning, which leads to 1. If the panel's sheet and the offcut's have the same slip, the
   remake is sound, but neither can be corrected while it's open.
3. **A correction can turn `cut_to` while the operator is at the saw.** A 700 by 700 offcut is
   reserved, unplanned, to be cut to 600 by 400. Correcting its grain gets 200, with no word of the
   remake, and `cut_to` becomes 400 by 600. An operator who goes by the first reply has the last cut
   refused as `too_small`, when the wood is already sawn. What the sheet said before isn't kept.
4. **Changing a sheet by hand can jam a remake.** Change an offcut's thickness in psql, at its default
   isolation, while a remake reserves it. Both are saved. Canceling that remake, or marking a defect
   in its piece, then gets 500 until the sheet is corrected back. The routes alone never did this.

The owner has already accepted these, which still hold: a mistyped cut or defect is final, so a cut
with its sides swapped has a defect miss its panel. A finish with a doubled or invisible space hides
its offcuts, though that can now be corrected. A remake may reserve a piece that was cut for a panel
and isn't yet recorded as one. A manager can keep another account's token after losing their own.
