# Reviews

## 2027-01-09, after "Correct a sheet that was entered wrongly"

**No bug found.** All of this was tried on the running server, with Postgres:

- 300 random shops of 350 steps, against a brute-force model written for this review, in units from
  0.001 mm to 6 m. They had about 1,200 remakes of both kinds and 9,000 corrections. All agreed.
- Nulls, repeated and unknown fields, sizes at their limits, odd Unicode, bad ids and pages, each
  role, a stranger, a replaced token and reused idempotency keys.
- 100 remakes at once, corrections against remakes and each other, and swapped labels. A finish, a
  defect and a correction at once often deadlock for 1 or 2 s, and are then answered rightly.
- Eight callers retrying with keys while the server was killed eight times. Nothing was lost or
  saved twice.
- A sheet with 1,000 open remakes corrected (0.4 s) and then spoiled by one defect (0.7 s), and a
  plan among 3,000 defects (0.03 s).

### For the owner to decide

Each follows from a gap that NOTES.md or README.md names, and each was seen. The worst is first.

1. **A panel that was remade from the wrong wood is remade from the wrong wood again.** Finish a
   birch panel's remake, and then correct the offcut's sheet to oak. Nothing points the panel out,
   and a remake gets `panel_is_sound`. NOTES.md suggests marking a defect in it, but that remake goes
   by the piece now fitted: it gets `no_offcut` with sound birch on the shelf, and takes oak if there
   is any. Thickness is the same, and so is grain, where the 600 by 400 panel is cut 400 along the
   grain. Should a panel keep the wood that it was first made of?
2. **A refused correction doesn't stop the saw.** A manager corrects a reserved offcut's finish, and
   gets `remake_in_the_way`. Until somebody cancels that remake, the operator can cut and finish it
   with no warning, which leads to 1. If the panel's sheet and the offcut's have the same slip, the
   remake is sound, but neither can be corrected while it's open.
3. **A correction can turn `cut_to` while the operator is at the saw.** A 700 by 700 offcut is
   reserved, unplanned, to be cut to 600 by 400. Correcting its grain gets 200, with no word of the
   remake, and `cut_to` becomes 400 by 600. An operator who goes by the first reply has the last cut
   refused as `too_small`, when the wood is already sawn. What the sheet said before isn't kept.
4. **Changing a sheet by hand can jam a remake.** Change an offcut's thickness in psql, at its default
   isolation, while a remake reserves it. Both are saved. Canceling that remake, or marking a defect
   in its piece, then gets 500 until the sheet is corrected back. The routes alone never did this.

The owner has already accepted these, which still hold: a mistyped cut or defect is final, so a cut
with its sides swapped has a defect miss its panel. A finish with a doubled or invisible space hides
its offcuts, though that can now be corrected. A remake may reserve a piece that was cut for a panel
and isn't yet recorded as one. A manager can keep another account's token after losing their own.
