# Notes

## Open questions about the spec

None.

## Rules that must always hold

1. No wood appears or vanishes: the two pieces and the blade's width add up exactly to the
   dimension that was cut.
2. Every piece is shown where it really lay in its sheet, and no piece is cut up twice. Nothing
   moves or resizes a piece, not even a correction.
3. A piece is condemned if its own rectangle overlaps a defect, and only then, whatever its sheet is
   corrected to. The inspector is told every panel and cabinet that this affects.
4. A replacement is never taken from a piece that's been cut up or thrown away, or that's now
   reserved or a panel. So a piece is never promised to two remakes, of either kind, even if they're
   asked for at once.
5. However often a panel is remade, its replacement is sound and matches the panel's first piece, as
   that piece's sheet then stands. It has that finish and thickness, its grain runs the same way,
   it's large enough when it's reserved, and it's exactly that size when it's fitted. A planned
   remake may reserve a condemned piece, and then it's the place, and the piece that's finally
   fitted, that are sound.
6. No flawed offcut is taken while a sound one would do, and no sheet is opened while an offcut has
   room, or without being asked for. Within each of those three groups, no larger piece is taken
   while a smaller one would do.
7. An account has at most one token that works. One that's been replaced does nothing more, even in
   a request that was still arriving. Only a request whose work had already begun is finished.
8. Recording a plan's cuts just as they're given always ends with a sound piece of the panel's size
   and grain, at the place, unless a defect is marked there meanwhile.
9. A sheet and all of its pieces always show the same finish, thickness and grain.
10. No request changes an open remake's `cut_to`.
11. An open remake can always be canceled, and if a cut comes with that, its piece is never offered
    at the old size.

## Other rules

### Sheets, cuts and defects

- A finish is kept in lower case, without spaces at its ends, and "Weiß" becomes "weiss". There's
  no fixed list, so "black  oak", with two spaces, is a finish of its own. Labels and names are
  compared exactly.
- No two sheets share a label, no two cabinets a name, and no two of one cabinet's panels a name.
- A label, a finish or a name has 1 to 100 characters as it's typed. A defect's note has up to
  1,000, and is empty if it's left out.
- The blade's width is more than 0. A size with over three places is refused, so a 3/32 inch blade
  (2.38125 mm) has to be rounded.
- A defect has to lie within its sheet, and may be marked before or after the sheet is cut. It
  doesn't condemn a piece whose edge it only touches, or any piece if it's wholly in a blade's path.
- A condemned piece may be cut, and each side is then judged by its own rectangle.

### Remakes

- A panel has one open remake at a time, of either kind, and asking for another gets
  `already_remaking`. That remake goes on even if a correction makes the fitted piece right again.
- A remake may reserve a piece that was cut for a panel and isn't yet recorded as one, or a piece
  that's been taken out of a cabinet. If that's a whole sheet, it still needs `open_sheet`.
- Of a cut's two sides, the first counts as the older.
- When a planned remake's piece is cut through its place, only the two sides are searched for a new
  one, and not the rest of the shelf.
- A plan keeps the `kerf` that it was asked for with, whatever blade a recorded cut had.
- A defect beside a plan's place leaves the plan as it is. The piece is still reserved, so it isn't
  among the report's offcuts.
- A cancel takes any cut that a shelved piece would, even one that leaves room for the panel.
- A remake gets `wrong_wood` for another finish or thickness, for too little wood with the grains in
  line, or for a place that lies the wrong way. That comes before `does_not_add_up`, `too_small` and
  `not_cut_to_size`.

### Corrections

- A sheet may be corrected any number of times. The values are checked and kept as a new sheet's
  are, so a null gets 400. What the sheet said before isn't kept, and its old label is free at once.
- `label_taken` comes before `remake_in_the_way`, whose message counts the remakes and names the
  oldest.
- An open remake that allows a correction keeps its piece, even if a smaller one would now do.
- One that already has the wrong wood is in the way of every correction of its two sheets, even of a
  label, unless that puts its wood right and keeps its `cut_to`. It can then go on.
- A closed remake's `cut_to` goes by the grains as they're now recorded, so a correction may turn
  it.
- Turning the grain doesn't make a square piece the wrong wood.

### Requests and accounts

- A body of nothing but spaces isn't empty, so it gets 400.
- Any manager can add a manager, or give any account but the admin's a new token. No route lists or
  removes accounts.
