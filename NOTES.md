# Notes

## Open questions about the spec

None.

## Rules that must always hold

1. No wood appears or vanishes: the two pieces and the blade's width add up exactly to the
   dimension that was cut.
2. Every piece is shown where it really lay in its sheet, and no piece is cut up twice. Nothing moves
   or resizes a piece, not even a correction.
3. A piece is condemned if its own rectangle overlaps a defect, and only then, whatever its sheet is
   corrected to. The inspector is told every panel and cabinet that this affects.
4. A replacement is never taken from a piece that's been cut up or thrown away, or that's now
   reserved or a panel. So a piece is never promised to two remakes, of either kind, even if they're
   asked for at once.
5. However often a panel is remade, its replacement is sound and matches the panel's first piece, as
   that piece's sheet then stands. It has that finish and thickness, its grain runs the same way, it's
   large enough when it's reserved, and it's exactly that size when it's fitted. A planned remake may
   reserve a condemned piece, and then it's the place, and the piece that's finally fitted, that are
   sound.
6. No flawed offcut is taken while a sound one would do, and no sheet is opened while an offcut has
   room, or without being asked for. Within each of those three groups, no larger piece is taken
   while a smaller one would do.
7. An account has at most one token that works. One that's been replaced does nothing more, even in
   a request that was still arriving. Only a request whose work had already begun is finished.
8. Recording a plan's cuts just as they're given always ends with a sound piece of the panel's size
   and grain, at the place, unless a defect is marked there meanwhile.
9. A sheet and all of its pieces always show the same finish, thickness and grain.
10. No request changes an open remake's `cut_to`.
11. An open remake can always be canceled, and if a cut comes with that, its piece is never offered
    at the old size.

## Other rules

- A defect that only touches a piece's edge, or lies wholly in a blade's path, doesn't condemn it.
- A defect has to lie within its sheet. It may be marked before or after the sheet is cut.
- Marking a defect starts no remake. Each is asked for.
- A sheet's size, a cut, a panel and a defect are final once they're recorded.
- A sheet's label, finish, thickness and grain may be corrected any number of times, and are checked
  and kept as a new sheet's are, so a null gets 400. A label that's given up is free at once. What
  the sheet said before isn't kept.
- A correction isn't refused for an open remake whose piece would still do, with the same `cut_to`.
  That remake keeps its piece, even if a smaller one would now do.
- A remake gets `wrong_wood` for another finish or thickness, for too little wood with the grains in
  line, or for a place that lies the wrong way. That comes before `does_not_add_up`, `too_small` and
  `not_cut_to_size`.
- Such a remake is in the way of every correction of its two sheets, even of a label, unless that
  puts its wood right and keeps its `cut_to`. It can then go on.
- A closed remake's `cut_to` goes by the grains as they're now recorded, so a correction may turn it.
- A correction that shows a finished remake to be wrong is accepted, and nothing points that panel
  out. A square piece whose grain is turned isn't wrong.
- A condemned piece may be cut, and each side is then judged by its own rectangle.
- A planned remake may use the sound part of a panel that's been taken out. If that was a whole
  sheet, it still counts as one, and needs `open_sheet`.
- A piece that was cut for a panel is an offcut until it's recorded as one, so a remake may reserve it.
- Of two offcuts with the same area, the older is picked. Of a cut's two sides, that's the first.
- An unplanned remake passes over a whole sheet, and an offcut with a defect anywhere in it, even if
  its sound part is large enough.
- A finish is kept in lower case, without spaces at its ends, and "Weiß" becomes "weiss". There's
  no fixed list, so "black  oak", with two spaces, is a finish of its own. Labels and names are
  compared exactly.
- No two sheets share a label, no two cabinets a name, and no two of one cabinet's panels a name.
- A label, a finish or a name has 1 to 100 characters as it's typed, and a defect's note up to 1,000.
- The blade's width is more than 0. A size with over three places is refused, so a 3/32 inch blade
  (2.38125 mm) has to be rounded.
- A panel has one open remake at a time, of either kind. Asking for another gets `already_remaking`,
  even if a correction has since made the fitted piece right.
- When an unplanned remake's piece is cut, the smaller side that still covers the panel stays
  reserved. If neither does, the cut is refused, and can be sent with a cancel instead.
- When a planned remake's piece is cut, the side that holds the place stays reserved. If the blade
  goes into the place, one of the two sides is chosen as at the start, and gets a new place. The rest
  of the shelf isn't looked at, and if neither side has room, the cut is refused.
- A cancel takes any cut that a shelved piece would, even one that leaves room for the panel.
- A plan keeps the `kerf` that it was asked for with, whatever blade a recorded cut had.
- A remake is finished only once its piece is exactly the panel's size. The old piece then goes on
  the shelf, condemned or sound as it was. If it's sound, it may be fitted again.
- A defect in a planned remake's place, or anywhere in an unplanned one's piece, spoils the remake
  and shelves the piece. The defect's report lists that remake, with its panel's id, and the panel's
  next remake has to be asked for.
- A defect elsewhere in a planned remake's piece changes neither the remake nor its plan. The piece
  is still reserved, so it isn't among the report's offcuts.
- A body of nothing but spaces isn't empty, so it gets 400.
- Every account may read everything, and do all but mark defects, correct sheets and manage
  accounts.
- Any manager can add a manager, or give any account but the admin's a new token. No route lists or
  removes accounts.
