# Notes

## Open questions about the spec

- **Does every cut leave two pieces?** An offcut that's 1 mm too long has to be trimmed, and the
  blade turns that millimeter to dust. So either side of a cut may be given as 0, and then it makes
  no piece. The blade's width is then what the blade took, and the three numbers still add up.
- **Is a whole sheet an offcut?** We say no. If no offcut will do, the remake is refused, and
  somebody decides which new sheet to open. But then a panel that takes a whole sheet can't be remade
  from another of that size, since any cut leaves too little. A remake could be allowed to name a
  sheet.
- **Is a piece that was cut for a panel an offcut?** We say yes, until it's recorded as a panel, so a
  remake may reserve it first. The alternative is that operators say which sides are leftovers.
- **Does marking a defect start the remakes?** We say no, since the inspector may have more patches
  to mark. Each remake is asked for.
- **Does thickness count?** The spec names only finish and grain. We match thickness too.
- **Can a mistake be taken back?** The spec doesn't say, so a sheet, a cut, a panel and a defect
  are final once they're recorded. So a patch that's typed too large condemns good panels for good,
  and a cut with its sides swapped has defects name the wrong panels. A manager could be allowed to
  withdraw a defect, or a cut whose sides are unused.
- **Are finishes a fixed list?** We say no. So a slip such as "black  oak", with two spaces, is a
  finish of its own, and its offcuts are never offered for "black oak".
- **Are three places enough?** A 3/32 inch blade is 2.38125 mm, and is refused. The operator has to
  round it, and give the difference to a side.
- **Are managers trusted after they leave?** Any manager can add a manager, or take over any account
  but the admin's by giving it a new token. No route lists or removes accounts, so the only way to be
  sure that one is out is to give every account a new token.

## Rules that must always hold

1. No wood appears or vanishes: the two pieces and the blade's width add up exactly to the
   dimension that was cut.
2. Every piece is shown where it really lay in its sheet, and no piece is cut up twice.
3. A piece is condemned if its own rectangle overlaps a defect, and only then. The inspector is told
   every panel and cabinet that this affects.
4. A replacement is never taken from a piece that's been cut up, reserved, used as a panel or thrown
   away, even if two people ask at once.
5. A replacement is sound, has the panel's finish and thickness, and is large enough with its grain
   running the same way.
6. No larger offcut is taken while a smaller one would do.
7. An account has at most one token that works. One that's been replaced does nothing more, even in
   a request that was still arriving. Only a request whose work had already begun is finished.

## Other rules

- A defect that only touches a piece's edge, or lies wholly in a blade's path, doesn't condemn it.
- A defect has to lie within its sheet. It may be marked before or after the sheet is cut.
- A condemned piece may be cut, and each side is then judged by its own rectangle.
- Of two offcuts with the same area, the older is picked.
- An offcut with a defect anywhere in it is passed over, even if its sound part is large enough.
- A finish is kept in lower case, without spaces at its ends, and "Weiß" becomes "weiss". Labels and
  names are compared exactly.
- No two sheets share a label, no two cabinets a name, and no two of one cabinet's panels a name.
- A label, a finish or a name has 1 to 100 characters as it's typed, and a defect's note up to 1,000.
- The blade's width is more than 0.
- A panel has one open remake at a time.
- When a reserved piece is cut, the smaller side that still covers the panel stays reserved. If
  neither does, the cut is refused until the remake is canceled.
- A remake is finished only once its piece is exactly the panel's size. The old piece then goes on
  the shelf, still condemned.
- A defect in a reserved piece spoils its remake and shelves the piece. The defect's report lists
  that remake, with its panel's id, and the panel's next remake has to be asked for.
- Every account may read everything, and do all but mark defects and manage accounts.
