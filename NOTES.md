# Notes

## Open questions
SPEC.md leaves these open. Each has the answer that the package gives today.

- **What does a candidate rank?** Kinds of place, such as "sunny plot" or "Monday class". A place
  that's given no kind is a kind of its own, so single places can be ranked too.
- **Does declining or missing a deadline cost a candidate their position?** No. It only costs them
  that place, until someone has held it or it has been closed and opened again.
- **Is a candidate skipped if they leave before the deadline?** No. They're skipped only if they
  can't be reached at the moment of the offer, and an absence doesn't extend a deadline.
- **Does a place wait for a candidate who's considering another offer?** No. They're skipped, even
  if they rank the new place higher.
- **Where does a holder wait for an upgrade?** At the position that they joined at.

## Rules that must always hold
1. A place has at most one holder or open offer, and never both.
2. A candidate has at most one open offer, and holds at most one place.
3. Nobody loses a held place by declining an upgrade, or by not answering.
4. A candidate who's skipped keeps their position.
5. A place is offered to the first eligible candidate, and everyone ahead of them gets a reason.
6. An offer can be accepted until its deadline, and never afterward.
7. No open place stands empty while someone is eligible for it, so an upgrade passes the old one on.
