# Notes

## Open questions about the spec
The spec doesn't describe the runtime. These are the choices made here, and a thinned program is
only safe on a runtime that agrees with them.
- **What does a barrier record?** Here it puts the whole old object on record until the next
  collection, whatever value was stored. That's what lets one barrier stand for several stores. A
  runtime that records single fields or cards, or that first looks at the value, can't combine them.
- **Can an allocation collect?** Here it can, so each `new` ends the youth of earlier objects, unless
  it's marked `nocollect`.
- **Is every object born young?** Here it is, however large it is.
- **Can another thread start a collection?** Not here. One only starts at a `new`, a `poll` or a call.
- **What's an instruction record?** Here it's one line of text, in the format that README.md gives.

## Rules that must always hold
1. A barrier is dropped only when it's unnecessary on every path.
2. Any call that might collect ends the assumption that an object is young, or is on record.
3. At each test collection, every link from old to young is on record, or the run fails and says
   which link isn't.
4. The thinned program does what the original does: the same output, the same heap and the same
   ending.
5. A run that finishes never pays for more barriers after thinning than before.
6. Every barrier that remains comes with the reason why.
