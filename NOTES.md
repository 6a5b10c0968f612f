# Notes

## Open questions about the spec
- **How long is a long run, or a steady drift?** We use the usual Nelson rules: beyond three sigma,
  nine bags on one side, six bags rising or falling. On a stable line they raise a false alert about
  once in 150 bags, which may be too often for a fast one.
- **Is the limit on light bags a count or a share?** It's a count for the lot, as the spec words it,
  so it doesn't grow with the size of the lot.
- **Do new acceptance limits apply to a lot that's being packed?** No. A lot keeps the limits that
  its product had when it was opened.
- **What is excess measured from?** From the label weight, bag by bag, and a light bag doesn't
  cancel a heavy one. Scales are taken to send net weights.
- **Can a wrong reading be taken back?** Not today. Every bag that's accepted counts for good.

## Rules that must always hold
1. Control limits come only from the baseline that the quality manager chose. No later bag moves
   them.
2. A lot passes only if both its average and its count of light bags meet the limits.
3. A run or a drift is never counted across a product change.
4. Every bag that a scale was told is saved counts exactly once in its lot's figures.
5. A closed lot's figures and verdict never change.
6. Only the quality manager chooses baselines and acceptance limits, and only scales add bags.
7. A head isn't blamed when the other heads moved with it, nor the line when they stayed put.
