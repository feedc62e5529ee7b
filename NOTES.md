# Notes

## Open questions
SPEC.md is a brief, so these were decided without the owner.
- **What is a "leading explanation"?** Here it's a smallest set of uncertain facts, each happening
  or not, that guarantees the query. Those that are likeliest given the observations lead.
- **Which facts "matter most"?** Here they're those with the widest gap between the query's chance
  with the fact and without it, given the observations. How likely the fact is doesn't count.
- **Is an uncertain fact that's written twice one event or two?** Here it's one, and two different
  chances for it are a mistake in the model.

## Rules that must always hold
1. An uncertain fact is one event, however many proofs use it.
2. Repeating a rule changes no answer.
3. Every chance is the exact fraction that I'd get by adding up all the ways things could turn out.
   If that's too much work, the model is refused as too large, and I never get an estimate.
4. Impossible observations are reported as impossible, and merely unlikely ones never are.
5. Water can't come from nowhere: a loop of rules proves nothing by itself.
6. An explanation really guarantees its query, has nothing to spare, and no likelier one is left out.
7. A chance that isn't 0 or 1 never reads as 0% or 100%.
