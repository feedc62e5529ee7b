# Notes

## Open questions
None.

## Rules that must always hold
1. An uncertain fact is one event, however many proofs use it.
2. Repeating a rule changes no answer.
3. Every chance is the exact fraction that I'd get by adding up all the ways things could turn out.
   If that's too much work, the model is refused as too large, and I never get an estimate.
4. Impossible observations are reported as impossible, and merely unlikely ones never are.
5. Water can't come from nowhere: a loop of rules proves nothing by itself.
6. An explanation really guarantees its query, has nothing to spare, and no likelier one is left out.
7. A chance that isn't 0 or 1 never reads as 0% or 100%.
8. A warning never changes an answer or an exit code.
9. No rule is accepted with a variable that's written once, unless it starts with `_`.
10. A refusal says that the chances alone fit just when they do.
11. Exactly one alternative of a choice happens, with its own chance, however often the choice is
    written or used. Rules 3, 4 and 6 hold with choices too.
12. With `--set`, every answer is exact for the chances that I set, and for the rest as written.
13. A setting is never silently ignored: it's used and has its line in the report, or the run fails.
14. Without `--set`, every answer is the one for the model as it's written.
15. A setting never mends or hides a mistake in the model, or takes the blame for one.
16. Once the rules' variables are filled in, a plain contradiction is reported as impossible,
    however hard the other observations and the queries are.

## Other rules
- An uncertain fact that's written twice is one event, and two different chances for it are a
  mistake in the model.
- A rule can't have a chance of its own, since repeating it would then be a second event.
- An atom can be an uncertain fact and the head of rules too, and holds if either makes it. A query
  or an observation means the atom. An explanation or a fact that matters means the fact alone. The
  same goes for an alternative, so rules can make the atoms of two alternatives hold together.
- A fact or an alternative with a chance of 0 or 1 isn't uncertain, so it's in no explanation and
  never matters.
- Two choices are only the same if they have the same alternatives, even those with a chance of 0.
- A mistake in an alternative is reported on that alternative's line, and a wrong total on the
  choice's first line.
- The lines of a choice that matters go from the highest answer to the lowest, with ties in
  alphabetical order. Among equal gaps, the choice is placed by the alternative on its first line.
- A fact that the observations settle, or that makes no difference, isn't listed as mattering. Those
  with equal gaps are in alphabetical order.
- An explanation that the observations rule out isn't listed, and a query that always or never holds
  has none. Equally likely ones come in a fixed order that has no meaning.
- Answers come in the order of the queries, each once, and a query's instances in alphabetical
  order. If no instance can hold, the query itself is answered with 0.
- Impossible observations are narrowed down to a set that has none to spare. If that's too much
  work, all the observations are listed.
- A plain contradiction is named before any other conflict, and one among facts and alternatives
  comes first. For that, a rule can make an atom hold if all that it needs could hold, whatever it
  denies, and it doesn't need the atom itself.
- If an atom is observed both ways but always holds, or never does, only the false observation is
  named. Finding that out gets two million steps, whatever the limit, and then both are named.
- Observations are judged before any query is, but after the rules' variables are filled in. A model
  that's too large by then is refused without a verdict on them. If they're too much work in the
  order that suits the queries, they get the same steps again alone, to see if they're impossible.
- If any part of any answer is too large, even an explanation, no answer is printed. If the model
  would fit with `--explanations 0 --facts 0`, the message ends by saying so, and never says "while
  answering". Otherwise it's the message that a run with those options gives.
- A variable that's written once is only reported if no other mistake is found, not even a loop
  through a `not`. The first such rule is reported, even if the model is too large as well.
- A warning gives the line of the name itself, which may be below the start of its statement. A name
  counts wherever it's written, in a query or an observation too, and each time that its file is given.
- An alternative can be set like any fact. The others in its choice stay as they're written, so
  settings that leave the choice's total at anything but 1 can't be used.
- A setting changes its fact or choice everywhere that it's written, in any file.
- A setting may have spaces around `/` and before `%`, but not inside a number or a name. It has no
  comment and no full stop.
- A setting that can't be read, or is for a fact that's set already, is refused before the model is
  read. Otherwise any mistake in the model comes first, with the message that it gets without
  `--set`. Neither comes with typo warnings.
- A loop through a `not` is a mistake even if a setting of 0 would break it. One that only arises
  once a chance of 0 is raised is a wrong option, and the message names each setting that raises one.
- Looking for such a loop in the model as it's written gets the same steps again. If they run out,
  the run fails as it would without `--set`, typo warnings and all, even if a setting is for a fact
  that the model doesn't state. There's no search if no predicate depends on itself through a `not`.
- Alphabetical order is ASCII's: digits, then capitals, `_` and small letters.
- A model needs at least one query or observation.
- A line, and so a comment, ends with LF, CR LF or CR.
- `not`, `query`, `observe` and `evidence` can't name a predicate. Numbers are just names, so `01`
  isn't `1`. A chance has at most 5,000 characters.
