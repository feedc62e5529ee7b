# Notes

## Open questions
None.

## Rules that must always hold
1. An uncertain fact is one event, however many proofs use it. So is a choice, however often it's
   written or used: exactly one of its alternatives happens, with its own chance.
2. Repeating a rule changes no answer.
3. Every chance is the exact fraction that I'd get by adding up all the ways things could turn out,
   with the chances that I set and the rest as written. If that's too much work, the model is
   refused as too large, and I never get an estimate.
4. Impossible observations are reported as impossible, and merely unlikely ones never are. Once the
   rules' variables are filled in, that holds for a plain contradiction however hard the other
   observations and the queries are.
5. Water can't come from nowhere: a loop of rules proves nothing by itself.
6. An explanation really guarantees its query, has nothing to spare, and no likelier one is left
   out.
7. A chance that isn't 0 or 1 never reads as 0% or 100%.
8. A warning never changes an answer or an exit code.
9. No rule is accepted with a variable that's written once, unless it starts with `_`.
10. A refusal says that the chances alone fit just when they do.
11. A setting is never silently ignored: it's used and has its line in the report, or the run fails.
    It never mends or hides a mistake in the model, or takes the blame for one.

## Other rules

### The model
- A model needs at least one query or observation.
- An uncertain fact that's written twice is one event, and two different chances for it are a
  mistake. Two choices are only the same if even their alternatives with a chance of 0 are.
- A rule can't have a chance of its own, since repeating it would then be a second event.
- If a fact or an alternative is the head of rules too, its atom holds if either makes it. A query
  or an observation means the atom. An explanation or a fact that matters means the fact alone.
- A line, and so a comment, ends with LF, CR LF or CR.
- `not`, `query`, `observe` and `evidence` can't name a predicate. Numbers are just names, so `01`
  isn't `1`. A chance has at most 5,000 characters.
- A setting may have spaces around `/` and before `%`, but not inside a number or a name. It has no
  comment and no full stop.

### The report
- Answers come in the order of the queries, each once, and a query's instances in alphabetical
  order. If no instance can hold, the query itself is answered with 0.
- A fact or an alternative with a chance of 0 or 1 isn't uncertain, so it's in no explanation and
  never matters.
- An explanation that the observations rule out isn't listed, and a query that always or never holds
  has none. Equally likely ones come in a fixed order that has no meaning.
- A fact that the observations settle, or that makes no difference, isn't listed as mattering. Those
  with equal gaps are in alphabetical order, where a choice goes by the alternative on its first
  line. A choice's lines go from the highest answer to the lowest, with ties in alphabetical order.
- Alphabetical order is ASCII's: digits, then capitals, `_` and small letters.

### Which failure comes first
A run reports the first of these that it meets. Typo warnings come with answers, with impossible
observations and with a model that's too large, and never with a mistake or a wrong option.
1. A setting that can't be read, or is for a fact that's set already.
2. A mistake in the model as it's written, with the message that it gets without `--set`. The last
   two kinds are a loop through a `not`, even if a setting of 0 would break it, and then the first
   rule with a variable that's written once, even if the model is too large as well.
3. With `--set`, a model that's too large to look for such a loop as it's written. The run then
   fails just as it would without `--set`.
4. Any other setting that can't be used. If raising a chance from 0 makes a loop through a `not`,
   the message names each setting that raises one.
5. A model that's too large to fill in its rules' variables. Its observations get no verdict.
6. A plain contradiction: first one among facts and alternatives, and then an atom that's observed
   both ways.
7. Queries whose instances are too many to find.
8. Other impossible observations, or observations that are too large. If they're too much work in
   the order that suits the queries, they get the same steps again alone, to see if they're
   impossible.
9. An answer that's too large. If any part of one is, even an explanation, no answer is printed.

### Limits
- If a second order for the diagram's facts looks far better, the usual one gets a short try, the
  second a quarter of the steps, and then the usual one all of them. So it can only help a model to
  fit.

### Messages
- A mistake in an alternative is reported on that alternative's line, and a wrong total on the
  choice's first line.
- A warning gives the line of the name itself, which may be below the start of its statement. A name
  counts wherever it's written, in a query or an observation too, and each time that its file is
  given.
- For a plain contradiction, a rule can make an atom hold if all that it needs could hold, whatever
  it denies, and it doesn't need the atom itself.
- Impossible observations are narrowed down to a set that has none to spare. If that's too much
  work, all the observations are listed.
- If an atom is observed both ways but always holds, or never does, only the false observation is
  named. Finding that out gets two million steps, whatever the limit, and then both are named.
- A refusal that says that the chances alone fit never says "while answering". Any other is the one
  that a run with `--explanations 0 --facts 0` gives.
