# Reviews

## 2027-01-09, at 2333ccd

I found one bug, which is a needless refusal. I saw no wrong chance and no crash.

### What I tried
- 20,000 random models, with choices, `not`, loops, repeats, observations and settings, against a
  brute-force solver of my own. The exit codes, chances, explanations, rankings and conflicts agreed.
- About 30 odd settings, 5,000 damaged models, a file cut short at each byte, a file given twice and
  through a link, a report piped back in, and closed or full streams.
- About 110 larger models: trees, rivers, sensors, long choices and fractions, 200,000 rules or
  queries, and 10,000 facts in one answer. At the default limit, each ended within 7 seconds.

### Bug: a tree of 70 tributaries is refused as too large
```sh
{ awk 'BEGIN { for (i = 1; i <= 100; i++) print "1%::rain(" i "). 90%::open(" i ", " int(i / 2) ")." }'
  echo 'reach(X, Y) :- open(X, Y).'
  echo 'reach(X, Z) :- reach(X, Y), open(Y, Z).'
  echo 'flood :- rain(X), reach(X, 0). query flood.'
} | tmp/main
```
**The right answer** is `flood: about 40.13%`, at once. README.md says that shape matters more than
size, and that "a tree of 1,000 tributaries takes a moment". This is such a tree, with one query, no
shared cause and a textbook rule for paths. If the second rule is written as
`reach(X, Z) :- open(X, Y), reach(Y, Z).`, which means the same, the program gives that answer in
under 0.01 s, and does 1,000 tributaries in 0.1 s. I checked its fraction by another method.

**The program** exits with 4 after 6 s and 1.6 GB: "it ran out of steps while answering flood". So it
does with `-e 0 -f 0`, and with `reach(X, Z) :- reach(X, Y), reach(Y, Z).` as the second rule. With
70 tributaries it's refused while ranking the facts. With 150, even `--limit 100 -e 0 -f 0` is
refused, after 34 s.

### For the owner to decide
I saw each of these too. None breaks a rule outright, and most look deliberate.

1. **A setting can mend a loop through `not`, if the model is too large as it's written.** Take
   `n(0).` to `n(999).`, and `0.5::storm. pair(X, Y) :- storm, n(X), n(Y). flood :- storm, not flood.
   query flood.` With `--set storm=0` it prints `flood: 0% (0)` and no warning. Add `--limit 100`,
   and it exits with 1 for the loop. NOTES.md allows this, but the ticket makes no exception. With
   `flood :- not flood.`, an unused `0::spare.` and `--set spare=1` as well, it exits with 2 and
   blames `spare=1` for a loop that was there all along.
2. **A variable that loses its capital in a rule's head gets no warning.** In `0.1::storm.
   0.9::holds(docks). channel(river, docks). wet(river) :- storm. wet(place) :- wet(From),
   channel(From, Place), not holds(Place). query wet(docks).` the answer is 0%, and with
   `wet(Place)` it's 1%. README.md's list of unnoticed typos doesn't have this one.
3. **A setting of 0 can drop a district from the report.** In examples/basin.chances with
   `query flooded(Place).`, `--set 'channel(river, docks, south_gate)=0'` leaves no line for the
   docks. Someone who's comparing repairs might expect 0%.
4. **A plain contradiction can be reported as "too large".** `observe storm. observe not storm.`
   exits with 3. Add `observe wet(5).` about 30 places that are all linked, as in test/large.sh, and
   it exits with 4 and advises a higher limit.
5. **Repeating a rule with its conditions in another order can get a model refused.** With `n(0).` to
   `n(599).`, `0.5::a.` and `query p(1, 2).`, either of `p(X, Y) :- n(X), n(Y), a.` and
   `p(X, Y) :- a, n(X), n(Y).` gives 50%. Both together exit with 4.
6. **The order of arguments can decide what fits.** 5,000 lines like `1/2::state(g1, broken).
   fails(g1) :- state(g1, broken).`, with only `query fails(g1).`, are refused while filling in
   variables. With `state(broken, g1)` they're answered at once. `--limit 30` is enough too.
