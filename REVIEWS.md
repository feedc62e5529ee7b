# Reviews

## 2027-01-09, at 2333ccd

I found one bug, which is a needless refusal. I saw no wrong chance and no crash.

### What I tried
- 20,000 random models, with choices, `not`, loops, repeats, observations and settings, against a
  brute-force solver of my own. The exit codes, chances, explanations, rankings and conflicts agreed.
- About 30 odd settings, 5,000 damaged models, a file cut short at each byte, a file given twice and
  through a link, a report piped back in, and closed or full streams.
- About 110 larger models: trees, rivers, sensors, long choices and fractions, 200,000 rules or
  queries, and 10,000 facts in one answer. At the default limit, each ended within 7 seconds.

### Bug: a tree of 70 tributaries is refused as too large
```sh
{ awk 'BEGIN { for (i = 1; i <= 100; i++) print "1%::rain(" i "). 90%::open(" i ", " int(i / 2) ")." }'
  echo 'reach(X, Y) :- open(X, Y).'
  echo 'reach(X, Z) :- reach(X, Y), open(Y, Z).'
  echo 'flood :- rain(X), reach(X, 0). query flood.'
} | tmp/main
```
**The right answer** is `flood: about 40.13%`, at once. README.md says that shape matters more than
size, and that "a tree of 1,000 tributaries takes a moment". This is such a tree, with one query, no
shared cause and a textbook rule for paths. If the second rule is written as
`reach(X, Z) :- open(X, Y), reach(Y, Z).`, which means the same, the program gives that answer in
under 0.01 s, and does 1,000 tributaries in 0.1 s. I checked its fraction by another method.

**The program** exits with 4 after 6 s and 1.6 GB: "it ran out of steps while answering flood". So it
does with `-e 0 -f 0`, and with `reach(X, Z) :- reach(X, Y), reach(Y, Z).` as the second rule. With
70 tributaries it's refused while ranking the facts. With 150, even `--limit 100 -e 0 -f 0` is
refused, after 34 s.

### For the owner to decide
I saw each of these too. None breaks a rule outright, and most look deliberate.

1. **A setting can mend a loop through `not`, if the model is too large as it's written.** Take
   `n(0).` to `n(999).`, and `0.5::storm. pair(X, Y) :- storm, n(X), n(Y). flood :- storm, not flood.
   query flood.` With `--set storm=0` it prints `flood: 0% (0)` and no warning. Add `--limit 100`,
   and it exits with 1 for the loop. NOTES.md allows this, but the ticket makes no exception. With
   `flood :- not flood.`, an unused `0::spare.` and `--set spare=1` as well, it exits with 2 and
   blames `spare=1` for a loop that was there all along.
2. **A variable that loses its capital in a rule's head gets no warning.** In `0.1::storm.
   0.9::holds(docks). channel(river, docks). wet(river) :- storm. wet(place) :- wet(From),
   channel(From, Place), not holds(Place). query wet(docks).` the answer is 0%, and with
   `wet(Place)` it's 1%. README.md's list of unnoticed typos doesn't have this one.
3. **A setting of 0 can drop a district from the report.** In examples/basin.chances with
   `query flooded(Place).`, `--set 'channel(river, docks, south_gate)=0'` leaves no line for the
   docks. Someone who's comparing repairs might expect 0%.
4. **A plain contradiction can be reported as "too large".** `observe storm. observe not storm.`
   exits with 3. Add `observe wet(5).` about 30 places that are all linked, as in test/large.sh, and
   it exits with 4 and advises a higher limit.
5. **Repeating a rule with its conditions in another order can get a model refused.** With `n(0).` to
   `n(599).`, `0.5::a.` and `query p(1, 2).`, either of `p(X, Y) :- n(X), n(Y), a.` and
   `p(X, Y) :- a, n(X), n(Y).` gives 50%. Both together exit with 4.
6. **The order of arguments can decide what fits.** 5,000 lines like `1/2::state(g1, broken).
   fails(g1) :- state(g1, broken).`, with only `query fails(g1).`, are refused while filling in
   variables. With `state(broken, g1)` they're answered at once. `--limit 30` is enough too.

## 2027-01-09, at e2d1f3b

A second look at the same code. I found one more needless refusal, and saw no wrong chance and no
crash. The bug above is still open.

### What I tried
- 10,000 random models with up to 14 layers of rules, up to 20 rules for an atom and long lists of
  conditions, against truth tables of my own. Each printed fraction and percentage was right, and
  repeating and shuffling the rules changed no byte of a report.
- About 22,000 one-character typos in the two examples and a third model, looking for those that
  change an answer with no message.
- About 220 larger models: README.md's trees, sensors and power supplies written in other ways,
  weather from day to day, counting broken pumps, chains of 300,000 rules and 100,000 explanations.
  At the default limit, each ended within 10 seconds.

### Bug: a river of 25 gates is refused as too large if their sensors are grouped
```sh
{ awk 'BEGIN { for (i = 1; i <= 25; i++) print "2%::jammed(" i "). 95%::works(" i ").",
    "1%::rain(" i "). next(" i ", " i + 1 "). zone(" i ", " int((i - 1) / 5) ")." }'
  echo 'wet(X) :- rain(X). wet(Y) :- wet(X), next(X, Y), jammed(X). query wet(26).'
  echo 'alarm(G) :- jammed(G), works(G). siren(Z) :- zone(G, Z), alarm(G).'
  echo 'warned :- siren(_). observe not warned.'
} | tmp/main
```
**The right answer** is `wet(26): about 0.00102%`, at once. This is one straight river with no shared
cause, where each five gates have a siren and none has sounded. README.md says that "a sensor on each
gate adds little". With `warned :- alarm(_).`, which means the same, the program gives that answer in
0.1 s, and I checked its fraction by another method. It also answers the very same rules in about
0.1 s if the river is longer, with 41 or 300 gates.

**The program** exits with 4 after 6 s and 1.6 GB: "it ran out of steps while weighing the
observations". So it does with `-e 0 -f 0`, and with 40 gates. With 20 it's refused while ranking the
facts. With 30, even `--limit 100 -e 0 -f 0` is refused, after 36 s. Two other ways to say that no
alarm has sounded are refused at 25 gates too:
- `quiet :- not alarm(1), not alarm(2), …, not alarm(25). observe quiet.`
- `heard(Y) :- next(X, Y), alarm(X). heard(Y) :- heard(X), next(X, Y). observe not heard(26).`

### For the owner to decide
I saw each of these too. None breaks a rule. The first three change an answer with no warning, and
README.md's list of unnoticed typos doesn't have them. examples/basin.chances gives about 0.1196%.

7. **A comma for a full stop, or the reverse, can change an answer many times over.** In the basin,
   end `no_power :- mains_cut, generator_fails` with a comma. The next fact, after a blank line and a
   comment, becomes a condition, and the answer is 0.012%. Write `channel(_, _, Defense). no_power.`
   in the first `fails` rule, and `no_power` becomes certain, so the answer is 10%.
8. **An observation that's written like a fact is ignored.** Adding `observe storm.` to the basin
   gives about 1.196%. `observed(storm).` and `observe_storm.` leave it at 0.1196%, and only the
   missing "Given" line shows it. `evidence(storm).` is refused for just this reason.
9. **A full stop for a choice's `;` makes two independent facts.** `0.8::ebb; 0.2::high_tide.
   flood :- high_tide, not ebb. query flood.` gives 20%, and with `ebb.` it gives 4%.
10. **A comma in a name drops a fact.** `3%::jammed(south,gate).` in the basin gives about 0.1079%,
    with no warning, though nothing else uses `jammed` with two arguments. README.md names this gap.
11. **Each answer pays for every observation, even an unrelated one.** Take 1,000 independent gates,
    each with a sensor that's been observed, and `query jammed(G).` Each answer depends on three
    facts, but the model is refused, even with `-e 0 -f 0`. With 300 gates only the chances fit.
