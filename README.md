# chances

`chances` works out how likely a district is to flood when its defenses can fail for the same
reason, as two gates on one power supply do. You write a model with uncertain facts, and with rules
about where water can pass. The command prints the exact chance of each thing that you ask about,
given what has been observed. It also shows the likeliest ways for it to happen, and the facts that
matter most. A cause that several flood routes share is counted once, so they aren't taken for
independent.

## A first run

You need Stet to build the command. [examples/basin.chances](examples/basin.chances) describes a
town behind two gates and a pump, and asks whether it floods. Run these from the top of the project:

    $ stet build -o tmp/chances
    $ tmp/chances examples/basin.chances --explanations 2 --facts 1
    flooded(old_town): about 0.1196% (149453/125000000)
      Leading explanations
        1. generator_fails, mains_cut, storm
           chance:     0.1% (1/1000)
        2. broken(pump), jammed(south_gate), storm
           chance:     0.012% (3/25000)
      Facts that matter most
        1. mains_cut
           with it:    about 2.016% (31497/1562500)
           without it: 0.01976% (247/1250000)

- The first line is the **answer**. The fraction is exact, and the percentage says if it isn't.
- An **explanation** is a set of uncertain facts, each happening or not, that guarantees the query
  and has nothing to spare. The likeliest come first. They overlap, so their chances don't add up.
- The **facts that matter most** have the widest gap between the answer with them and without them.
  "Without it" takes away only the fact, so a gate that a rule can also jam may still jam.

You get three explanations and three facts unless you ask otherwise, and `-e` and `-f` are short for
those options. Several files make one model, and `-`, or no file at all, is standard input. So you
can add today's observations without editing the model. Every chance then takes them into account.

    $ echo 'observe flooded(docks).' | tmp/chances examples/basin.chances - -e 0 -f 0
    Given: flooded(docks)
      The chance of observing that was 0.397% (397/100000)

    flooded(old_town): about 28.18% (2797/9925)

The command exits with 0 for answers, 1 for a mistake in the model, 2 for a wrong option or a failed
read or write, 3 for impossible observations, and 4 for a model that's too large. To make a build
that you can hand to others, run `stet release -o out/chances`, which also runs the proofs and
tests.

## Writing a model

    # A comment.
    channel(river, docks).          # A certain fact.
    0.1::storm.                     # An uncertain fact. 1/10 and 10% mean the same.
    0.97::holds(docks).
    0.8::ebb; 0.2::high_tide.       # A choice: exactly one of these happens.
    flooded(river) :- storm.        # A rule: its head holds if all the conditions after :- do.
    flooded(To) :- flooded(From), channel(From, To), From != To, not holds(To).
    observe storm.                  # Or: observe not storm.
    query flooded(Place).           # Answers for each place that can flood.

- A statement such as `flooded(docks)` is an *atom*, and `flooded` is its *predicate*.
- Names are made of ASCII letters, digits and `_`. A variable starts with a capital or `_`, and `_`
  alone matches anything. Facts and observations have no variables.
- Different uncertain facts are independent. To link two things, derive both from a shared fact.
- Rules can be recursive, and water can go in circles, but nothing may depend on itself through a
  `not`. A variable in a rule's head, or with `not` or `!=`, has to be in a plain condition too.
- A run begins by *filling in* the rules' variables with every value for which a rule might apply.

### Choices

A choice is two or more alternatives, separated by `;`, of which exactly one happens. Each is a fact
with a chance and no variables, and the chances add up to exactly 1. This one is from
[examples/town.chances](examples/town.chances):

    90%::stage(low); 9%::stage(high); 1%::stage(extreme).

- A choice is independent of other choices and facts. Written again, in any order or file, it's
  still one event. But an alternative can't be written twice in its choice, or also as a fact by
  itself, or also in a choice with other alternatives or chances.
- Rules, queries, observations and typo warnings treat an alternative like any fact, and a rule can
  make its atom hold too. One with a chance of 0 never happens, and one with 1 is certain.
- `observe not stage(low).` leaves 90% for high and 10% for extreme. Ruling out all three stages is
  impossible, and so is observing two, unless a rule can make one of them hold.
- An explanation names at most one alternative of each choice, and never with `not`. So if a jammed
  gate floods the town at two stages, that's two explanations. If it does so at every stage whose
  chance isn't 0, that's one, with no stage in it.
- A choice takes one place among the facts that matter most, with a line for each alternative that
  the observations allow. Its gap is its highest answer minus its lowest.

      1. one of these
         with stage(extreme): 31.4% (157/500)
         with stage(high): 2% (1/50)
         with stage(low): 0% (0)

## Trying another chance

To see what a repair would do, `--set FACT=CHANCE` gives a fact another chance for one run. You can
give it several times. The report starts with a line for each setting, and the rest is what a copy
of the model would give if that chance were edited in it, wherever it's written.

    $ tmp/chances examples/town.chances --set 'jammed(gate)=0.5%' -e 0 -f 0
    Set: jammed(gate) to 0.5% (1/200), from 2% (1/50)

    flood: 0.3485% (697/200000)

- The fact and the chance are written as in a model, and spaces around their parts don't matter.
- Any fact that the model states can be set, even a certain one or one with a chance of 0. A rule
  that makes its atom hold still does.
- An alternative can be set too. The others stay as they're written, so set enough of them that the
  choice still adds up to 1, as in `--set 'stage(low)=80%' --set 'stage(high)=19%'`.
- A setting of 0 can drop a district from the answers to `query flooded(Place).`, since that only
  lists the places that can still flood. To see its 0%, ask for it by name: `query flooded(docks).`
- A setting that can't be used is a wrong option, and the message names it and says why. That's one
  that can't be read, has a variable or a chance over 1, is for a fact that the model doesn't state
  or that's set already, leaves a choice's total at anything but 1, or raises a chance from 0 so
  that something depends on itself through a `not`.
- A setting doesn't mend a mistake in the model, and doesn't count as writing a name for the typo
  warnings.

## Typos

A typo can make a district look safer than it is, so the command looks for three kinds.
- A name that no fact or rule defines is refused. `0::jammed(spare).` defines one without making it
  hold.
- A variable that's written just once in a rule is refused, unless it starts with `_`. Write `_` or
  `_From` if any value will do.
- The name of a predicate or a constant gets a warning if it's written just once in the whole model,
  and is one slip from another name of four or more characters. A slip is one character added,
  dropped or changed, or two neighbors swapped, where none of them is a digit. The model is still
  answered as it's written. If you meant the name, write it a second time, outside a comment, and
  the warning goes away. Repeating its fact or rule does that, and changes no answer.

      chances: basin:8: warning: pmup is written only here. Did you mean pump?

These typos get no warning, and can change an answer:
- A typo that's made twice, or that gives another name in the model, or another variable in the
  rule.
- A typo in a name of fewer than four characters (`wte` for `wet`), one with a digit (`gate2` for
  `gate1`), or two slips in one name (`pmpu` for `pump`).
- A variable in a query, as in `query wet(Docks).`, or one that starts with `_`.
- A variable that loses its capital in a rule's head, as in `wet(place) :- …` for `wet(Place) :- …`.
- A comma for a full stop, which makes the next fact a condition, or a full stop for a comma, which
  makes a condition a certain fact.
- `observed(storm).` for `observe storm.` That's just another fact, so check the "Given" line.
- A full stop for a choice's `;`, which makes the alternatives independent facts.
- A wrong chance, arguments in the wrong order, or a fact or a rule's head with too many or too few.

## Impossible observations

If the observations can't all be true, the command names some that conflict, and answers nothing.
Once the variables are filled in, a *plain contradiction* is reported at once, whatever else is
observed or asked. That's an atom that's observed both ways, or observations that can't all be true
and are only of facts or alternatives that no rule can make hold. A deeper contradiction, which
takes the rules to see, can still be refused as too large.

## If a model is too large

The command never estimates. It counts its work in steps, and refuses a model that takes more than
20 million, with a message that says where it stopped. These are the things to try:
1. If the message ends with "The chances alone fit", use `--explanations 0 --facts 0`.
2. Raise the limit. `--limit 100` allows 100 million steps, with time and memory to match. At the
   default, the slowest models that were measured took 7 to 13 seconds and up to 1.7 GB. A refusal
   can take about twice that long.
3. Ask one query at a time, since queries that are too large together may fit alone. Near the limit,
   even the names of things can decide.
4. Remove a rule that repeats another with its conditions in a different order. It changes no
   chance, but it takes its steps again, and so can get a model refused.

No limit helps if one answer depends on more than 10,000 uncertain facts. There a choice counts as
one fewer than its alternatives that can happen.

Shape matters more than size. This is what fits the default limit:
- **Trees and grids.** A tree of 1,000 tributaries takes a moment, whether its paths are written
  from either end or from both. A grid fits up to about 12 by 12, or 5 by 5 if it flows both ways (6
  by 6 if its places are numbered row by row).
- **Shared causes.** Each cause that's shared all along a river doubles the work. So 300 districts
  fit with their gates spread over 10 power supplies, but not over 20.
- **Sensors.** A sensor on each gate adds little to one answer, even if the sensors are grouped
  under sirens or summed up in one rule. But each answer pays for every observation. With an
  observed sensor on each gate and `query jammed(G).`, 100 gates fit, 200 need `-e 0 -f 0`, and
  1,000 are refused.
- **Choices.** About a second is enough for 100 districts whose gates can break at four of five
  river stages, for 5,000 gates in a row with three states each, or for a wall that can break at
  each of 1,000 levels. If no stage is calm, those 100 districts only fit with `--explanations 0`.
- **Settings.** If a predicate depends on itself through a `not`, as in
  `on(spare) :- not on(main).`, a run with `--set` fills in the variables twice, and each time gets
  the whole limit. The first is for the model as it's written, so a setting can't make that part
  fit.

## What's proved, and what's only tested

"Proved" means that Stet has checked it for every possible model, relying on its own big integers
and collections. The proofs of the results start from the model with its variables filled in, and
end before the report is written. For such a model, with or without choices, these are proved:
- Each answer, and the chance of the observations, is exactly the fraction from adding up all the
  ways that things can turn out. A fact is one event however many rules use it, and exactly one
  alternative of a choice happens, with its own chance.
- A loop of rules makes nothing hold by itself, and repeating a rule doesn't change what holds.
- Impossible observations never get an answer. Those that are named as impossible really can't all
  be true, and an atom that's observed both ways is never called too large.
- Each explanation guarantees its query, has nothing to spare and has its exact chance. Each fact or
  choice that matters has its exact answers. No likelier explanation is left out unless the
  observations rule it out, and no wider gap is.
- A refusal only says that the chances alone fit if they were worked out within the same limit.

It's also proved that a setting changes its own fact's chance and nothing else, and is never
dropped, that a rule is refused if it has a variable that's written once and doesn't start with `_`,
and that a chance is only rounded to 0% or 100% if it's 0 or 1.

The rest is only tested, much of it on random models against a solver that tries every possibility:
- Reading a model and its settings, listing a rule's variables and filling them in, and finding the
  places or other values that a query asks about.
- Finding the other mistakes, loops through a `not`, typos and settings that can't be used.
- That every plain contradiction among facts is found, and that a conflict has none to spare.
- Writing the report, with its order and its lowest terms, and the messages and exit codes.
- That a model gets an answer at all, and not a crash or a needless refusal. Time and memory were
  measured by hand.

A few things that the proofs need are checked on every run, such as that each choice that's used
adds up to 1. If one were false, the run would stop instead of giving a wrong answer.

## Working on the code

`stet prove --thorough` runs the proofs, and `stet test --thorough --scripts` runs the tests.
[NOTES.md](NOTES.md) has the rules that must always hold, and the finer ones that this page leaves
out.

- src/main.stet reads and prints. src/solve.stet takes a model through the stages, and decides which
  failure comes first. src/attempts.stet decides what's tried after a refusal, and src/solver.stet
  makes one attempt, by gathering each query's proofs into a decision diagram.
- src/promises.stet says just what's proved of the results, and src/outcomes.stet what the rules
  mean.
- A module's tests are beside it. Those of the whole command are in src/main.tests and, by subject,
  in src/command/. The scripts in test/ run the largest models. slow/every_size.sh, which you run by
  hand, tries a river of up to 300 gates and a tree of up to 1,000 tributaries at every size.
