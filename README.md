# chances

A probabilistic logic language that combines overlapping proofs exactly, so flood routes that
depend on the same gate or pump aren't treated as independent. The command gathers every proof of a
query into a decision diagram, and prints its exact chance given any observations, its leading
explanations and the uncertain facts that matter most.

Build it with `stet release -o out/chances`, and try [the example](examples/basin.chances):

    $ out/chances examples/basin.chances --explanations 2 --facts 1
    flooded(old_town): about 0.1196% (149453/125000000)
      Leading explanations
        1. generator_fails, mains_cut, storm
           chance:     0.1% (1/1000)
        2. broken(pump), jammed(south_gate), storm
           chance:     0.012% (3/25000)
      Facts that matter most
        1. mains_cut
           with it:    about 2.016% (31497/1562500)
           without it: 0.01976% (247/1250000)

Several files make one model, and `-`, or no file at all, is standard input:

    $ echo 'observe flooded(docks).' | out/chances examples/basin.chances - -e 0 -f 0
    Given: flooded(docks)
      The chance of observing that was 0.397% (397/100000)

    flooded(old_town): about 28.18% (2797/9925)

It exits with 0 for answers, 1 for a mistake in the model, 2 for a wrong option or a failed read or
write, 3 for impossible observations, and 4 for a model that's too large.

## The language

    # A comment.
    channel(river, docks).          # A certain fact.
    0.1::storm.                     # An uncertain fact. 1/10 and 10% mean the same.
    0.97::holds(docks).
    0.8::ebb; 0.2::high_tide.       # A choice: exactly one of these happens.
    flooded(river) :- storm.        # A rule. Rules can be recursive, and water can go in circles.
    flooded(To) :- flooded(From), channel(From, To), From != To, not holds(To).
    observe storm.                  # Or: observe not storm.
    query flooded(Place).           # Answers for each place that can flood.

- Names are made of ASCII letters, digits and `_`. A variable starts with a capital or `_`, and `_`
  alone matches anything. Facts and observations have no variables.
- Different uncertain facts are independent. To link two things, derive both from a shared fact.
- A variable in a rule's head, or with `not` or `!=`, has to be in a plain condition too. Nothing
  may depend on itself through a `not`.

## Choices

A choice is two or more alternatives, separated by `;`, of which exactly one happens. Each is a fact
with a chance and no variables, and the chances add up to exactly 1. This is from
[another example](examples/town.chances):

    90%::stage(low); 9%::stage(high); 1%::stage(extreme).

- A choice is independent of other choices and facts. Written again, in any order or file, it's
  still one event. But an alternative can't be written twice in its choice, or also as a fact by
  itself, or also in a choice with other alternatives or chances.
- Rules, queries, observations and typo warnings treat an alternative like any fact, and a rule can
  make its atom hold too. One with a chance of 0 never happens, and one with 1 is certain.
- `observe not stage(low).` leaves 90% for high and 10% for extreme. Ruling out all three stages is
  impossible, and so is observing two, unless a rule can make one of them hold.
- An explanation names at most one alternative of each choice, and never with `not`. So if a jammed
  gate floods the town at two stages, that's two explanations. If it does so at every stage whose
  chance isn't 0, that's one, with no stage in it.
- A choice takes one place among the facts that matter most, with a line for each alternative that
  the observations allow. Its gap is its highest answer minus its lowest.

      1. one of these
         with stage(extreme): 31.4% (157/500)
         with stage(high): 2% (1/50)
         with stage(low): 0% (0)

## Trying another chance

`--set FACT=CHANCE` gives a fact another chance for one run, and can be given several times. The
report starts with a line for each setting. The rest is what a copy of the model would give if that
chance were edited in it, wherever it's written.

    $ out/chances examples/town.chances --set 'jammed(gate)=0.5%' -e 0 -f 0
    Set: jammed(gate) to 0.5% (1/200), from 2% (1/50)

    flood: 0.3485% (697/200000)

- The fact and the chance are written as in a model, and spaces around their parts don't matter.
- Any fact that the model states can be set, even a certain one or one with a chance of 0. A rule
  that makes its atom hold still does.
- So can an alternative. The others stay as they're written, so set enough of them that the choice
  still adds up to 1: `--set 'stage(low)=80%' --set 'stage(high)=19%'`.
- A setting that can't be used is a wrong option, and the message names it and says why. That's one
  that can't be read, has a variable or a chance over 1, is for a fact that the model doesn't state
  or that's set already, leaves a choice's total at anything but 1, or raises a chance from 0 so
  that something depends on itself through a `not`.
- A setting doesn't mend a mistake in the model, and doesn't count as writing a name for the typo
  warnings. If a predicate depends on itself through a `not`, as in `on(spare) :- not on(main).`,
  there may be a loop, so the variables are filled in twice: as the model is written, and with the
  settings. Each time can take all the steps that `--limit` allows. If they run out the first time,
  the model is refused as too large, as it is without `--set`.

## Typos

- A name that no fact or rule defines is refused. `0::jammed(spare).` defines one without making it
  hold.
- A variable that's written just once in a rule is refused, unless it starts with `_`. Write `_` or
  `_From` if any value will do.
- The name of a predicate or a constant gets a warning if it's written just once in the whole model,
  and is one slip from another name of four or more characters. A slip is one character added,
  dropped or changed, or two neighbors swapped, where none of them is a digit. The model is still
  answered as it's written. If you meant the name, write it a second time, outside a comment, and
  the warning goes away. Repeating its fact or rule does that, and changes no answer.

      chances: basin:8: warning: pmup is written only here. Did you mean pump?

These typos can still change an answer unnoticed:
- One that's made twice, or that gives another name in the model, or another variable in the rule.
- One in a name of fewer than four characters (`wte` for `wet`), one with a digit (`gate2` for
  `gate1`), or two slips in one name (`pmpu` for `pump`).
- A variable in a query, as in `query wet(Docks).`, or one that starts with `_`.
- A wrong chance, arguments in the wrong order, or a fact or a rule's head with too many or too few.

## Reading the answers

Every chance is given the observations. The fraction is exact, and the percentage says if it isn't.
- An **explanation** is a set of uncertain facts, each happening or not, that guarantees the query
  and has nothing to spare. The likeliest come first. They overlap, so their chances don't add up.
- The **facts that matter most** have the widest gap between the answer with them and without them.

## Too large

A model is refused if it takes more than 20 million steps. How long those take depends on the model
and the machine: the slowest that were measured took 7 to 13 seconds and up to 1.7 GB. `--limit 100`
allows 100 million, with time and memory to match. It's also refused if one answer depends on more
than 10,000 uncertain facts, where a choice counts as one fewer than its alternatives that can
happen. A refusal can take twice as long if it's for the observations, since they get a second try
without the queries, in case they're impossible.

Once the rules' variables are filled in, a plain contradiction is reported as impossible at once,
whatever else is observed or asked. That's an atom that's observed both ways, or observations that
can't all be true and are only of facts or alternatives that no rule can make hold. A deeper
contradiction, which takes the rules to see, can still be refused as too large.

The explanations and the facts that matter most use up steps too. If a model would fit without them,
the refusal ends with "The chances alone fit: use --explanations 0 --facts 0." If not, it says where
the chances alone stop. Finding out may take a second try, and so up to twice as long.

Shape matters more than size. A tree of 1,000 tributaries takes a moment, while a grid fits up to
about 12 by 12, or 5 by 5 if it flows both ways (6 by 6 if its places are numbered row by row). A
sensor on each gate adds little, even if the sensors are grouped under sirens or summed up in one
rule, and a tree's paths may be written from either end or from both. Each cause that's shared all
along a river doubles the work, so 300 districts fit with their gates spread over 10 power supplies,
but not over 20.

With choices, each of these takes about a second or less: 100 districts whose gates can break at
four of five river stages, 5,000 gates in a row with three states each, and a wall that can break at
each of 1,000 levels. The explanations are far more work if no stage is calm, so that each has its
own ways to flood every district. Those 100 districts then only fit with `--explanations 0`.

All the queries share one diagram, whose layout is a guess. So queries that are too large together
may fit one at a time, and near the limit even the names of things can decide. If a second layout
looks far better, the first gets a short try, the second a quarter of the steps, and then the first
all of them. So the second can only help a model to fit, but a wrong guess costs a second or two.

## What's proved, and what's only tested

A run reads the model, applies the settings, fills in the variables, works out the results and
writes the report. The proofs cover applying the settings and working out the results. They leave
two gaps, which all the rules below share:
- Reading, filling in and writing are only tested. So a result is proved right for the filled-in
  model. That this has the rules and chances that you wrote or set is only tested, and so is that
  the report shows the result faithfully.
- Nothing proves that a model gets an answer. The proofs would allow a crash or a needless refusal,
  even "too large" for observations that are impossible, unless an atom is observed both ways.

They also rely on the claims of Stet's big integers and collections. src/promises.stet says what's
promised, and src/outcomes.stet says what the rules mean.

Proved about the model and the settings:
- A rule with a variable that's written once, and doesn't start with `_`, gets its model refused as
  a mistake. That check refuses nothing else.
- A setting replaces the chance of its fact or alternative, wherever that's written. Nothing else in
  the model changes, and without `--set` nothing does at all.
- Settings are only applied once a search for a loop through a `not`, in the model as it's written,
  has finished and found none. That the search finds every loop is only tested.
- No setting is dropped. Unless the run fails, each is for a fact or an alternative that the model
  states, and is passed to the report in the order given, with the old chance and the new.

Proved about the results:
- An uncertain fact is one event, with its own chance, however many proofs use it.
- Exactly one alternative of a choice happens. Each has its own chance, independently of other
  choices and facts. All that follows holds with choices too.
- An atom holds just when its fact or one of its rules makes it, and a loop of rules proves nothing
  by itself. Repeating a rule makes no difference to what holds.
- Each answer, and the chance of the observations, is exactly the fraction from adding up all the
  ways that things can turn out. Each instance that was found for a query is answered, unless it
  can never hold.
- Observations are only reported as impossible if they can't all be true, and then neither can those
  that are named. Impossible observations never get an answer.
- Once the variables are filled in, an atom that's observed both ways is never called too large.
- A second layout never costs a model its answer. Once the variables are filled in, a model is only
  refused after the first layout has had all the steps that were left.
- Each explanation guarantees its query, has nothing to spare, comes once and has its exact chance.
  It names at most one alternative of each choice, and never with `not`.
- The likeliest explanations come first. You get as many as you asked for, or all that there are.
  Those that the observations rule out don't count, and a query that always holds has none.
- Each fact that matters has the exact answer with it and without it. Each choice that matters has
  the exact answer with each alternative that the observations allow. "Without it" takes away only
  the fact, so a gate that a rule can also jam may still jam.
- The facts and choices with the widest gaps come first, each once. You get as many as you asked
  for, or all that make a difference. Those that the observations settle don't count.
- A percentage is only 0 or 100 if the chance is 0 or 1. Up to 99.99%, it's off by at most half of
  its fourth digit. Printing it, with "about" or "over" if it isn't exact, is only tested.
- A refusal only says that the chances alone fit if they were worked out within the same limit.

Checked on every run, which would stop instead of giving a wrong answer:
- That the divisions leave no remainder, and that the diagram has a proper place for each fact and
  choice that's needed.
- That no loop through a `not` is left in the filled-in model, and that the chances of each choice
  that's needed add up to 1. That only uncertain alternatives are counted as part of a choice.
- With `--set`, that the model's facts, choices and names still have no mistake with the new chances.

Only tested:
- Reading a model and filling in its variables. That includes which alternatives make up a choice,
  that a fact or a choice written twice is one event, that a rule repeated with other variables is
  one rule, finding a query's instances, and refusing a loop through a `not` or a mistake in a
  choice. Random models, with and without choices, with every form of rule and with chances of up to
  45 digits, are compared with a brute-force solver from end to end.
- Reading a setting, which settings are refused for a choice or a loop through a `not`, and that a
  setting silences no warning, hides no mistake and isn't blamed for one. Random models with random
  settings are compared with the brute-force solver, and with the report for an edited copy.
- That the observations that are named as impossible have none to spare. If narrowing them down
  runs out of steps, all are named, or both if an atom is observed both ways.
- That every plain contradiction among facts and alternatives is found.
- That once the variables are filled in, a query can't turn "impossible" into "too large".
- Listing a rule's variables, to find those that are written once.
- Which names get a typo warning, and that a warning changes no answer or exit code. The search for
  slips is compared with trying every pair.
- That a refusal always says so if the chances alone fit, and otherwise says where they stop.
- That fractions are in their lowest terms, that a query that can't hold is answered with 0, and the
  order of answers, of ties and of a choice's lines.
- Writing the report, and the options, messages and exit codes.
- That a run ends without a crash, and which models fit the limits. Time and memory were measured by
  hand. slow/every_size.sh tries a river of up to 300 gates and a tree of up to 1,000 tributaries
  at every size, in each of their spellings.
