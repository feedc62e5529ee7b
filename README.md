# chances

A probabilistic logic language that combines overlapping proofs exactly, so flood routes that
depend on the same gate or pump aren't treated as independent. The command gathers every proof of a
query into a decision diagram, and prints its exact chance given any observations, its leading
explanations and the uncertain facts that matter most.

Build it with `stet release -o out/chances`, and try [the example](examples/basin.chances):

    $ out/chances examples/basin.chances --explanations 2 --facts 1
    flooded(old_town): about 0.1196% (149453/125000000)
      Leading explanations
        1. generator_fails, mains_cut, storm
           chance:     0.1% (1/1000)
        2. broken(pump), jammed(south_gate), storm
           chance:     0.012% (3/25000)
      Facts that matter most
        1. mains_cut
           with it:    about 2.016% (31497/1562500)
           without it: 0.01976% (247/1250000)

Several files make one model, and `-`, or no file at all, is standard input:

    $ echo 'observe flooded(docks).' | out/chances examples/basin.chances - -e 0 -f 0
    Given: flooded(docks)
      The chance of observing that was 0.397% (397/100000)

    flooded(old_town): about 28.18% (2797/9925)

It exits with 0 for answers, 1 for a mistake in the model, 2 for a wrong option or a failed read or
write, 3 for impossible observations, and 4 for a model that's too large.

## The language

    # A comment.
    channel(river, docks).          # A certain fact.
    0.1::storm.                     # An uncertain fact. 1/10 and 10% mean the same.
    0.97::holds(docks).
    flooded(river) :- storm.        # A rule. Rules can be recursive, and water can go in circles.
    flooded(To) :- flooded(From), channel(From, To), From != To, not holds(To).
    observe storm.                  # Or: observe not storm.
    query flooded(Place).           # Answers for each place that can flood.

- Names are made of ASCII letters, digits and `_`. A variable starts with a capital or `_`, and `_`
  alone matches anything. Facts and observations have no variables.
- Different uncertain facts are independent. To link two things, derive both from a shared fact.
- A variable in a rule's head, or with `not` or `!=`, has to be in a plain condition too. Nothing
  may depend on itself through a `not`.
- A name that no fact or rule defines is refused as a likely typo. `0::jammed(spare).` defines one
  without making it hold.

## Reading the answers

Every chance is given the observations. The fraction is exact, and the percentage says if it isn't.
- An **explanation** is a set of uncertain facts, each happening or not, that guarantees the query
  and has nothing to spare. The likeliest come first. They overlap, so their chances don't add up.
- The **facts that matter most** have the widest gap between the answer with them and without them.

## Too large

A model is refused if it takes more than 20 million steps. How long those take depends on the model
and the machine: the slowest that were measured took 7 to 13 seconds and up to 1.7 GB. `--limit 100`
allows 100 million, with time and memory to match. It's also refused if one answer depends on more
than 10,000 uncertain facts.

Shape matters more than size. A tree of 1,000 tributaries takes a moment, while a grid fits up to
about 12 by 12, or 6 by 6 if it flows both ways. Each cause that's shared all along a river doubles
the work, so 300 districts fit with their gates spread over 10 power supplies, but not over 20.

## What's proved, and what's only tested

Proved, for every call that returns (src/meaning.stet has the definitions):
- The diagram's "and", "or" and "not" are right for every way that the facts can turn out, and no
  path in it asks about a fact twice.
- The chance that's worked out for a condition in the diagram, given the observations' condition,
  is exactly the one from adding up all those ways, with each fact decided once. That the divisions
  in it leave no remainder is checked on every call.
- The diagram's "no" has a chance of 0, and any other condition that it weighs has more.

Only tested:
- Turning a model into those conditions, and so that repeating a rule changes no answer and that a
  loop proves nothing by itself. Random models are compared with a brute-force solver.
- That observations are reported as impossible just when they are, which of them are named, the
  explanations and the facts that matter most, against the same solver.
- Parsing, the messages, the percentages, that fractions are in their lowest terms, and the limits.
