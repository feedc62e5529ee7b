# A town behind two gates and a pump, which all share one power supply.

10%::storm.
5%::mains_cut.
20%::generator_fails.
2%::jammed(north_gate).
3%::jammed(south_gate).
1/25::broken(pump).

no_power :- mains_cut, generator_fails.

# channel(From, To, Defense): water passes if the defense fails.
channel(river, meadow, north_gate).
channel(river, docks, south_gate).
channel(meadow, old_town, pump).
channel(docks, old_town, pump).

fails(Defense) :- channel(_, _, Defense), no_power.
fails(Defense) :- jammed(Defense).
fails(Defense) :- broken(Defense).

flooded(river) :- storm.
flooded(To) :- flooded(From), channel(From, To, Defense), fails(Defense).

query flooded(old_town).
