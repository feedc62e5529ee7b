90%::stage(low); 9%::stage(high); 1%::stage(extreme).
2%::jammed(gate).
30%::wall_breaks.
flood :- stage(S), S != low, jammed(gate).
flood :- stage(extreme), wall_breaks.
query flood.
