// Models that the tests of several modules use.

pub const digits = "d(0). d(1). d(2). d(3). d(4). d(5). d(6). d(7). d(8). d(9)."

// With the digits, filling in this rule takes more than a million steps.
pub const five_digits = "n(A, B, C, D, E) :- d(A), d(B), d(C), d(D), d(E)."

// One line of places that are all linked. With twelve or more, whether bog(5) holds is too much
// work in any order.
pub fn bog(places: Size) -> Text {
  gates = List.filled_by(places * places, at => "0.5::gate({at / places}, {at % places}).")
  "{gates.join(" ")} bog(0). bog(Y) :- bog(X), gate(X, Y)."
}

// With a storm, filling in the variables takes more than a million steps.
pub fn stormy(rest: Str) -> Text {
  numbers = List.filled_by(200, n => "n({n}).").join(" ")
  "{numbers} 0.5::storm. pair(X, Y) :- storm, n(X), n(Y). query flood. {rest}"
}

pub const two_pumps = """
  0.1::power_cut. 0.2::broken(a). 0.3::broken(b).
  pump(a). pump(b).
  stopped(P) :- pump(P), power_cut.
  stopped(P) :- broken(P).
  flood :- stopped(a), stopped(b).
  """

pub const stages = "90%::stage(low); 9%::stage(high); 1%::stage(extreme)."
