// Why a condition's minimal causes can be found a node at a time.
part of causes

spec fn is_difference(rest: Family, all: Family, unwanted: Family) -> Bool {
  every cause: [Part] {
    rest.has(cause) == (all.has(cause) and not unwanted.has(cause))
  }
}
