import ./budget { Budget }
import ./checks { Checked }
import ./ground { Program }
import ./model { Model }
import ./parser

pub fn checked(text: Str) -> Checked {
  var model = Model {}
  parser.read_into(edit model, "m", text)
  checks.check(model)
}

pub fn program(text: Str) -> Program {
  var budget = Budget(1_000_000)
  ground.ground(checked(text), edit budget)
}
