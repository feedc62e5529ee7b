import ./checks { Checked }
import ./model { Model }
import ./parser

pub fn checked(text: Str) -> Checked {
  var model = Model {}
  parser.read_into(edit model, "m", text)
  checks.check(model)
}
