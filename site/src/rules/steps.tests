import ./helpers { my_song }

fn version(id: Str) -> Version { Version { id, piece: my_song() } }

test "Undo gives the verse from before a step, and Redo the one from after it" {
  var steps = Steps()
  steps.record(version("first"), 0, 1)
  steps.record(version("second"), 2, 0)
  expect steps.retrace(:redo, version("third")) is none
  expect steps.retrace(:undo, version("third")) == (version("second"), 2)
  expect steps.retrace(:undo, version("second")) == (version("first"), 0)
  expect steps.retrace(:undo, version("first")) is none
  expect steps.retrace(:redo, version("first")) == (version("second"), 1)
  expect steps.retrace(:redo, version("second")) == (version("third"), 0)
}
