// The program's state, and what each command does to it. It knows nothing about the screen.
import ./analysis { Analysis }
import ./cursor { Direction }
import ./decision { Decision }
import ./fields { Field }

pub type App {
  // The state is copied at every key, and this way the table isn't copied with it.
  pub readonly analysis: Frozen<Analysis>,
  pub readonly field: Field,  // where the cursor is
}

pub fn App.new(take decision: Decision) -> App {
  field = cursor.nearest(decision, :value(0, 0))
  App { analysis: Frozen.of(Analysis.new(decision)), field }
}

pub fn App.decision(self) -> read Decision { @analysis.value.decision() }

pub fn App.move(edit self, direction: Direction) {
  @field = cursor.moved(@decision(), @field, direction)
}
