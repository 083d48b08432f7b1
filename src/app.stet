// The program's state, and what each command does to it. It knows nothing about the screen.
import ./analysis { Analysis }
import ./cursor { Direction }
import ./decision { Concern, Decision, Hundredths }
import ./fields { Field }

// What a line that's being typed is for.
pub type Question =
  | edit_field  // the one at the cursor
  // The same, as one of a run of questions that fills in a new row or column. An empty answer
  // leaves the field as it is.
  | fill_in(Direction)
  | new_option
  | new_concern
  | export_name

pub data Prompt { question: Question, draft: Text = "" }

// All that's known of exports. export.stet does the writing.
pub data Export {
  name: Text = "decision.md",  // the one that's offered, which is the last that was typed
  request: Request? = none,    // for a file of that name
  latest: Latest? = none,      // the last export that was written
}

pub type Request =
  | ready(may_replace: Bool)  // It has yet to be written.
  | needs_leave               // The file is there, and the user is asked whether to replace it.

pub type Latest = kept_up(Written) | stale(name: Text)

// An export's file, as this run last wrote it.
pub data Written { name: Text, text: Frozen<Text>, revision: Int }

// A decision as it once was, and where the cursor was then.
data Checkpoint { decision: Frozen<Decision>, field: Field }

pub type App {
  // The state is copied at every key, and this way the table isn't copied with it.
  pub readonly analysis: Frozen<Analysis>,
  pub readonly field: Field,       // where the cursor is
  pub readonly revision: Int = 0,  // goes up whenever the decision changes
  pub prompt: Prompt? = none,
  pub notice: Text = "",  // what came of the last key, or of opening the file
  pub is_helping: Bool = false,
  pub export: Export = Export {},
  past: List<Checkpoint> = [],
  undone: List<Checkpoint> = [],
}
  // A save is due whenever the revision has moved, so no command may change the decision without
  // it.
  claim every method {
    @revision > old @revision
      or (@revision == old @revision
        and @analysis.value.decision() == (old @analysis).value.decision())
  }

pub fn App.new(take decision: Decision) -> App {
  field = cursor.nearest(decision, :value(0, 0))
  notice = fields.twins_notice(decision) else ""
  App { analysis: Frozen.of(Analysis.new(decision)), field, notice }
}

pub fn App.decision(self) -> read Decision { @analysis.value.decision() }

// Every change to the decision goes through here.
fn App.change_to(edit self, take changed: Decision) {
  claim @decision() == changed

  // What it replaces can be had back.
  claim if changed != (old self).decision() {
    @past.last() is some(kept) and kept.decision.value == (old self).decision()
  }

  if changed == @decision() { return }
  @past.push(@checkpoint())
  @undone.clear()
  @show(changed, @field)
}

fn App.show(edit self, take decision: Decision, field: Field) {
  @field = cursor.nearest(decision, field)
  @analysis = Frozen.of(Analysis.new(decision))
  @revision += 1
}

fn App.checkpoint(self) -> Checkpoint {
  Checkpoint { decision: Frozen.of(copy @decision()), field: @field }
}

pub fn App.undo(edit self) {
  claim if (old @past).last() is some(last) {
    @decision() == last.decision.value
      and @undone.last() is some(kept)
      and kept.decision.value == (old self).decision()
  }

  earlier = @past.pop() else return @tell("There's nothing to undo.")
  @undone.push(@checkpoint())
  @show(earlier.decision.value, earlier.field)
}

pub fn App.redo(edit self) {
  claim if (old @undone).last() is some(last) {
    @decision() == last.decision.value
      and @past.last() is some(kept)
      and kept.decision.value == (old self).decision()
  }

  later = @undone.pop() else return @tell("There's nothing to redo.")
  @past.push(@checkpoint())
  @show(later.decision.value, later.field)
}

pub fn App.tell(edit self, notice: Str) { @notice = notice }

pub fn App.move(edit self, direction: Direction) {
  @field = cursor.moved(@decision(), @field, direction)
}

pub fn App.ask(edit self, question: Question, draft: Str = "") {
  @prompt = Prompt { question, draft }
}

pub fn App.edit_field(edit self) { @ask(:edit_field, fields.draft(@decision(), @field)) }

pub fn App.clear_field(edit self) {
  @enter("") catch refusal { @tell(refusal.message()) }
}

fn App.enter(edit self, typed: Str) {
  claim fields.differ_only_in(@decision(), (old self).decision(), old @field)

  var changed = copy @decision()
  fields.enter(edit changed, @field, typed)
  if @field.column() is some(column) {
    (was, now) = (@decision().concerns[column].useful, changed.concerns[column].useful)
    if fields.swap_notice(was, now) is some(notice) { @tell(notice) }
  }

  @change_to(changed)
}

// Acts on what was typed. After an edit, the cursor moves in the direction `onward`. If the answer
// is refused, the prompt stays open.
pub fn App.answer(edit self, onward: Direction) {
  claim fields.has_no_new_twins(@decision(), (old self).decision())

  // No scale is turned around without a word.
  claim every column, was in (old self).decision().concerns {
    if fields.are_swapped(@decision().concerns[column].useful, was.useful) {
      @notice.starts_with("Worst and Best")
    }
  }

  prompt = @prompt else return
  @accept(prompt, onward) catch refusal { @tell(refusal.message()) }
}

fn App.accept(edit self, prompt: Prompt, onward: Direction) {
  match prompt.question {
    :edit_field => {
      @enter(prompt.draft)
      @prompt = none
      @move(onward)
    }
    :fill_in(direction) => {
      if not prompt.draft.is_blank() { @enter(prompt.draft) }
      @ask_for_next(direction)
    }
    :new_option => @add_option(fields.read_option_name(@decision(), none, prompt.draft))
    :new_concern => @add_concern(fields.read_concern_name(@decision(), none, prompt.draft))
    :export_name => {
      @export.name = fields.read_name(prompt.draft)
      @export.request = :ready(may_replace: false)
      @prompt = none
    }
  }
}

fn App.add_option(edit self, name: Str) {
  spec was = (old self).decision()
  claim @decision().concerns == was.concerns and was.options.is_prefix_of(@decision().options)

  var changed = copy @decision()
  changed.add_option(name)
  @change_to(changed)
  @field = :option_name(@decision().options.size - 1)
  @ask_for_next(:right)
}

fn App.add_concern(edit self, name: Str) {
  var changed = copy @decision()
  changed.add_concern(Concern { name })
  @change_to(changed)
  @field = :setting(@decision().concerns.size - 1, :heading)
  @ask_for_next(:down)
}

fn App.ask_for_next(edit self, direction: Direction) {
  before = @field
  @move(direction)
  @prompt = if @field == before { none } else { Prompt { question: :fill_in(direction) } }
}

// Removes the option whose row the cursor is in, or the concern whose settings it's in.
pub fn App.remove(edit self) {
  spec was = (old self).decision()
  claim @decision().title == was.title
  claim match old @field {
    :title => @decision() == was
    :setting(column, _) => @decision().concerns == was.concerns.without(column)
      and @decision().options.size == was.options.size
      and every row, option in was.options {
        @decision().options[row].name == option.name
          and @decision().options[row].values == option.values.without(column)
      }
    :option_name(row) | :value(row, _) =>
      @decision().concerns == was.concerns and @decision().options == was.options.without(row)
  }

  var changed = copy @decision()
  match @field {
    :title => return @tell("Go to an option's row or a concern's settings to remove it.")
    :setting(column, _) => {
      @tell("Removed the concern {changed.concerns[column].name}. Press u to undo.")
      changed.remove_concern(column)
    }
    :option_name(row) | :value(row, _) => {
      @tell("Removed the option {changed.options[row].name}. Press u to undo.")
      changed.remove_option(row)
    }
  }

  @change_to(changed)
}

// Moves the weight of the cursor's column, but not below 0.
pub fn App.nudge_weight(edit self, by: Hundredths) {
  claim if (old @field).column() is some(column) {
    fields.differ_only_in(@decision(), (old self).decision(), :setting(column, :weight))
  }

  claim if (old @field).column() is some(column) {
    wanted = (old self).decision().concerns[column].weight.units + by.units
    wanted > Int.max_value() or @decision().concerns[column].weight.units == max(wanted, 0)
  }

  column = @field.column() else return @tell("Go to a concern's column to move its weight.")
  concern = @decision().concerns[column]
  weight = concern.weight.checked_add(by) else return @tell("That weight can't go any higher.")

  var changed = copy @decision()
  changed.set_concern(column, Concern { ..concern, weight: max(weight, 0) })
  @change_to(changed)
}

// Rows only move when the user asks, so that they don't jump about during a run of entries.
pub fn App.sort_by_rank(edit self) {
  claim is_permutation(@decision().options, (old self).decision().options)
  claim @decision().concerns == (old self).decision().concerns
  claim every at, row in (old @analysis).value.ranking.order() {
    @decision().options[at] == (old self).decision().options[row]
  }

  var changed = copy @decision()
  changed.reorder_options(@analysis.ranking.order())
  @change_to(changed)
}
