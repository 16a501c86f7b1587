// The fleet as it's saved in the browser, and the model that's open. Every change comes through
// here, so that it can be undone.
import json
import storage
import extra/undo
import ../rules/fleet { Fleet, Model }
import ../rules/samples { sample_fleet }

// A step remembers the open model, so that Undo shows what it has changed.
data Step { fleet: Fleet, open_id: Int }

var history = undo.History<Step>.new()
var open_id = 1

// Undo would otherwise erase what another tab has saved.
live store = storage.slot("fleet", sample_fleet(), on.outside_change: @history.clear())

pub live fleet = @store.value
pub live kit = @fleet.kit
pub live model = @fleet.model(@open_id) else @fleet.models[0]
pub live van = @model.van
pub live is_unreadable = @store.is_unreadable
pub live can_undo = @history.can_undo()
pub live can_redo = @history.can_redo()

live current = Step { fleet: @fleet, open_id: @model.id }

// Each saved text that can't be read as a fleet. Before the slot saves over one, it copies it to
// "fleet.unread", or if that's taken, to "fleet.unread.2" and so on.
pub fn unreadable_texts() -> List<Text> {
  var texts = List<Text>()
  for key in Storage.keys(:local) {
    text = Storage.get(:local, key) else continue
    is_unread =
      key.starts_with("fleet.unread") or (key == "fleet" and json.try_decode<Fleet>(text) is none)
    if is_unread and not texts.has(text) { texts.push(text) }
  }

  texts
}

pub fn open(id: Int) { @open_id = id }

pub fn change<R: Owned>(make_change: pure fn(edit Fleet) -> R) -> R {
  before = copy @current
  answer = @store.change(fleet => make_change(edit fleet))
  if @fleet != before.fleet { @history.record(before) }
  answer
}

pub fn change_model(make_change: pure fn(edit Model)) {
  id = @model.id
  change(fleet => fleet.change_model(id, model => make_change(edit model)))
}

pub fn step_back() {
  var step = copy @current
  if @history.undo(edit step) { restore(step) }
}

pub fn step_forward() {
  var step = copy @current
  if @history.redo(edit step) { restore(step) }
}

fn restore(step: Step) {
  @store.set(step.fleet)
  @open_id = step.open_id
}
