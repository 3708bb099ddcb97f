// The workspace that's being edited. Each change is saved in the browser as it's made.
import json
import router
import storage
import extra/undo { History }
import widgets/toasts
import ./rules/diagram { Component }
import ./rules/sample { sample }
import ./rules/wires { ComponentId }
import ./rules/workspace { Workspace }

var history = History<Workspace>.new(max_steps: 200)
var last_burst: Text? = none
var outside_changes = 0

const slot_key = "workspace"

live saved = storage.slot(slot_key, sample(), area: :unsent, on.outside_change: hear_other_tab())

pub live work = @saved.value
pub live diagram = @work.diagram
pub live policy = @work.policy
pub live can_undo = @history.can_undo()
pub live can_redo = @history.can_redo()

task report_damage {
  run while @saved.is_unreadable

  toasts.show(
    "Your saved work couldn't be read, so this is the sample. To get it for repair, choose “Save the unreadable work” in the File menu.",
    kind: :error,
    duration: 0s,
  )
}

// Returns the saved texts that couldn't be read, oldest first. Each stays in the slot until a save
// sets it aside, under "workspace.unread", then "workspace.unread.2" and so on.
pub fn unreadable_texts() -> List<Text> {
  set_aside = Storage.keys(:unsent).filter(key => key.starts_with("{slot_key}.unread"))
  var texts =
    Set.of(set_aside.sorted_by(key => key.size).filter_map(key => Storage.get(:unsent, key)))
  if Storage.get(:unsent, slot_key) is some(text) and json.try_decode<Workspace>(text) is none {
    texts.add(text)
  }

  texts.keys()
}

task guard_unsaved_work {
  run while @saved.has_failed

  await router.ask_before_leaving(
    "Your latest work isn't saved. Leave without saving it to a file?"
  )
}

// Changes in a row that name the same `burst`, such as keys typed in one field, are undone
// together. Returns false, and tells the reviewer, if another tab has saved a change that wasn't on
// show yet, since this one was chosen without it.
pub fn change(make_change: fn(edit Workspace), burst: Text? = none) -> ignorable Bool {
  shown = copy @outside_changes
  @saved.read_again()
  if @outside_changes != shown {
    report_other_tab()
    return false
  }

  var changed = copy @work
  make_change(edit changed)
  if changed.is_same_as(@work) { return true }
  if burst is none or burst != @last_burst { @history.record(@work) }
  @last_burst = burst
  @saved.set(changed)
  true
}

pub fn report_other_tab() {
  toasts.show("Another tab has just made a change. Look it over, and try again.", kind: :error)
}

pub fn revise(id: ComponentId, make_change: fn(edit Component), burst: Text? = none) {
  change(it => it.diagram.revise(id, make_change), burst: burst.map(name => "{name} of {id}"))
}

pub fn step_back() {
  @saved.read_again()
  var restored = copy @work
  if @history.undo(edit restored) { restore(restored) }
}

pub fn step_forward() {
  @saved.read_again()
  var restored = copy @work
  if @history.redo(edit restored) { restore(restored) }
}

fn restore(restored: Workspace) {
  @last_burst = none
  @saved.set(restored)
}

// Undo would erase another tab's work, so the history ends when that arrives.
fn hear_other_tab() {
  @outside_changes += 1
  @last_burst = none
  @history.clear()
}
