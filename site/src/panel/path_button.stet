import ../rules/policy { DutyId }
import ../rules/wires { ComponentId }
import ../selection { Subject }

// Lights up the path that a duty takes from one source, or puts it out again.
pub view PathButton(source: ComponentId, duty: DutyId, children: view()) {
  subject = Subject.duty(source, duty)

  <button
    class="plain source"
    aria-pressed={selection.subject == subject}
    on.click={selection.toggle(subject)}
  >
    children()
  </button>
}
