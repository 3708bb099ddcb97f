// The strip under the canvas, which edits whatever is selected there.
import icons { Icon }
import ../editing
import ../rules/report { describe_path }
import ../rules/wires { Kind, Wire }
import ../selection
import ../store
import ./component_form { ComponentForm }

pub view Inspector() {
  <section class="inspector" aria-label="Inspector" tabindex="-1">
    if selection.component is some(id) and store.diagram.components.get(id) is some(component) {
      <ComponentForm key={id} id={id} component={component}/>
    } else if selection.wire is some(wire) {
      <WireForm wire={wire}/>
    } else {
      <Legend/>
    }
  </section>
}

view Legend() {
  <header><h2>"Duties travel along the arrows, as far as the policy lets them."</h2></header>
  <div class="kinds">
    for kind in Kind.all {
      <div class="kind-{kind.name}"><KindSample kind={kind}/></div>
    }
  </div>
  <p class="muted">
    "Click anything to edit it, or drag from a dot to draw a wire. "
    "For the product under review, red marks a problem and dashed boxes don't ship."
  </p>
}

view WireForm(wire: Wire) {
  <header>
    <h2>{describe_path([wire], store.diagram)}</h2>
    <button
      class="small ghost"
      disabled={not editing.can_reverse(wire)}
      on.click={editing.reverse_wire(wire)}
    >
      <Icon name={icons.arrow_left_right}/>"Reverse"
    </button>
    <button class="small ghost" on.click={editing.delete_selected()}>
      <Icon name={icons.trash}/>"Delete"
    </button>
  </header>
  <div class="kinds" role="group" aria-label="Kind of wire">
    for kind in Kind.all {
      <button
        class="plain kind-{kind.name}"
        aria-pressed={kind == wire.kind}
        on.click={editing.connect(Wire { ..wire, kind })}
      >
        <KindSample kind={kind}/>
      </button>
    }
  </div>
}

view KindSample(kind: Kind) {
  <b>
    <svg width="36" height="8" aria-hidden="true"><path class="stroke" d="M2 4h32"/></svg>
    {kind.label}
  </b>
  <small>{meaning_of(kind)}</small>
}

table meaning_of(kind: Kind) -> Str {
  :copied  => "Its source is pasted in or vendored. It ships."
  :linked  => "It's a separate library in the same program. It ships."
  :network => "It's called over a network. It doesn't ship."
  :build   => "It's a compiler or another tool. It doesn't ship."
}
