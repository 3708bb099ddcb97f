// Edits one component. Each change takes effect as it's made.
import icons { Icon }
import unicode
import widgets/combobox { MultiSelect, Option }
import widgets/menus { Menu, MenuItem }
import ../editing
import ../rules/diagram { Component, Origin }
import ../rules/wires { ComponentId }
import ../store

pub view ComponentForm(id: ComponentId, component: Component) {
  live is_mismarked = store.work.is_mismarked(id)

  // The field stays when its last license goes, since it has the focus.
  var keeps_offers = false

  <header>
    <h2>{component.title()}</h2>
    <div class="segmented" role="group" aria-label="Whose code it is">
      for origin in Origin.all {
        <button
          class="small"
          aria-pressed={origin == component.origin}
          on.click={store.revise(id, it => it.origin = origin)}
        >
          {origin.label}
        </button>
      }
    </div>
    <WireMenu id={id}/>
    <button class="small ghost" on.click={editing.delete_selected()}>
      <Icon name={icons.trash}/>"Delete"
    </button>
  </header>
  <div class="fields">
    <label class="long">
      "Name"
      <input
        id="component-name"
        placeholder="Unnamed"
        autocomplete="off"
        value={component.name}
        on.input={store.revise(id, it => it.name = value, burst: "name")}
      />
    </label>
    <label>
      "Version"
      <input
        value={component.version}
        on.input={store.revise(id, it => it.version = value, burst: "version")}
      />
    </label>
    if component.origin == :third_party {
      <label class="long">
        "Copyright"
        <input
          value={component.holder}
          on.input={store.revise(id, it => it.holder = value, burst: "holder")}
        />
      </label>
    }
  </div>
  if store.diagram.is_drawn_twice(id) {
    <p class="warning">
      "Another box has this name and version. If it's the same code, wire that one instead."
    </p>
  }
  if component.origin == :product { <Refusals id={id} component={component}/> }
  if component.origin == :third_party or @is_mismarked or @keeps_offers {
    <Offers
      id={id}
      component={component}
      on.change={@keeps_offers = component.origin != :third_party}
    />
  }
  if @is_mismarked {
    <p class="danger">
      "A license on our own code blocks approval. Remove them all, or mark this Third party."
    </p>
  } else if component.origin == :in_house {
    <p class="muted">"Our own code needs no license, but it passes on the duties that reach it."</p>
  }
}

// Draws a wire with no dragging.
view WireMenu(id: ComponentId) {
  live others = store.diagram.components.keys().filter(other => other != id)

  <Menu class="small ghost" disabled={@others.is_empty()}>
    view label() { <Icon name={icons.spline}/>"Wire into…" }
    for other in @others {
      <MenuItem on.click={editing.join(id, other)}>{store.diagram.title_of(other)}</MenuItem>
    }
  </Menu>
}

// MultiSelect's `allows_custom` would split a name at each comma, and so turn one license into a
// choice of several. What's typed is offered as an option instead.
view Offers(id: ComponentId, component: Component, on.change) {
  var query = ""
  var times_cleared = 0
  live typed: Text = store.policy.license_called(@query) else unicode.trim(@query)

  fn offer(chosen: [Option]) {
    names = chosen.filter(option => option != no_license).map(option => option.value)
    store.revise(id, it => it.offers = Set.of(names))
    on.change()
  }

  // The field still has the focus if it's only the window that was left.
  fn keep_typed() {
    has_focus = Window.find("#offers", "id").any(((_, is_focused)) => is_focused)
    if has_focus or @typed.is_empty() { return }
    store.revise(id, it => it.offers.add(@typed))
    @query = ""
    @times_cleared += 1
  }

  <div class="chips">
    <label for="offers">"Licenses"</label>
    <MultiSelect
      id="offers"
      key={@times_cleared}
      placeholder={prompt_for(component)}
      options={if component.offers.has(@typed) { [] } else { options_for(@typed) }}
      no_options="That's already offered."
      chosen={component.offers.map(name => license_option(name))}
      on.search={@query = value}
      on.change={offer(value)}
      on.blur={keep_typed()}
    >
      view chip(option) {
        {option.label}
        if not store.policy.licenses.has(option.value) {
          <span class="danger">" (not in the policy)"</span>
        }
      }
    </MultiSelect>
  </div>
}

fn prompt_for(component: Component) -> Text {
  if not component.offers.is_empty() { return "or…" }
  if component.origin == :third_party { "Unknown. Pick or type one…" } else { "None" }
}

const no_license = Option { value: "", label: "(add none)" }

fn license_option(name: Str) -> Option { Option { value: name, label: name } }

// Enter picks the first option, so that has to be just what was typed.
fn options_for(typed: Str) -> List<Option> {
  known = store.policy.licenses.map((name, _) => license_option(name))
  if typed.is_empty() { return [no_license] + known }
  [license_option(typed)] + matching(known, typed).filter(option => option.value != typed)
}

view Refusals(id: ComponentId, component: Component) {
  var query = ""
  live duties = store.policy.duties.keys()
  live refused = @duties.filter(duty => component.decisions.refused.has(duty))

  fn refuse(chosen: [Option]) {
    store.revise(
      id,
      it => it.decisions.refused = Set.of(chosen.filter_map(option => option.value.to_int())),
    )
  }

  <div class="chips">
    <label for="refusals">"Refuses"</label>
    <MultiSelect
      id="refusals"
      placeholder="A duty that this product can't meet…"
      options={matching(@duties.map(duty => duty_option(duty)), @query)}
      chosen={@refused.map(duty => duty_option(duty))}
      on.search={@query = value}
      on.change={refuse(value)}
    />
  </div>
}

fn duty_option(id: Int) -> Option {
  Option { value: "{id}", label: store.policy.duties[id].name }
}

fn matching(options: [Option], query: Str) -> List<Option> {
  options.filter(option => unicode.lower(option.label).contains(unicode.lower(query.trim())))
}
