// The policy's licenses, each with a grid of which duties cross which wires.
import fields
import icons { Icon }
import extra/data_table
import widgets/dialog
import ../icon_button { IconButton }
import ../rules/policy { DutyId, License }
import ../rules/wires { Kind }
import ../store
import ./forms

pub view Licenses() {
  <section>
    <header>
      <hgroup>
        <h2>"Licenses"</h2>
        <p>
          "A duty reaches a product only if it's ticked for every wire on some path there. The samples are invented."
        </p>
      </hgroup>
      <button class="small" on.click={forms.open(:license(none))}>
        <Icon name={icons.plus}/>"Add license"
      </button>
    </header>
    if store.policy.licenses.is_empty() {
      <p class="empty">"The policy has no licenses, so all third-party code counts as unknown."</p>
    }
    <div class="licenses" tabindex="-1">
      for name, license in store.policy.licenses { <LicenseCard name={name} license={license}/> }
    </div>
  </section>
}

view LicenseCard(name: Text, license: License) {
  live users =
    store.diagram.components.count((_, it) => it.origin == :third_party and it.offers.has(name))

  <article class="license">
    <header>
      <h3>{name}</h3>
      <small class="muted">{@users.with_noun("component", "components")}</small>
      <IconButton icon={icons.pencil} label="Edit {name}" on.click={forms.open(:license(name))}/>
      <IconButton icon={icons.trash} label="Delete {name}" on.click={ask_to_delete(name)}/>
      <p>{license.notice}</p>
    </header>
    <Crossings name={name} license={license}/>
  </article>
}

action ask_to_delete(name: Text) {
  skip if running

  detail = "Any component that's used under it will have an unknown license."
  if await dialog.confirm(
    "Delete {name}?",
    detail: detail,
    accept: "Delete",
    is_destructive: true,
  ) {
    store.change(work => work.policy.remove_license(name))
  }
}

pub data TermRow is fields.Fields { id: DutyId, duty: Text }

view Crossings(name: Text, license: License) {
  live rows = license.terms.map((id, _) => TermRow { id, duty: store.policy.duties[id].name })
  live columns = [data_table.column("duty", "Duty", sortable: false, cell_class: "wrap")]
    + Kind.all.map(kind => data_table.column(kind.name, kind.label, has_data: false))
  live one_page = data_table.Query { page_size: max(@rows.size, 1) }
  live table = data_table.table(@rows, row => "{row.id}", @columns, @one_page)

  <data_table.Table table={@table} label="Duties of {name}" empty="It has no duties." cards={false}>
    view cell(row, field) {
      if Kind.from_name(field) is some(kind) {
        <input
          type="checkbox"
          aria-label="{name}: {row.duty} crosses {kind.label}"
          checked={license.terms.get(row.id)?.crosses(kind) == true}
          on.change={store.change(work => work.policy.set_crossing(name, row.id, kind, checked))}
        />
      } else {
        {row.duty}
      }
    }
  </data_table.Table>
}
