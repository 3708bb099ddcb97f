// The policy's duties, and which of them clash.
import fields
import icons { Icon }
import extra/data_table { Column, column }
import widgets/dialog
import ../icon_button { IconButton }
import ../rules/policy { Duty, DutyId, Policy }
import ../store
import ./forms

pub data DutyRow is fields.Fields { id: DutyId, name: Text, task: Text, rivals: Text }

fn row_for(id: DutyId, duty: Duty, policy: Policy) -> DutyRow {
  rivals = policy.rivals_of(id).map(rival => policy.duties[rival].name)
  DutyRow { id, name: duty.name, task: duty.task, rivals: rivals.join(", ") }
}

pub view Duties() {
  <section class="duties">
    <header>
      <hgroup>
        <h2>"Duties"</h2>
        <p>"A product is in conflict if it owes two duties that clash, or one that it refuses."</p>
      </hgroup>
      <button class="small" on.click={forms.open(:duty(none))}>
        <Icon name={icons.plus}/>"Add duty"
      </button>
    </header>
    <DutyTable/>
  </section>
}

view DutyTable() {
  live rows = store.policy.duties.map((id, duty) => row_for(id, duty, store.policy))
  live columns = [
    column("name", "Duty"),
    column("task", "What a team has to do", sortable: false, cell_class: "wrap"),
    column("rivals", "Clashes with", cell_class: "wrap"),
    data_table.actions_column("Actions", width: 84),
  ]
  live table = data_table.table(@rows, row => "{row.id}", @columns)

  <data_table.Table table={@table} label="The policy's duties" empty="The policy has no duties.">
    view cell(row, field) {
      if field == "actions" {
        <span class="row-buttons">
          <IconButton
            icon={icons.pencil}
            label="Edit {row.name}"
            on.click={forms.open(:duty(row.id))}
          />
          <IconButton icon={icons.trash} label="Delete {row.name}" on.click={ask_to_delete(row)}/>
        </span>
      } else {
        "{@table.cell_text(row, field)}"
      }
    }
  </data_table.Table>
  if @table.page_count > 1 { <data_table.Footer table={@table}/> }
}

action ask_to_delete(row: DutyRow) {
  skip if running

  detail = "No license will impose it, and no product will owe it. Any waivers that name it go too."
  if await dialog.confirm(
    "Delete “{row.name}”?",
    detail: detail,
    accept: "Delete",
    is_destructive: true,
  ) {
    // Meanwhile, another tab may have deleted it and given its id to a new duty.
    if store.policy.duties.get(row.id)?.name != row.name { return store.report_other_tab() }
    store.change(work => work.remove_duty(row.id))
  }
}
