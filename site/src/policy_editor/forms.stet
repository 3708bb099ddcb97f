// Which of the policy's forms is open.
import ../rules/policy { DutyId }
import ./duty_dialog { DutyDialog }
import ./license_dialog { LicenseDialog }

// Each has what's being edited, or none for a new one.
pub type PolicyForm = license(Text?) | duty(DutyId?)

var shown: PolicyForm? = none

pub fn open(form: PolicyForm) { @shown = form }

// A form's draft goes when its view does. So this is drawn at the top of the page, where neither a
// new layout nor another tab's edit can remove it.
pub view OpenForm() {
  form = @shown else return

  match form {
    :license(name) => <LicenseDialog existing={name} on.close={@shown = none}/>
    :duty(id) => <DutyDialog existing={id} on.close={@shown = none}/>
  }
}
