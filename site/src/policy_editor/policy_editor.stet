// The screen where the policy is edited. The review stays beside it, to show each edit's effect.
import ./duties { Duties }
import ./licenses { Licenses }

pub view PolicyEditor() {
  <div class="policy"><Licenses/><Duties/></div>
}
