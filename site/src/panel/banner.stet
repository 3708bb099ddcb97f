// The verdict on a product, with the button that approves it.
import locale
import extra/diff_view
import widgets/dialog
import ../rules/approval { Verdict, approve }
import ../rules/report { report_text }
import ../rules/saved_approval { Approval }
import ../rules/wires { ComponentId }
import ../store

pub view Banner(verdict: Verdict) {
  var is_comparing = false
  live product = verdict.review.product
  live approval: Approval? = store.diagram.components[@product].decisions.approval

  <div class="verdict is-{verdict.status.name}">
    <div role="status">
      <div class="name">{store.diagram.title_of(@product)}</div>
      <h2>{verdict.status.label}</h2>
      <p>{explain(verdict, @approval)}</p>
      if verdict.status == :approved {
        <button class="link" on.click={withdraw(@product)}>"Withdraw"</button>
      } else if @approval is not none {
        <button class="link" on.click={@is_comparing = true}>"See what changed"</button>
      }
    </div>
    if verdict.status != :approved {
      <button
        class="primary"
        disabled={verdict.status == :blocked}
        on.click={approve_now(@product)}
      >
        "Approve"
      </button>
    }
  </div>
  if @is_comparing and @approval is some(approval) {
    <dialog.Dialog
      class="changes"
      aria-label="Changes since approval"
      on.close={@is_comparing = false}
    >
      <h2>"Changes since approval"</h2>
      <diff_view.Diff
        path="report.txt"
        before={approval.record.text()}
        after={report_text(verdict.review, store.work)}
        layout={:inline}
      />
      <footer><button on.click={@is_comparing = false}>"Close"</button></footer>
    </dialog.Dialog>
  }
}

fn explain(verdict: Verdict, approval: Approval?) -> Text {
  if verdict.status == :approved and approval is some(it) {
    return "On {locale.moment_date(it.at)}"
  }

  review = verdict.review
  var counts: List<Text> = [
    review.unknown.size.with_noun("unknown license", "unknown licenses"),
    review.conflicts.size.with_noun("conflict", "conflicts"),
  ]
  if not review.mismarked.is_empty() {
    counts.push(
      review.mismarked.size.with_noun("box of ours with a license", "boxes of ours with licenses")
    )
  }

  if not review.twins.is_empty() {
    counts.push(review.twins.size.with_noun("repeated component", "repeated components"))
  }

  counts.join(", ")
}

fn approve_now(product: ComponentId) {
  now = Clock.now()
  store.change(work => approve(edit work, product, now))
}

fn withdraw(product: ComponentId) {
  store.change(work => work.diagram.set_approval(product, none))
}
