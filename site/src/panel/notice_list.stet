// A product's notices, and the files to hand to its team.
import browser
import icons { Icon }
import widgets/toasts
import ../rules/approval { Verdict }
import ../rules/report { notices_text, report_text }
import ../store

pub view NoticeList(verdict: Verdict) {
  live review = verdict.review
  live title = store.diagram.title_of(@review.product)

  fn download_notices() {
    Files.download(File([notices_text(@review, store.work)], "{@title} notices.txt"))
  }

  fn download_report() {
    text = "{@title}: {verdict.status.label}\n\n{report_text(@review, store.work)}"
    Files.download(File([text], "{@title} report.txt"))
  }

  <div class="row">
    <button class="small" aria-label="Download the notices" on.click={download_notices()}>
      <Icon name={icons.download}/>"Notices"
    </button>
    <button class="small" aria-label="Download the full report" on.click={download_report()}>
      <Icon name={icons.download}/>"Full report"
    </button>
    <button class="small" on.click={copy_text(notices_text(@review, store.work))}>
      <Icon name={icons.clipboard}/>"Copy"
    </button>
  </div>
  <section>
    <h3>{@review.notices.size.with_noun("component ships", "components ship")}</h3>
    <ul class="notices">
      for notice in @review.notices {
        <li>
          <h4>{notice.heading}</h4>
          <span class="badge" class.danger={@review.unknown.has(notice.component)}>
            {notice.license}
          </span>
          if not notice.copyright.is_empty() { <p>{notice.copyright}</p> }
          if not notice.wording.is_empty() { <p>{notice.wording}</p> }
        </li>
      }
    </ul>
  </section>
}

action copy_text(text: Text) {
  skip if running

  if await Clipboard.write(text) {
    toasts.show("Copied the notices.", kind: :success)
  } else {
    toasts.show("This browser wouldn't copy them. Download them instead.", kind: :error)
  }
}
