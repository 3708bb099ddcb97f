// What the notices and the report have to say, for the claims in report.stet. It's written apart
// from the code there, so that one slip can't change both.
import ./notices { Notice }
import ./review { Review }
import ./workspace { Workspace }

// One entry for each of the review's notices, and nothing else.
pub spec fn all_notices(review: Review, work: Workspace) -> [u8] {
  titled(
    "Notices for " + work.diagram.title_of(review.product),
    review.notices.map(notice => entry(notice)),
  )
}

pub spec fn entry(notice: Notice) -> [u8] {
  heading: [u8] = if notice.heading == "" { "" } else { notice.heading + "\n" }
  copyright: [u8] = if notice.copyright == "" { "" } else { notice.copyright + "\n" }
  wording: [u8] = if notice.wording == "" { "" } else { "\n" + notice.wording }
  (heading + copyright + "License: " + notice.license + wording).replace("\n", "\n  ")
}

pub spec fn titled(title: [u8], paragraphs: [[u8]]) -> [u8] {
  body: [u8] = if paragraphs.is_empty() { "None." } else { paragraphs.join("\n\n") }
  title + "\n" + "=".repeat(title.char_count()) + "\n\n" + body + "\n"
}
