// The unknown licenses that are wired to a product but don't ship in it, and so only warn.
import icons { Icon }
import ../rules/report { describe_unknown }
import ../rules/review { Review }
import ../rules/stops { unknown_but_unshipped }
import ../store

pub view Cautions(review: Review) {
  live unknown = unknown_but_unshipped(review, store.work)

  if @unknown.is_empty() { return }
  <section>
    <h3>"Worth checking"</h3>
    <ul class="cautions">
      for id in @unknown {
        <li>
          <Icon name={icons.circle_question_mark}/>
          <span>
            "{describe_unknown(store.work, review.product, id)} It doesn't ship, so it doesn't block approval."
          </span>
        </li>
      }
    </ul>
  </section>
}
