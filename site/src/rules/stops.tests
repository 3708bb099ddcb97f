import ./helpers { Sketch }
import ./review { review_of }

test "each duty that's wired to a product either arrives or is stopped, once" (sketch: Sketch) {
  work = sketch.workspace()
  review = review_of(work, 1)
  wired = routes_to(1, work.diagram.wires, every_wire)
  sent = terms_in_use(work, 1).filter(it => wired.has(it.source)).map(it => (it.source, it.duty))
  arrived = review.obligations.map(it => (it.source, it.duty))
  stopped = stops_for(review, work).map(it => (it.term.source, it.term.duty))
  expect (arrived + stopped).sorted() == sent.sorted()
}
