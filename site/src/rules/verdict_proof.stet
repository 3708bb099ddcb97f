// Proves that a product is clear just when its review has no problem, and what follows from that.
import unicode
import ./approval { are_two_named, is_clear }
import ./names { twin_key_of }
import ./notices { Notice, is_faithful, ships_in }
import ./review { leads_to, review_of, ship_as_twins }
import ./wires { ComponentId }
import ./workspace { Workspace }

pub proof fn problems_are_all_counted(work: Workspace, product: ComponentId) {
  claim if review_of(work, product) returns review {
    (review.problem_count() == 0) == is_clear(work, product)
  }

  if review_of(work, product) returns review {
    if review.unknown.first() is some(id) {
      prove review.unknown.has(id) and not is_clear(work, product)
    } else if review.mismarked.first() is some(id) {
      prove review.mismarked.count(listed => listed == id) > 0
    } else if review.twins.keys().first() is some(key) {
      boxes = review.twins[key]
      prove boxes.has(boxes[0]) and boxes.has(boxes[1])
    } else if review.conflicts.first() is some(conflict) {
      prove review.conflicts.has(conflict) and not is_clear(work, product)
    } else {
      prove is_clear(work, product)
    }
  }
}

pub proof fn no_heading_repeats(work: Workspace, product: ComponentId, notices: [Notice]) {
  require every notice in notices {
    is_faithful(notice, work, product)
      and ships_in(notice.component, product, work)
      and work.diagram.twin_key(notice.component) returns _
  }

  claim every a in notices {
    every b in notices {
      if is_clear(work, product)
          and are_two_named(a, b, work)
          and twin_key_of(a.heading) returns first
          and twin_key_of(b.heading) returns second {
        first != second
      }
    }
  }

  claim every a in notices {
    every b in notices {
      if is_clear(work, product)
          and are_two_named(a, b, work)
          and unicode.name_key(a.heading) returns first
          and unicode.name_key(b.heading) returns second {
        first != second
      }
    }
  }
}
