// The book that the layout and the intended folds make, which is what a copy is compared with.
import ./bindery { Job }
import ./bundle { BoundLeaf }
import ./pages { Page }
import ./plan { Plan }

pub type Intention {
  pub readonly leaves: List<BoundLeaf>,
  pub readonly pages: List<Page>,
  // A typed layout may not suit the intended folds, and then even this book is out of order.
  pub readonly is_layout_faulty: Bool,
}

pub fn Intention.of(plan: Plan) -> Intention {
  claim result.leaves == Job.intended(plan).book(plan).leaves()
  claim result.pages == Job.intended(plan).book(plan).pages()
  claim result.is_layout_faulty == not plan.shape.is_in_order(result.pages)

  book = Job.intended(plan).book(plan)
  shown = book.pages()
  Intention {
    leaves: book.leaves(),
    is_layout_faulty: not plan.shape.is_in_order(shown),
    pages: shown,
  }
}

// Whether a copy is out of order, but just as a faulty layout makes it.
pub fn Intention.blames_layout(self, seen: [Page]) -> Bool { @is_layout_faulty and seen == @pages }
