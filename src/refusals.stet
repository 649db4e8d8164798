// Says why a key or a list was refused.
import ./pages { ListError }
import ./plan { EditError }
import ./shape { Refusal, Shape }

// `current` is the shape of the plan that wasn't changed.
pub fn of_edit(problem: EditError, current: Shape) -> Text {
  match problem {
    :bad_shape(reason) => of_shape(reason)
    :layout_is_typed => "That would lose your typed layout. Press w on Layout first."
    :fold_does_not_fit =>
      "A flap has to be at least one leaf wide, and no more than half of the paper."
    :page_not_in_gathering =>
      "This gathering has pages {current.first_page}-{current.first_page_of(1) - 1}."
  }
}

fn of_shape(reason: Refusal) -> Text {
  match reason {
    :bad_side => "A sheet has from 1 to {shape.max_side} leaves each way."
    :bad_sheets => "A gathering has from 1 to {shape.max_sheets} sheets."
    :no_gatherings => "There has to be at least one gathering."
    :lone_leaf => "Each piece needs at least two leaves, to have a fold to sew through."
    :too_long => "That's over {shape.max_leaves.with_commas()} leaves. Take fewer gatherings."
    :bad_page => "Pages run from 1 to {pages.max_page.with_commas()}."
  }
}

pub fn of_list(problem: ListError) -> Text {
  match problem {
    :unreadable(word) => "\"{word}\" isn't a page or a run of pages."
    :too_long => "That's more pages than any book here can have."
    :unclear_dots(page) =>
      "The dots beside {page} are unclear. Type both ends of each run, as in 1 ... 16."
  }
}

pub const no_mistake_found = "No mistake has been found to step through."
