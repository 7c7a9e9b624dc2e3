// How a guest gets from one page to another.
import ./shorthand { Page }

pub type Turn =
  | begin         // The book is opened before the service starts.
  | stay          // The page is already showing.
  | forward       // by one leaf
  | back          // by one leaf
  | ribbon(Size)  // The guest opens the book at the ribbon with this position in the card's list.
  | search        // The guest has to find the page by its number.

// An open book shows a spread of two pages, with the even one on the left.
pub fn spread(page: Page) -> Int {
  claim page == 2 * result or page == 2 * result + 1

  page / 2
}

// The way to a page, from the page where the guest stopped reading, if they've begun.
// `ribbons` has the page where each ribbon lies.
pub fn between(from: Page?, to: Page, ribbons: [Page] = []) -> Turn {
  match spread(to) - spread(from else return :begin) {
    0 => :stay
    1 => :forward
    -1 => :back
    else => if ribbons.find_where(page => spread(page) == spread(to)) is some(at) {
      :ribbon(at)
    } else {
      :search
    }
  }
}

expect between(none, 7) == :begin
expect between(6, 7) == :stay and between(7, 6) == :stay
expect between(7, 8) == :forward and between(6, 9) == :forward and between(1, 2) == :forward
expect between(8, 7) == :back and between(9, 6) == :back
expect between(7, 10) == :search and between(10, 7) == :search
expect between(7, 10, [12, 11]) == :ribbon(1) and between(7, 10, [9, 12]) == :search
expect between(7, 8, [8]) == :forward
