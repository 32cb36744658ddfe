// How much a club may store. Each is far more than a town's club needs, and together they bound the
// work of awarding a year's cups.
import error

pub const accounts = 2000
pub const classes = 1000
pub const cups = 50
pub const shows_in_a_year = 100
pub const show_classes_in_a_year = 2000
pub const own_exhibits_in_a_class = 20

// Call this before adding one more to the `stored` that there already are.
pub fn check_room(stored: Int, most: Int) {
  if stored >= most {
    fail error.conflict("There's no room for another.", code: "over_quota")
  }
}

test "the last place can be taken, and no more" {
  check_room(1, 2)
  expect check_room(2, 2) fails error.Error { status: 409, .. }
}
