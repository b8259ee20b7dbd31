// Runs each shape with a million nodes or edges. That would overflow the stack if anything
// recursed.
import ./shapes { Listing, Shape }
import ./timing

fn main() {
  for shape in Shape.all {
    for listing in Listing.all {
      timing.check_growth(shape, listing, sample => sample.check())
    }
  }
}
