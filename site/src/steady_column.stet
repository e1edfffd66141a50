// Keeps new results from scrolling the column away from someone who's reading it. They could do so
// in two ways.
//
// A browser scrolls to keep something that's in sight still, and results push the strips along. So
// it mustn't choose a strip while the column shows. The column has the class `in-sight` meanwhile,
// and style.css then takes the strips out of the browser's choice.
//
// A short story can also replace a tall one, which would move the page under a reader at its foot.
// So the margin never gets shorter. That height doesn't apply in a narrow window, where the margin
// is above the column and has no box of its own.
import browser

pub var is_column_in_sight = false

// In pixels.
pub var tallest_margin = 0.0

pub fn watch_column(column: HTMLElement) {
  IntersectionObserver(changes => {
    for change in changes { @is_column_in_sight = change.is_intersecting }
  }).observe(column)
}

pub fn watch_margin(margin: HTMLElement) {
  ResizeObserver(_ => {
    @tallest_margin = max(@tallest_margin, margin.get_bounding_client_rect().height)
  }).observe(margin)
}
