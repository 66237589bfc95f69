// Scrolling the page for a substitution's clip. Everything is in pixels from its top.
import page
import ../coverage { Side, original_side, your_side }

data Span { top: Int, bottom: Int }

pub fn scrolled() -> F64 { -(page.rect("html")?.y else panic("there's a page")) }

pub fn bring_pictures_into_sight(from: F64) {
  (some(original), some(yours)) = (picture_span(original_side), picture_span(your_side)) else return
  scroll = scroll_for(original, yours, from.round().to_int_clamped(), Window.size().1)
  Window.scroll("html", 0, scroll)

  // A phone also pans within a page that's zoomed in or too wide for it, which no scroll undoes.
  if scroll <= original.top { Window.scroll_into_view("picture-{original_side.number}") }
  Window.scroll_into_view("picture-{your_side.number}")
}

fn picture_span(side: Side) -> Span? {
  picture = try page.rect("#picture-{side.number}")
  top = scrolled() + picture.y
  Span { top: top.floor().to_int_clamped(), bottom: (top + picture.height).ceil().to_int_clamped() }
}

spec fn Span.is_in_sight(self, scroll: Int, height: Int) -> Bool {
  scroll <= @top and @bottom <= scroll + height
}

// The nearest scroll to `from` that has both pictures in a window of this height, or the viewer's
// if only one fits.
fn scroll_for(original: Span, yours: Span, from: Int, height: Int) -> Int {
  claim every scroll: Int {
    if yours.is_in_sight(scroll, height) { yours.is_in_sight(result, height) }
  }

  claim every scroll: Int {
    if yours.is_in_sight(scroll, height) and original.is_in_sight(scroll, height) {
      original.is_in_sight(result, height) and (result - from).abs() <= (scroll - from).abs()
    }
  }

  both = Span { top: min(original.top, yours.top), bottom: max(original.bottom, yours.bottom) }
  shown = if both.bottom - both.top <= height { both } else { yours }
  min(shown.top, max(from, shown.bottom - height))
}

test "the page moves no further than it must, and favours the viewer's picture in a short window" {
  (original, yours) = (Span { top: 100, bottom: 360 }, Span { top: 440, bottom: 700 })
  expect [0, 60, 500].map(from => scroll_for(original, yours, from, 664)) == [36, 60, 100]
  expect [0, 300, 500].map(from => scroll_for(original, yours, from, 480)) == [220, 300, 440]
}
