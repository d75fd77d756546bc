// How much of each page is filled in. A book can have thousands, so a page is only filled in while
// it's near the view, or while the next Tab could land on it.
import browser
import ../rules/headline { Headline }

// A `placeholder` is a heading over a blank. Photographs are slow to print, so a page that's out of
// sight has at most its `words`.
pub type Detail = placeholder | words | photographs

// A page as it was last seen. As a placeholder it keeps that `height`, so that the others stay put.
// Until then it has a typical page's, in pixels.
pub data Glimpse { is_near_view: Bool = false, height: F64 = 900 }

pub fn Glimpse.detail(self, is_in_reach: Bool) -> Detail {
  if @is_near_view { :photographs } else if is_in_reach { :words } else { :placeholder }
}

// Reports each time that a page comes near the view, or leaves it.
pub fn watch(page: HTMLElement, report: later nonblocking fn(Glimpse)) {
  IntersectionObserver(
    entries => for entry in entries {
      report(Glimpse {
        is_near_view: entry.is_intersecting,
        height: entry.bounding_client_rect.height,
      })
    },
    root: page.parent_element,
    root_margin: "100% 0px",
  ).observe(page)
}

// The pages that the next Tab could land on.
pub helper tab_reach(stories: [Headline]) {
  var focused: Headline? = none
  live focused_index = if @focused is some(story) { stories.find(story) } else { none }

  // Tab comes into the book at either end, and goes on from a page to one that's beside it.
  pub fn has(index: Size) -> Bool {
    index == 0
      or index == stories.size - 1
      or (@focused_index is some(at) and (index - at).abs() <= 1)
  }

  // Filling in the page above may push the focus out of view, and not every browser makes up for
  // it.
  pub action follow_focus(story: Headline) {
    restart if running

    if @focused == story { return }
    @focused = story
    await next_draw()
    if document.query_selector(".pages :focus-visible") is some(control) {
      control.scroll_into_view(block: :nearest)
    }
  }
}
