// The toasts that tell of a clipping.
import widgets/toasts
import ../rules/headline { Headline }
import ../rules/scrapbook { Page, story_of }
import ../world { Shortfall }
import ./clippings

// The viewer has to hear within two seconds of a clipping that isn't saved.
const longest_save = 1500ms

// A save may fail, be slow or never end, so only a clipping that's on disk is called pasted in.
pub action tell_of_pasting(headline: Headline) {
  overlap if running

  tally = Page(story_of(headline), clippings.all).tally()
  if not await clippings.is_saved_within(longest_save) {
    toasts.show("Clipping not saved", kind: :error)
    if not await clippings.is_saved_in_the_end() { return }
  }

  toasts.show("Pasted in: {tally}", duration: 3s)
}

pub fn tell_of_shortfall(shortfall: Shortfall) {
  names = shortfall.marks.map(mark => mark.title.lower_ascii())
  toasts.show("Put back, but no {names.join(" or ")} was free.")
}
