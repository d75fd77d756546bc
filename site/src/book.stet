// The scrapbook, as it's shown.
import browser
import icons { Icon }
import widgets/dialog
import ./book/clippings
import ./book/cover
import ./commands
import ./draw/offprint
import ./rules/headline { Headline }
import ./rules/scrapbook { Clipping, Page, reading_count }

// In pixels. It stands in for the height of a page that hasn't been seen yet.
const typical_page_height = 900.0

action ask_to_tear_out(story: Headline) {
  skip if running

  is_sure = await dialog.confirm(
    "Tear out this page?",
    detail: "Its clippings of {story.text()} will be gone for good.",
    accept: "Tear it out",
    decline: "Keep it",
    is_destructive: true,
  )
  if is_sure { clippings.tear_out(story) }
}

fn put_back(clipping: Clipping) {
  cover.close()
  commands.send(:put_back(clipping.headline))
}

// Photographs are printed in turn, skipping any that's no longer wanted.
action develop(canvas: HTMLCanvasElement, clipping: Clipping) {
  queue if running

  if canvas.is_connected {
    await offprint.print(canvas, clipping.headline.scene(), clipping.is_hatched)
  }
}

pub view Book() {
  if cover.is_open {
    <dialog.Dialog class="book" aria-label="Scrapbook" on.close={cover.close()}>
      <header>
        <h2>"Scrapbook"</h2>
        <button class="ghost icon" aria-label="Close the scrapbook" on.click={cover.close()}>
          <Icon name={icons.x}/>
        </button>
      </header>
      <Pages/>
    </dialog.Dialog>
  }
  <dialog.ConfirmDialog/>
}

view Pages() {
  var focused: Headline? = none
  live stories = scrapbook.stories_in(clippings.all)
  live focused_index = if @focused is some(story) { @stories.find(story) } else { none }

  // Tab comes into the book at either end, and goes on from a page to one that's beside it.
  fn is_in_reach(index: Size) -> Bool {
    index == 0
      or index == @stories.size - 1
      or (@focused_index is some(at) and (index - at).abs() <= 1)
  }

  // Filling in the page above may push the focus out of view, and not every browser makes up for
  // it.
  action turn_to(story: Headline) {
    restart if running

    if @focused == story { return }
    @focused = story
    await next_draw()
    if document.query_selector(".pages :focus-visible") is some(control) {
      control.scroll_into_view(block: :nearest)
    }
  }

  <div class="pages" role="region" aria-label="Pages" tabindex="0" autofocus>
    if clippings.has_failed_to_read {
      <p class="trouble" role="alert">
        "What this browser had saved couldn't be read, so clippings may be missing."
      </p>
    }
    if clippings.has_failed_to_save {
      <p class="trouble" role="alert">
        "The scrapbook couldn't be saved in this browser. Its latest changes will last until you leave."
      </p>
    }
    if @stories.is_empty() and not clippings.is_loading {
      <p class="blank">
        "Nothing is pasted in yet. Set a mark in a headline, or lift one out, to hold that story. "
        "Each time its picture settles, that reading is pasted in here. Every story has 18."
      </p>
    }
    for index, story in @stories key story.text() {
      <PageView story={story} is_in_reach={is_in_reach(index)} on.focusin={turn_to(story)}/>
    }
  </div>
}

// A book can have thousands of pages, so most are only a heading and a blank of the page's height.
// One is filled in while it's near the view, or while the next Tab could land on it.
view PageView(story: Headline, is_in_reach: Bool, ...section) {
  var is_near = false
  var height = typical_page_height
  live page: Page? = if @is_near or is_in_reach { Page(story, clippings.all) } else { none }
  live is_full = @page?.filled() == reading_count

  fn notice(sighting: IntersectionObserverEntry) {
    (@is_near, @height) = (sighting.is_intersecting, sighting.bounding_client_rect.height)
  }

  <section
    class="page"
    class.full={@is_full}
    style.height={if @page is none { "{@height}px" } else { "auto" }}
    aria-label={story.text()}
    on.mount={
      IntersectionObserver(
        sightings => for sighting in sightings { notice(sighting) },
        root: element.parent_element,
        root_margin: "100% 0px",
      ).observe(element)
    }
    ...
  >
    <header>
      <h3>{story.text()}</h3>
      if @page is some(page) {
        <p class="tally">{page.tally()}</p>
        <button
          class="ghost small"
          aria-label="Tear out {story.text()}"
          on.click={ask_to_tear_out(story)}
        >
          <Icon name={icons.scissors}/>"Tear out"
        </button>
      }
    </header>
    if @is_full {
      <p class="flourish">
        <Icon name={icons.sparkles}/>"Read all about it!"<Icon name={icons.sparkles}/>
      </p>
    }
    if @page is some(page) {
      <ol>
        for index, place in page.places key index {
          if place.clipping is some(clipping) {
            <li class="filled"><ClippingView clipping={clipping} is_near={@is_near}/></li>
          } else {
            <li class="wanted"><small>"Wanted"</small><Banner headline={place.wanted}/></li>
          }
        }
      </ol>
    }
  </section>
}

// Its photograph is slow to print, so that waits until its page `is_near` the view.
view ClippingView(clipping: Clipping, is_near: Bool) {
  <figure class="clipping">
    <Banner headline={clipping.headline}/>
    <canvas
      key={(clipping.is_hatched, is_near)}
      role="img"
      aria-label="Its photograph"
      on.mount={if is_near { develop(element, clipping) }}
    ></canvas>
    <figcaption>
      <p class="caption">{clipping.headline.scene().caption()}</p>
      <div class="row">
        <a href="/?seed={clipping.edition}" on.click={cover.close()}>
          "Edition {clipping.edition}"
        </a>
        <button
          class="small"
          aria-description={clipping.headline.text()}
          on.click={put_back(clipping)}
        >
          "Put it back"
        </button>
      </div>
    </figcaption>
  </figure>
}

// Each mark has the ink that it has on the table.
view Banner(headline: Headline) {
  <p class="banner">
    <span class="opening">{headline.opening()}</span>
    for gap, noun in headline.nouns() key gap {
      " {noun}"
      if headline.marks[gap] is some(mark) { <span class="ink-{mark.name}">{mark.symbol}</span> }
    }
  </p>
}
