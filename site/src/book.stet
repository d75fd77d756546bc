// The scrapbook, as it's kept in the browser and shown.
import browser
import icons { Icon }
import storage
import widgets/dialog
import widgets/toasts
import ./controls
import ./draw/offprint
import ./life/holding { Reading }
import ./print/edition { Seed }
import ./rules/headline { Headline }
import ./rules/scrapbook { Clipping, Page, reading_count, story_of }
import ./world { Shortfall }

// The viewer has to hear within two seconds of a clipping that isn't saved.
const longest_save = 1500ms

// In pixels. It stands in for the height of a page that hasn't been seen yet.
const typical_page_height = 900.0

// Each clipping is a record of its own, so no tab's save can overwrite another's.
live saved = storage.records<Clipping>("scrapbook", shows_notice: false)
live clippings = @saved.all.values()

pub var is_open = false

pub fn open() { @is_open = true }

pub fn paste(reading: Reading, edition: Seed) {
  Reading { headline, is_hatched } = reading
  if @clippings.any(clipping => clipping.headline == headline) { return }

  pasted_at = scrapbook.time_to_paste(@clippings, Clock.now())
  @saved.set("{headline.text()} {edition}", Clipping { headline, is_hatched, edition, pasted_at })
  tell_of_pasting(Page(story_of(headline), @clippings))
}

// A save may fail, be slow or never end, so only a clipping that's on disk is called pasted in.
action tell_of_pasting(page: Page) {
  overlap if running

  // An earlier save's failure says nothing about this one.
  had_failed = @saved.has_failed
  await race(
    () => await sleep(longest_save),
    () => {
      await until @saved.is_saved or (@saved.has_failed and not had_failed)
    },
  )
  if not @saved.is_saved {
    toasts.show("Clipping not saved", kind: :error)
    await until @saved.is_saved or @saved.has_failed
  }

  if @saved.is_saved { toasts.show("Pasted in: {tally(page)}", duration: 3s) }
}

action ask_to_tear_out(story: Headline) {
  skip if running

  is_sure = await dialog.confirm(
    "Tear out this page?",
    detail: "Its clippings of {story.text()} will be gone for good.",
    accept: "Tear it out",
    decline: "Keep it",
    is_destructive: true,
  )
  if is_sure { tear_out(story) }
}

pub fn tear_out(story: Headline) {
  for key, clipping in copy @saved.all {
    if story_of(clipping.headline) == story { @saved.remove(key) }
  }
}

fn put_back(clipping: Clipping) {
  @is_open = false
  controls.send(:put_back(clipping.headline))
}

pub fn tell_of_shortfall(shortfall: Shortfall) {
  names = shortfall.marks.map(mark => mark.title.lower_ascii())
  toasts.show("Put back, but no {names.join(" or ")} was free.")
}

// Photographs are printed in turn, skipping any that's no longer wanted.
action develop(canvas: HTMLCanvasElement, clipping: Clipping) {
  queue if running

  if canvas.is_connected {
    await offprint.print(canvas, clipping.headline.scene(), clipping.is_hatched)
  }
}

fn tally(page: Page) -> Text { "{page.filled()} of {reading_count}" }

pub view Book() {
  if @is_open {
    <dialog.Dialog class="book" aria-label="Scrapbook" on.close={@is_open = false}>
      <header>
        <h2>"Scrapbook"</h2>
        <button class="ghost icon" aria-label="Close the scrapbook" on.click={@is_open = false}>
          <Icon name={icons.x}/>
        </button>
      </header>
      <Pages/>
    </dialog.Dialog>
  }
  <dialog.ConfirmDialog/>
}

view Pages() {
  var focused: Headline? = none
  live stories = scrapbook.stories_in(@clippings)
  live focused_index = if @focused is some(story) { @stories.find(story) } else { none }

  // Tab comes into the book at either end, and goes on from a page to one that's beside it.
  fn is_in_reach(index: Size) -> Bool {
    index == 0
      or index == @stories.size - 1
      or (@focused_index is some(at) and (index - at).abs() <= 1)
  }

  // Filling in the page above may push the focus out of view, and not every browser makes up for
  // it.
  action turn_to(story: Headline) {
    restart if running

    if @focused == story { return }
    @focused = story
    await next_draw()
    if document.query_selector(".pages :focus-visible") is some(control) {
      control.scroll_into_view(block: :nearest)
    }
  }

  <div class="pages" role="region" aria-label="Pages" tabindex="0" autofocus>
    if @saved.is_unavailable or not @saved.unreadable.is_empty() {
      <p class="trouble" role="alert">
        "What this browser had saved couldn't be read, so clippings may be missing."
      </p>
    }
    if @saved.has_failed {
      <p class="trouble" role="alert">
        "The scrapbook couldn't be saved in this browser. Its latest changes will last until you leave."
      </p>
    }
    if @stories.is_empty() and not @saved.is_loading {
      <p class="blank">
        "Nothing is pasted in yet. Set a mark in a headline, or lift one out, to hold that story. "
        "Each time its picture settles, that reading is pasted in here. Every story has 18."
      </p>
    }
    for index, story in @stories key story.text() {
      <Leaf story={story} is_in_reach={is_in_reach(index)} on.focusin={turn_to(story)}/>
    }
  </div>
}

// A book can have thousands of pages, so most are only a heading and a blank of the page's height.
// One is filled in while it's near the view, or while the next Tab could land on it.
view Leaf(story: Headline, is_in_reach: Bool, ...section) {
  var is_near = false
  var height = typical_page_height
  live page: Page? = if @is_near or is_in_reach { Page(story, @clippings) } else { none }
  live is_full = @page?.filled() == reading_count

  fn notice(sighting: IntersectionObserverEntry) {
    (@is_near, @height) = (sighting.is_intersecting, sighting.bounding_client_rect.height)
  }

  <section
    class="leaf"
    class.full={@is_full}
    style.height={if @page is none { "{@height}px" } else { "auto" }}
    aria-label={story.text()}
    on.mount={
      IntersectionObserver(
        sightings => for sighting in sightings { notice(sighting) },
        root: element.parent_element,
        root_margin: "100% 0px",
      ).observe(element)
    }
    ...
  >
    <header>
      <h3>{story.text()}</h3>
      if @page is some(page) {
        <p class="tally">{tally(page)}</p>
        <button
          class="ghost small"
          aria-label="Tear out {story.text()}"
          on.click={ask_to_tear_out(story)}
        >
          <Icon name={icons.scissors}/>"Tear out"
        </button>
      }
    </header>
    if @is_full {
      <p class="flourish">
        <Icon name={icons.sparkles}/>"Read all about it!"<Icon name={icons.sparkles}/>
      </p>
    }
    if @page is some(page) {
      <ol>
        for index, place in page.places key index {
          if place.clipping is some(clipping) {
            <li class="filled"><Cutting clipping={clipping} is_near={@is_near}/></li>
          } else {
            <li class="wanted"><small>"Wanted"</small><Banner headline={place.wanted}/></li>
          }
        }
      </ol>
    }
  </section>
}

// Its photograph is slow to print, so that waits until its page `is_near` the view.
view Cutting(clipping: Clipping, is_near: Bool) {
  <figure class="cutting">
    <Banner headline={clipping.headline}/>
    <canvas
      key={(clipping.is_hatched, is_near)}
      role="img"
      aria-label="Its photograph"
      on.mount={if is_near { develop(element, clipping) }}
    ></canvas>
    <figcaption>
      <p class="caption">{clipping.headline.scene().caption()}</p>
      <div class="row">
        <a href="/?seed={clipping.edition}" on.click={@is_open = false}>
          "Edition {clipping.edition}"
        </a>
        <button
          class="small"
          aria-description={clipping.headline.text()}
          on.click={put_back(clipping)}
        >
          "Put it back"
        </button>
      </div>
    </figcaption>
  </figure>
}

// Each mark has the ink that it has on the table.
view Banner(headline: Headline) {
  <p class="banner">
    <span class="opening">{headline.opening()}</span>
    for gap, noun in headline.nouns() key gap {
      " {noun}"
      if headline.marks[gap] is some(mark) { <span class="ink-{mark.name}">{mark.symbol}</span> }
    }
  </p>
}
