// The open scrapbook: any trouble with its storage, and then its pages.
import icons { Icon }
import widgets/dialog
import ../rules/scrapbook
import ./clippings
import ./cover
import ./filling { tab_reach }
import ./page_view { PageView }

pub view Book() {
  if cover.is_open {
    <dialog.Dialog class="book" aria-label="Scrapbook" on.close={cover.close()}>
      <header>
        <h2>"Scrapbook"</h2>
        <button class="ghost icon" aria-label="Close the scrapbook" on.click={cover.close()}>
          <Icon name={icons.x}/>
        </button>
      </header>
      <Pages/>
    </dialog.Dialog>
  }
  <dialog.ConfirmDialog/>
}

view Pages() {
  live stories = scrapbook.stories_in(clippings.all)
  live reach = tab_reach(@stories)

  <div class="pages" role="region" aria-label="Pages" tabindex="0" autofocus>
    if clippings.has_failed_to_read {
      <p class="trouble" role="alert">
        "What this browser had saved couldn't be read, so clippings may be missing."
      </p>
    }
    if clippings.has_failed_to_save {
      <p class="trouble" role="alert">
        "The scrapbook couldn't be saved in this browser. Its latest changes will last until you leave."
      </p>
    }
    if @stories.is_empty() and not clippings.is_loading {
      <p class="blank">
        "Nothing is pasted in yet. Set a mark in a headline, or lift one out, to hold that story. "
        "Each time its picture settles, that reading is pasted in here. Every story has 18."
      </p>
    }
    for index, story in @stories key story.text() {
      <PageView
        story={story}
        is_in_reach={@reach.has(index)}
        on.focusin={@reach.follow_focus(story)}
      />
    }
  </div>
}
