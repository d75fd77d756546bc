// One story's page in the scrapbook.
import browser
import icons { Icon }
import widgets/dialog
import ../rules/headline { Headline }
import ../rules/scrapbook { Page }
import ./clippings
import ./filling { Glimpse }
import ./place_view { PlaceView }

action ask_to_tear_out(story: Headline) {
  skip if running

  is_sure = await dialog.confirm(
    "Tear out this page?",
    detail: "Its clippings of {story.text()} will be gone for good.",
    accept: "Tear it out",
    decline: "Keep it",
    is_destructive: true,
  )
  if is_sure { clippings.tear_out(story) }
}

pub view PageView(story: Headline, is_in_reach: Bool, ...section) {
  var glimpse = Glimpse {}
  live page: Page? = if @glimpse.detail(is_in_reach) == :placeholder {
    none
  } else {
    Page(story, clippings.all)
  }

  title = story.text()
  <section
    class="page"
    class.full={@page?.is_full() == true}
    class.placeholder={@page is none}
    style.height={if @page is none { "{@glimpse.height}px" } else { "auto" }}
    aria-label={title}
    on.mount={filling.watch(element, latest => { @glimpse = latest })}
    ...
  >
    <header>
      <h3>{title}</h3>
      if @page is some(page) {
        <p class="tally">{page.tally()}</p>
        <button class="ghost small" aria-label="Tear out {title}" on.click={ask_to_tear_out(story)}>
          <Icon name={icons.scissors}/>"Tear out"
        </button>
      }
    </header>
    if @page is some(page) {
      if page.is_full() {
        <p class="flourish">
          <Icon name={icons.sparkles}/>"Read all about it!"<Icon name={icons.sparkles}/>
        </p>
      }
      <ol>
        for index, place in page.places key index {
          <PlaceView place={place} has_photograph={@glimpse.detail(is_in_reach) == :photographs}/>
        }
      </ol>
    }
  </section>
}
