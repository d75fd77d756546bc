// The scrapbook's clippings, as they're kept in the browser.
import storage
import ../life/holding { Reading }
import ../print/edition { Seed }
import ../rules/headline { Headline }
import ../rules/scrapbook { Clipping, story_of }

// Each clipping is a record of its own, so no tab's save can overwrite another's.
live saved = storage.records<Clipping>("scrapbook", shows_notice: false)

pub live all = @saved.all.values()
pub live is_loading = @saved.is_loading
pub live has_failed_to_read = @saved.is_unavailable or not @saved.unreadable.is_empty()
pub live has_failed_to_save = @saved.has_failed

// Returns false if the book already has that reading.
pub fn paste(reading: Reading, edition: Seed) -> Bool {
  Reading { headline, is_hatched } = reading
  if @all.any(clipping => clipping.headline == headline) { return false }

  pasted_at = scrapbook.time_to_paste(@all, Clock.now())
  @saved.set("{headline.text()} {edition}", Clipping { headline, is_hatched, edition, pasted_at })
  true
}

pub fn tear_out(story: Headline) {
  for key, clipping in copy @saved.all {
    if story_of(clipping.headline) == story { @saved.remove(key) }
  }
}

// Waits for the change that has just been made, but no longer than this.
pub fn is_saved_within(time: Duration) -> Bool {
  // An earlier save's failure says nothing about this one.
  had_failed = @saved.has_failed
  await race(
    () => await sleep(time),
    () => {
      await until @saved.is_saved or (@saved.has_failed and not had_failed)
    },
  )
  @saved.is_saved
}

// Waits for as long as it takes, which may be forever.
pub fn is_saved_in_the_end() -> Bool {
  await until @saved.is_saved or @saved.has_failed
  @saved.is_saved
}
