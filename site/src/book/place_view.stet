// One of a page's 18 places, with its clipping or else the reading that's wanted there.
import ../commands
import ../rules/headline { Headline }
import ../rules/scrapbook { Clipping, Place }
import ./cover
import ./darkroom { Photograph }

fn put_back(clipping: Clipping) {
  cover.close()
  commands.send(:put_back(clipping.headline))
}

pub view PlaceView(place: Place, has_photograph: Bool) {
  if place.clipping is some(clipping) {
    <li class="filled"><ClippingView clipping={clipping} has_photograph={has_photograph}/></li>
  } else {
    <li class="wanted"><small>"Wanted"</small><Banner headline={place.wanted}/></li>
  }
}

view ClippingView(clipping: Clipping, has_photograph: Bool) {
  <figure class="clipping">
    <Banner headline={clipping.headline}/>
    <Photograph clipping={clipping} is_wanted={has_photograph}/>
    <figcaption>
      <p class="caption">{clipping.headline.scene().caption()}</p>
      <div class="row">
        <a href="/?seed={clipping.edition}" on.click={cover.close()}>
          "Edition {clipping.edition}"
        </a>
        <button
          class="small"
          aria-description={clipping.headline.text()}
          on.click={put_back(clipping)}
        >
          "Put it back"
        </button>
      </div>
    </figcaption>
  </figure>
}

// Each mark has the ink that it has on the table.
view Banner(headline: Headline) {
  <p class="banner">
    <span class="opening">{headline.opening()}</span>
    for gap, noun in headline.nouns() key gap {
      " {noun}"
      if headline.marks[gap] is some(mark) { <span class="ink-{mark.name}">{mark.symbol}</span> }
    }
  </p>
}
