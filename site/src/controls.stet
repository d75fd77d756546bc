// The canvas and the bar under it. They turn the viewer's doings into commands for the world.
import browser
import icons { Icon }
import router
import shading { Vec2, vec2 }
import extra/gestures { Motion, Pointers }
import ./book/cover
import ./bulletin { BirthNotice, Bulletin }
import ./commands { send }
import ./print/edition { Seed, another_seed, roll_count }

pub var screen: HTMLCanvasElement? = none
var pointers = Pointers()
pub var shows_help = true

task put_help_away {
  await sleep(25s)
  @shows_help = false
}

fn point(x: F64, y: F64) -> Vec2 { vec2(F32(x), F32(y)) }

fn pan(motion: Motion) {
  send(:pan(point(motion.x, motion.y), point(motion.dx, motion.dy), F32(motion.scale)))
}

fn press(event: PointerEvent) {
  if event.button != 0 { return }
  @shows_help = false
  @pointers.press(event)

  // A second finger begins a pinch, so whatever the first one held is let go.
  send(if @pointers.count() == 1 { :press(point(event.x, event.y)) } else { :release(false) })
}

fn drag(event: PointerEvent) {
  motion = @pointers.move(event) else return
  if motion.pointer_count > 1 {
    pan(motion)
  } else {
    send(:drag(point(motion.x, motion.y), point(motion.dx, motion.dy)))
  }
}

fn cancel(event: PointerEvent) {
  @pointers.cancel(event)
  send(:release(false))
}

fn steer(event: KeyEvent) {
  if event.key == "Escape" { send(:put_out_trail) }
  canvas = @screen else return
  if event.key == "Enter" {
    send(:press(point(F64(canvas.client_width), F64(canvas.client_height)) / 2))
    send(:release(true))
    @shows_help = false
  }

  if event.key == " " and not event.repeat {
    send(:lift_or_set_down)
    @shows_help = false
  }

  motion = gestures.key(event, F64(canvas.client_width), F64(canvas.client_height)) else return
  event.prevent_default()
  if motion.scale == 0 { send(:show_table) } else { pan(motion) }
}

pub view Table() {
  <canvas
    role="img"
    aria-label="A table of newspapers, overrun by commas. Arrow keys move, plus and minus zoom, Enter touches the comma or pin in the middle, and Space lifts the nearest or sets it down."
    tabindex="0"
    on.mount={@screen = element}
    on.keydown={steer(event)}
    on.wheel.prevent={pan(gestures.wheel(event, always_zooms: true))}
    on.pointerdown={press(event)}
    on.pointermove={drag(event)}
    on.pointerup={send(:release(@pointers.lift(event)))}
    on.pointercancel={cancel(event)}
  ></canvas>
}

pub view Bar(news: Bulletin, seed: Seed) {
  <footer>
    <p class="census"><time>{news.clock}</time><span>{news.census}</span></p>
    <button class="plain latest" data-tip="Go to this story" on.click={send(:show_latest_news)}>
      {news.headline}
    </button>
    <div class="actions">
      // This stands in for the headline where there's no room for that.
      <Action
        label="Latest story"
        icon={icons.megaphone}
        id="latest-story"
        data-tip="Go to the latest story"
        on.click={send(:show_latest_news)}
      />
      <Action
        label="Coffee"
        icon={icons.coffee}
        data-tip="Set the cup down here, or put it back"
        on.click={send(:move_cup)}
      />
      <Action
        label="Courtship"
        icon={icons.heart}
        disabled={not news.has_courtship}
        data-tip="Zoom in on a comma and a full stop"
        on.click={send(:show_courtship)}
      />
      <Action
        label="Tour"
        icon={icons.video}
        aria-pressed={news.is_touring}
        data-tip="Let the camera wander"
        on.click={send(:toggle_tour)}
      />
      <Action
        label="Scrapbook"
        icon={icons.book_open}
        data-tip="See the readings that you've kept"
        on.click={cover.open()}
      />
      <Action
        label="New edition"
        icon={icons.newspaper}
        data-tip="Print another morning's papers"
        on.click={router.push("/?seed={another_seed(seed, Random.below(roll_count))}")}
      />
      <Action
        label="Help"
        icon={icons.info}
        aria-pressed={@shows_help}
        on.click={@shows_help = not @shows_help}
      />
    </div>
  </footer>
}

pub view Help() {
  <aside class="notice" aria-label="Help">
    <h2>"Advice to readers"</h2>
    <p><b>"Touch"</b>" a comma to trace its family."</p>
    <p>
      <b>"Drag"</b>" one into a headline, or out, to hold that story until you touch its pin. "
      "Use its spare marks to fill your Scrapbook."
    </p>
    <p>
      <b>"Move"</b>" the cup onto a paper. "
      "Commas raise semicolons, or exclamation marks after coffee."
    </p>
    <p><b>"Scroll"</b>" or pinch to look closer."</p>
    <p class="keys"><b>"Keys:"</b>" arrows move, Enter touches, and Space lifts or sets down."</p>
  </aside>
}

pub view BirthNoticeView(notice: BirthNotice) {
  <aside class="notice" aria-label="Birth notice">
    <h2>{notice.title}</h2>
    <p>{notice.details}</p>
    <div class="row">
      <button class="link" on.click={send(:show_trail)}>"Show its whole trail"</button>
      <button class="link end" on.click={send(:put_out_trail)}>"Close"</button>
    </div>
  </aside>
}

pub view NoSuchEdition() {
  var is_closed = false

  if not @is_closed {
    <div class="notice erratum">
      <p role="alert">"There's no such edition. They run from 1 to 999,999, so here is no. 1."</p>
      <button class="ghost small icon" aria-label="Close this notice" on.click={@is_closed = true}>
        <Icon name={icons.x}/>
      </button>
    </div>
  }
}

view Action(label: Str, icon: icons.Drawing, ...button) {
  <button class="ghost small" aria-label={label} ...>
    <Icon name={icon}/><span>{label}</span>
  </button>
}
