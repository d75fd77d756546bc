// The page: it passes commands to the world, steps it 60 times a second, and draws it.
import browser
import gpu
import graphics
import router
import extra/zoomable/buttons { Buttons }
import widgets/dialog
import widgets/toasts { ToastList }
import widgets/tooltips { Tooltips }
import ./book/book { Book }
import ./book/clippings
import ./book/messages
import ./bulletin { Bulletin }
import ./clearings { Clearings }
import ./commands
import ./controls { Bar, BirthNoticeView, Help, NoSuchEdition, Table }
import ./double_click
import ./draw/painter { Painter }
import ./life/holding { Reading }
import ./print/edition { Seed, parse_seed }
import ./world { Command, World }

// A page is only torn out of the scrapbook once the viewer has said yes.
claim before clippings.tear_out(_) { dialog.confirm returned true }

const tick_ms = 1000.0 / 60.0

// A hidden tab gets no frames, and shouldn't have to make up for them all.
const longest_frame_ms = 250.0

var has_gpu: Bool? = none
var gpus_lost = 0
var latest: Bulletin? = none
live asked_seed = router.query("seed")
live seed = parse_seed(@asked_seed) else 1

// A browser may take its GPU away, as after a long sleep, and then have none for a while.
task find_gpu {
  loop {
    @has_gpu = await gpu.start()
    if @has_gpu == true {
      await gpu.lost()
      @has_gpu = none
      @gpus_lost += 1
    }

    await sleep(2s)
  }
}

// The world waits while there's no GPU, and then goes on from where it was.
task play {
  run while controls.screen is some(canvas)
  restart on @seed

  var world = World(@seed, clearings.size_of(canvas))
  if Window.matches_media("(prefers-reduced-motion: reduce)") { world.obey(:toggle_tour) }
  loop {
    _ = await Window.next_frame()

    // Nothing is being drawn, so the viewer can't have seen what most commands would act on.
    pass_on(edit world, commands.take_all().filter(command => command.works_unseen()))
    if @has_gpu == true { await animate(edit world, canvas) }
  }
}

// Runs until its GPU is lost. A hidden tab gets no frames, so it may have another by the next one.
fn animate(edit world: World, canvas: HTMLCanvasElement) {
  // A release may have been missed while there was no GPU.
  world.obey(:release(false))

  lost_before = @gpus_lost
  var painter = Painter(world.outbreak)
  var now = await Window.next_frame(), unspent = tick_ms / 4
  while @gpus_lost == lost_before {
    if clearings.measure(canvas) is some(viewport) { world.resize(viewport) }
    pass_on(edit world, commands.take_all())
    while unspent >= tick_ms {
      world.tick()
      unspent -= tick_ms
    }

    for reading in world.take_readings() { keep(reading, world.outbreak.edition.seed) }
    graphics.resize_to_display(canvas)
    moved = world.take_moved()
    painter.draw(world, moved, canvas)
    @latest = Bulletin(world)

    before = now
    now = await Window.next_frame()
    unspent = min(unspent + now - before, longest_frame_ms)
  }
}

fn pass_on(edit world: World, asked: [Command]) {
  for command in asked { world.obey(command) }
  for shortfall in world.take_shortfalls() { messages.tell_of_shortfall(shortfall) }
}

fn keep(reading: Reading, edition: Seed) {
  if clippings.paste(reading, edition) { messages.tell_of_pasting(reading.headline) }
}

view Page() {
  <main class="light" on.mount={double_click.listen()}>
    <h1 class="sr-only">"The Comma Outbreak"</h1>
    <div class="stage">
      <Table/>
      <Clearings/>
      if @has_gpu == false {
        <div class="notices"><p class="notice">"This page needs WebGPU."</p></div>
      }
      if @latest is some(news) {
        <div class="notices">
          if @asked_seed is some(asked) and parse_seed(asked) is none {
            <NoSuchEdition key={asked}/>
          }
          if controls.shows_help {
            <Help/>
          } else if news.notice is some(notice) {
            <BirthNoticeView notice={notice}/>
          }
        </div>
        <Buttons
          can_zoom_in={news.can_zoom_in}
          can_zoom_out={news.can_zoom_out}
          on.zoom={commands.send(if value == 0 { :show_table } else { :zoom(F32(value)) })}
        />
      }
    </div>
    if @latest is some(news) { <Bar news={news} seed={@seed}/> }
    <Book/>
    <ToastList/>
    <Tooltips/>
  </main>
}
