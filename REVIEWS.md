# Reviews

## 2027-01-08, at 74aebca

Two bugs, both in the scrapbook. Neither loses a clipping that could be read. No proved rule failed.

### Bugs

**1. In a book of five pages or more, Tab skips the later pages.**
- Input: save one clipping of each of five stories, with a comma after its first noun, as
  `viewer.store_clipping` does. At 320 by 600, open the Scrapbook with Enter, and keep pressing Tab.
- Right answer: Tab reaches all five "Put it back" buttons, as it reaches all four in a book of four.
  The ticket has each button work by keys, and README.md says that keys reach every clipping.
- What it did: Tab visits the first page's Tear out, link and button, leaves the pages, and comes
  round to that same page. Only one "Put it back" is in the document, and nothing tells a screen
  reader of more. It's the same at 640 by 390. At 1280 by 800, Tab reaches two pages of five, and two
  of eight. Scrolling first, by wheel, Page Down or End, brings other pages within reach. Five full
  pages of 18 were all reached.

**2. A saved clipping that can't be read is overwritten, and its warning goes.** This one is slight.
- Input: store the text `rubbish` as `scrapbook/MAYOR BUYS TIGER SHARK, TANK 1`, and open seed 1. At
  25 seconds, lift the first comma out of page three's headline, and let the picture settle.
- Right answer: README.md says that such a clipping "is left where it is, and the book goes on
  saying so".
- What it did: the new clipping replaced the record, and the book stopped saying that something
  couldn't be read. It takes the same reading in the same edition, so the owner may prefer this, and
  have the sentence changed.

### For the owner to decide
- **With storage full, the toast still says "Pasted in: 1 of 18".** The warning is only inside the
  book. Someone who doesn't open it gets just the browser's "Leave site?", and the clipping is gone
  after a reload. Should the toast say that it wasn't saved?
- **A clipping that goes back short of a mark pastes in a reading that you didn't make.** README.md
  says so. That clipping can then only be removed by tearing out its whole page.
- **At 320 by 600, its two toasts cover the foot of the photograph and most of the caption,** just as
  the picture settles. Try PIRATE SERENADES KING; PENGUIN, BALLOON! in the first seconds of seed 42.
- **Turn the phone to 640 by 390 after that, and the help covers the pin and the K of KING.** The view
  that "Put it back" flies to isn't fitted again, as the view at dawn is.
- **The misprint's delay can be 80 seconds,** where README.md has half a minute. That takes zooming
  right out at 1920 by 1030, and dropping it in the window's corner within the first second. A second
  later, the delay was under 10 seconds. Putting a clipping back at dawn delayed it by under 20.

### What was tried
- Seeds 1 to 4,000 and 999,999, left alone until breakfast. None panicked, and the fewest commas were
  21,125, on seed 380.
- Three seeds for an hour each, and one with its clock moved on by 18 hours, 3 days and 10 days. The
  count held and the news went on. The motion wasn't watched.
- A random viewer for four minutes on each of 60 seeds, with pointer, keys, resizes and clippings
  put back. The proved rules of pictures, lodged marks, holds and putting back were checked as it
  went, and so was each trail's end.
- In Chromium: books of 2 to 8 pages by Tab, wheel and Page Down, tearing out a middle page and
  reloading, dark mode, full storage, a rubbish record, and putting a clipping back at dawn, by touch,
  and while the keys carry a mark. The pictures that were looked at matched their headlines.
- Three slips, in a copy, that left every claim proved: a new story's picture appears with no swarm,
  Show all ends a hold, and "Put it back" deletes its clipping. README.md now says where those proofs
  stop.

Not tried: a real GPU, phone or screen reader, and a browser that refuses storage altogether.

## 2027-01-08, a second look, at 1d08a48

The code is as it was at 74aebca, so the two bugs above are still open. This review looked at the
cup, the trail's notice, doing things twice, and the browser's own settings. It found five more, all
small. None loses a clipping, and no settled picture was seen to differ from its headline.

### Bugs

**3. On a phone, "Show its whole trail" often puts the misprint behind the birth notice.**
- Input: seed 1 at 320 by 600. Press Show all at 40 seconds. At 60, press Down twice on the table,
  and Space twice, which lights comma no. 58,716. Press "Show its whole trail".
- Right answer: the whole trail is in view. The spec has it lead back to the first misprint.
- What it did: the trail runs up under the notice, which hides the misprint. The notice's Close puts
  the trail out too, so you have to move the view by hand. Working out that view for each of the
  24,150 swimmers at 125 seconds, the notice covers the misprint for about 20% of them at 320 by
  600, 27% at 640 by 390, 8% at 800 by 600 and under 1% at 1280 by 800.

**4. A double click on "Put it back" stops the camera short of page three.**
- Input: seed 42 at 800 by 600, with MAYOR BUYS TIGER SHARK, TANK in the book. At 28 seconds, press
  the bar's headline to go to that story. Open the book, and click "Put it back" twice, 150 ms apart.
- Right answer: page three comes into view with its pin and no trail lit, as it does after one click.
- What it did: the clipping went back, but the second click landed on the table. The camera stopped
  for good between pages two and three, with the headline, the pin and half the picture out of sight.
  The click also lit a comma's trail, which dimmed the room.

**5. With the browser's text set larger, buttons fall off the bar.**
- Input: set Chromium's font size to 24 ("Very large"), and open the page at 320 by 600 by touch.
- Right answer: README.md says that from 320 pixels wide the bar holds every control, with nothing
  spilling.
- What it did: New edition and Help are off the right edge, and the page doesn't scroll. At 720 by
  500 with a mouse, Help is off the edge, and the latest story's button has no width. At size 20
  ("Large") and 320 wide, only 12 pixels of Help are on the screen.

**6. Setting the cup down early can leave fewer than 20,000 commas at breakfast.**
- Input: seed 5 at 980 by 500. Press Coffee at 4 seconds, and at 6 drag the cup onto the misprint's
  red ring. Leave it there.
- Right answer: README.md promises 20,000 by breakfast, unless the misprint is moved or a clipping
  is put back.
- What it did: the bar read "8:00 am 16,687 commas too many". With the cup put there at 2, 5, 10 or
  20 seconds, 11 to 19 of seeds 1 to 100 fell short, and the fewest was 15,973. They all caught up
  within 11 seconds, so the owner may accept this like the misprint's delay, and have it written down.

**7. Courtship can zoom in on a dance that's under the cup.** This one is rare.
- Input: leave seed 1 alone, and press Courtship at 106.4 seconds.
- Right answer: a comma is seen wooing a full stop, as README.md says. Other dances were in the open.
- What it did: the view filled with coffee, and no dance could be seen. That moment lasts about half
  a second. With the cup set in the middle of page three's small print at dawn, it lasts from 23 to
  28 seconds.

### For the owner to decide
- **A clipping can be "put back" with no hold.** On seed 1 at 11 seconds, put back MAYOR BUYS TIGER,
  SHARK TANK! The toast says "Put back, but no exclamation mark was free", but the story isn't held,
  and by 20 seconds it has another comma. README.md says that page three is left as it is. The ticket
  only excuses the hold when it "already reads just so". Should this one be held too?
- **An exclamation mark's spare can't come in time for a clipping that's put back on arrival.** On 60
  seeds, with one put back at 10 seconds, the first was born at 138 to 151, and the hold ends at 130.
  That's half of every story's readings. Should the toast say that coffee would bring one sooner?
- **One tap on the cup, on its saucer, stops the unseen reader for that morning.** The cup then never
  comes to a paper by itself, and three seeds had no exclamation mark in 15 minutes.
- **On an upright phone, Show all leaves the cup out of sight,** though the help says to move it.
  The Coffee button still fetches it.

### What was tried
- The served page in Chromium, in real time, with site data blocked. The morning runs, the book gives
  both warnings, and a clipping outlasts a new edition, goes back and can be torn out.
- A double tap on Tear out whose second tap lands on "Tear it out". It's ignored, and nothing is lost.
- Dropping a comma on the bar, 25 new editions in a row, Back with the book open, eight odd seeds in
  the address, and windows from 100 by 60 to 4,400 by 400 at double density. None of those went wrong.
- 144 scrapbook photographs by eye, with every person, verb, pair and holder, parted in four ways.
  Each matched its headline.
- Pressing Coffee in the opening view at 0, 5 and 20 seconds, on 150 seeds. All had 20,000 by breakfast.

Not tried: a real GPU, phone or screen reader, or any browser but Chromium.
