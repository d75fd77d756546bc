# Reviews

## 2027-01-08, at 74aebca

Two bugs, both in the scrapbook. Neither loses a clipping that could be read. No proved rule failed.

### Bugs

**1. In a book of five pages or more, Tab skips the later pages.**
- Input: save one clipping of each of five stories, with a comma after its first noun, as
  `viewer.store_clipping` does. At 320 by 600, open the Scrapbook with Enter, and keep pressing Tab.
- Right answer: Tab reaches all five "Put it back" buttons, as it reaches all four in a book of four.
  The ticket has each button work by keys, and README.md says that keys reach every clipping.
- What it did: Tab visits the first page's Tear out, link and button, leaves the pages, and comes
  round to that same page. Only one "Put it back" is in the document, and nothing tells a screen
  reader of more. It's the same at 640 by 390. At 1280 by 800, Tab reaches two pages of five, and two
  of eight. Scrolling first, by wheel, Page Down or End, brings other pages within reach. Five full
  pages of 18 were all reached.

**2. A saved clipping that can't be read is overwritten, and its warning goes.** This one is slight.
- Input: store the text `rubbish` as `scrapbook/MAYOR BUYS TIGER SHARK, TANK 1`, and open seed 1. At
  25 seconds, lift the first comma out of page three's headline, and let the picture settle.
- Right answer: README.md says that such a clipping "is left where it is, and the book goes on
  saying so".
- What it did: the new clipping replaced the record, and the book stopped saying that something
  couldn't be read. It takes the same reading in the same edition, so the owner may prefer this, and
  have the sentence changed.

### For the owner to decide
- **With storage full, the toast still says "Pasted in: 1 of 18".** The warning is only inside the
  book. Someone who doesn't open it gets just the browser's "Leave site?", and the clipping is gone
  after a reload. Should the toast say that it wasn't saved?
- **A clipping that goes back short of a mark pastes in a reading that you didn't make.** README.md
  says so. That clipping can then only be removed by tearing out its whole page.
- **At 320 by 600, its two toasts cover the foot of the photograph and most of the caption,** just as
  the picture settles. Try PIRATE SERENADES KING; PENGUIN, BALLOON! in the first seconds of seed 42.
- **Turn the phone to 640 by 390 after that, and the help covers the pin and the K of KING.** The view
  that "Put it back" flies to isn't fitted again, as the view at dawn is.
- **The misprint's delay can be 80 seconds,** where README.md has half a minute. That takes zooming
  right out at 1920 by 1030, and dropping it in the window's corner within the first second. A second
  later, the delay was under 10 seconds. Putting a clipping back at dawn delayed it by under 20.

### What was tried
- Seeds 1 to 4,000 and 999,999, left alone until breakfast. None panicked, and the fewest commas were
  21,125, on seed 380.
- Three seeds for an hour each, and one with its clock moved on by 18 hours, 3 days and 10 days. The
  count held and the news went on. The motion wasn't watched.
- A random viewer for four minutes on each of 60 seeds, with pointer, keys, resizes and clippings
  put back. The proved rules of pictures, lodged marks, holds and putting back were checked as it
  went, and so was each trail's end.
- In Chromium: books of 2 to 8 pages by Tab, wheel and Page Down, tearing out a middle page and
  reloading, dark mode, full storage, a rubbish record, and putting a clipping back at dawn, by touch,
  and while the keys carry a mark. The pictures that were looked at matched their headlines.
- Three slips, in a copy, that left every claim proved: a new story's picture appears with no swarm,
  Show all ends a hold, and "Put it back" deletes its clipping. README.md now says where those proofs
  stop.

Not tried: a real GPU, phone or screen reader, and a browser that refuses storage altogether.
