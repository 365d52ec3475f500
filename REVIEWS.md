# Reviews

## 2027-01-09, at 00b5976

One bug was found, and it's rare.

### Bug: a child is pushed out of the pool, and then can't be given a bubble

**Input.** Open `?raft=113` and start Lantern finale. With Blow, tap each of these children, all of
whom are complaining, at these seconds of the ride: Lulu at 10 and 17, Effie at 21, Wren at 26, Xia
at 27, Lulu at 28, Quin at 29, Rui at 30, Ada at 31 and Effie at 32. Then tap Teo, who is "Outside!",
at 33, 34, 36 and 37, with a tap on Rui at 35.

**The right answer.** Teo stays in the pool, and a tap on him blows a bubble round him. How to play
says of a child who's outside, "Blow a bubble round them", and README.md said that a press on a child
works whenever they're clear of the walls. He's 18 units from the nearest wall, where 13 is enough.
There's soap for two taps or more, and the pool isn't full.

**What it did.** A swelling cell pushes Teo over the rim, and he stands there from 32 seconds on. The
booth still lists him as "In the pool", and the wand's ring snaps to him, but all four taps are
refused with "Bubbles only form in the pool." He goes home at 38 seconds, with "left early" and
"0% cozy".

**With the keyboard.** Open `?raft=3` and start Lantern finale. At 12, 15, 21, 24 and 30 seconds,
press N and hold Space for 2.75 seconds. Hana is pushed onto the boardwalk, on top of the queue, and
N and Space at 33 seconds get the same refusal.

Both were seen on the built page in Chromium, stepped at four frames a second so that the times were
exact. They're the only two that turned up in some 7,000 scripted rides that blew on whoever
complained.

### For the owner to decide

- **A child who goes home early can be "Close enough".** Leave Morning paddle on raft 42 alone. Rui's
  results say "left early" and "Close enough · 6 of 8 s", since Rui's friend Kofi finished. The
  ticket says that running out of comfort doesn't count as finishing, but friends must also win
  together. This is the question at the top of README.md.
- **A child who's caught in a fold of the raft can't be given a bubble for a moment.** Leave
  Afternoon rush on raft 1333 alone. At about 72 seconds, a press on Milo, who's outside, is refused
  for lack of room for the last second before Milo goes home. The longest such wait was under two
  seconds. README.md allows it. This was seen on the rules, and not on the page.
- **A trail of hearts can lie on an empty cell's count,** as on the 10 at the end of the keyboard
  case above. The ticket asks only about names, signs and tags.

### What else was tried

- **The rules, built without the page.** There were about 15,000 whole rides: left alone, played with
  care, and with every wall popped or bubbles piled on one child or one spot. None panicked or hung.
  In 5,400 of them the foam was checked twice a second. No child was in the wrong cell or in two,
  and no walls were crossed at two checks in a row.
- **The portrait,** for each ride and every length from 800 to 8,999 ticks, with some watched for ten
  minutes. No cell was lost.
- **The page in Chromium.** The ticket's first case and the totals of the next two, records from two
  tabs, a replay, leaving a ride, storage that's full or blocked, and odd or huge raft numbers all
  gave the right answers. So did the keys after a click elsewhere and during a pause, a press that's
  dragged off the pool, and a held touch. The saved picture was right, and so were a narrow phone
  and one on its side.

Sounds and other browsers weren't tried.

## 2027-01-09, a second look, at 8acae91

Two small bugs were found, both in what the page shows, and both were seen on the built page in
Chromium. Nothing new was wrong in the rules, the scores or the records. The bug above is still open.

### Bug: in high contrast, the soap and comfort bars are blank

**Input.** Turn on forced colors, which is what a Windows contrast theme does. This review used
Chromium's emulation of `forced-colors: active`, both light and dark. Open `?raft=1`, start Lantern
finale and wait 20 seconds.

**The right answer.** The booth shows a full bucket of soap, and Wren's comfort at 20% beside Femi's
at 81%. A player needs these to choose whom to help, and nothing else on the screen gives them.

**What it did.** There's nothing beside "Soap", and the whole Comfort column is empty. The rest of
the booth can be read.

### Bug: the pool and the fairground vanish after the browser resets its graphics

**Input.** In a Chromium whose canvases are drawn by its GPU process, open `?raft=1` and start
Morning paddle. Then make that process restart, as a graphics driver's reset does. This review sent
the DevTools command `Browser.crashGpuProcess`, with the flags `--use-angle=swiftshader
--enable-unsafe-swiftshader --enable-gpu-rasterization --ignore-gpu-blocklist`.

**The right answer.** The whole picture comes back, since the browser restores both canvases.

**What it did.** The foam and the children come back on a plain dark ground. The water, the rim, the
boardwalk and the tents are gone, so a player can't see where the pool ends. They're still gone in
the next ride, and return when the window is resized. The ride itself carries on.

### For the owner to decide

- **Names and tags are tiny in a small window that's nearly square.** At 700 by 690, the pool is 364
  pixels wide and its names are in 5-pixel type. A phone with a pool of the same width gets 8.
- **A tap of Rewet can cost more than a bubble.** README.md says that it takes "a little soap". On
  the rules, a tap on the middle of a red wall usually took 60% of a bubble's price, and one in 25
  took more than a bubble. The most was over one and a half, since it wets every wall in its reach.
- **M does nothing during a pause,** though the pause's own list of keys gives it.

### What else was tried

- **The moments after a move,** in about 6,600 whole rides on the rules. After 50,000 presses on
  complaining children, none slipped out of the new bubble in its first second, though 44 of those
  bubbles lost a wall to a burst. In 650,000 trial pops, no child outside the two merged spaces
  changed cells. No crushed child's burst put a cozy one in the water, no thread hung for ten
  seconds, and no child landed on another.
- **Random play on the page,** with all three tools, N and pauses, for 17 Lantern finales at a
  phone's size. In 7,300 frames, no two pieces of text in the pool overlapped, the tags agreed with
  the booth, and nothing panicked.
- **The ticket.** Its fourth case was right, and so was the first case's tally at 30, 50, 75 and 144
  frames a second.
- **Sounds.** Tones are played once a ride starts, even if the browser blocked the first one on the
  welcome, and none while muted. They were counted, and not heard.
- **Saved records** that were from before wishes, were cut short or named an unknown ride. Whatever
  could be read was kept, and the text that was cut short was set aside.
- **The controls and the screen.** Double clicks on Pause, Leave this ride and All rides, a pause in
  the middle of a held press, capital letters, reduced motion and a very wide window did no harm.

Other browsers and a real screen reader weren't tried.
