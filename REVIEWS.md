# Reviews

## 2027-01-09, of 63f93e6

I played the built page in Chromium with keys, a mouse and three fingers, on a desktop and on five phone
screens. I tried presses in the crouch, in a pause, behind a dialog and held down, a reload in a bout, a
save that's cut short, and a full store, which does warn. On the rules, I played 8,000 random bouts in
40 careers, with 15,479 thrusts. None broke the rules on a thrust's cost and spacing, or on grip, none
panicked, and every save read back the same. I also tried one thrust at many times and leans. I didn't
try two tabs beyond reading their tests, or any other browser.

### Bugs

**1. Letting go of Space starts a thrust, if the mouse is down on "Thrust".**
- Input: on day 1 in Chromium, hold Space and Right. A second into the bout, press the mouse on "Thrust"
  and keep it down. Two seconds later, let go of Space.
- Right: one thrust. README.md says "One press is one thrust, however long it's held."
- Seen: two. The first comes at the press, and at the release of Space breath drops again, from 64 to 54.
  If Space stays down, there's only one.
- A refused press comes back in the same way. With Space held, press the dimmed button during "Ready…",
  keep it down, and let go of Space once the bout has begun. He thrusts, and breath goes from 96 to 86,
  though such a press "costs nothing and isn't saved for later".

**2. A sidestep gets the credit for a fall that had already begun.**
- Input: in a new career, touch nothing on day 1. On day 2 hold Left, and add Up at 1.50 s. The drill
  "Give way" does the same.
- Right: "Hikiotoshi", "You gave ground, and Inoshishi pitched forward", which is what Left alone gets.
  He went off balance at 0.37 s and began to fall at 1.25 s, and "a fall is never undone", so Up had no
  part in it. The bout ends at 1.76 s either way.
- Seen: "Hatakikomi", "You gave way, and Inoshishi went down with nobody to lean on." So the result
  teaches that a sidestep which came too late is what worked. In 11 of the 1,745 random bouts with that
  name, the winner hadn't turned aside far enough to count until after the fall began.

### For the owner to decide

These are on day 1, unless they say otherwise. README.md names the first four.

- **A thrust when all in costs a tenth and may add nothing.** With Shift and Right, at 1.50 s, the push is
  710 N with it or without. The ticket asks for half as hard again, and the button isn't dimmed.
- **A thrust helps a man who only stands.** With nothing held, and "Stand" at the pointer, one at 1.50 s
  takes his push from 378 to 548 N. The ticket says that it adds nothing if he isn't pushing.
- **One thrust can change what rivals study.** With Space and Right, a thrust at 1.50 s has him remembered
  as leaning hard, which he isn't without it.
- **A save that can't be read is dropped without a word.** With its last five characters cut off, the page
  opens on day 1 of a new career. The old text is kept under "basho.unread", but nothing says so.
- **In the ticket's own example, one thrust turns the win into a loss.** With Right held he wins at
  16.46 s. A single thrust at any of seven times from 0.48 to 4.80 s has him pushed out by 10.66 s.
- **A player who points with the mouse can hardly use "Thrust".** On the way to the button the pointer
  leaves the ring at the bottom, so his lean turns to "Sidestep" and stays so until he comes back.
- **On a phone, a tap on "Pause" does nothing** while fingers are on the ring and on "Sink".
- **F does nothing on a Russian keyboard layout,** where that key types "а".
