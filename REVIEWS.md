# Reviews

## 2027-01-09, of 63f93e6

I played the built page in Chromium with keys, a mouse and three fingers, on a desktop and on five phone
screens. I tried presses in the crouch, in a pause, behind a dialog and held down, a reload in a bout, a
save that's cut short, and a full store, which does warn. On the rules, I played 8,000 random bouts in
40 careers, with 15,479 thrusts. None broke the rules on a thrust's cost and spacing, or on grip, none
panicked, and every save read back the same. I also tried one thrust at many times and leans. I didn't
try two tabs beyond reading their tests, or any other browser.

### Bugs

**1. Letting go of Space starts a thrust, if the mouse is down on "Thrust".**
- Input: on day 1 in Chromium, hold Space and Right. A second into the bout, press the mouse on "Thrust"
  and keep it down. Two seconds later, let go of Space.
- Right: one thrust. README.md says "One press is one thrust, however long it's held."
- Seen: two. The first comes at the press, and at the release of Space breath drops again, from 64 to 54.
  If Space stays down, there's only one.
- A refused press comes back in the same way. With Space held, press the dimmed button during "Ready…",
  keep it down, and let go of Space once the bout has begun. He thrusts, and breath goes from 96 to 86,
  though such a press "costs nothing and isn't saved for later".

**2. A sidestep gets the credit for a fall that had already begun.**
- Input: in a new career, touch nothing on day 1. On day 2 hold Left, and add Up at 1.50 s. The drill
  "Give way" does the same.
- Right: "Hikiotoshi", "You gave ground, and Inoshishi pitched forward", which is what Left alone gets.
  He went off balance at 0.37 s and began to fall at 1.25 s, and "a fall is never undone", so Up had no
  part in it. The bout ends at 1.76 s either way.
- Seen: "Hatakikomi", "You gave way, and Inoshishi went down with nobody to lean on." So the result
  teaches that a sidestep which came too late is what worked. In 11 of the 1,745 random bouts with that
  name, the winner hadn't turned aside far enough to count until after the fall began.

### For the owner to decide

These are on day 1, unless they say otherwise. README.md names the first four.

- **A thrust when all in costs a tenth and may add nothing.** With Shift and Right, at 1.50 s, the push is
  710 N with it or without. The ticket asks for half as hard again, and the button isn't dimmed.
- **A thrust helps a man who only stands.** With nothing held, and "Stand" at the pointer, one at 1.50 s
  takes his push from 378 to 548 N. The ticket says that it adds nothing if he isn't pushing.
- **One thrust can change what rivals study.** With Space and Right, a thrust at 1.50 s has him remembered
  as leaning hard, which he isn't without it.
- **A save that can't be read is dropped without a word.** With its last five characters cut off, the page
  opens on day 1 of a new career. The old text is kept under "basho.unread", but nothing says so.
- **In the ticket's own example, one thrust turns the win into a loss.** With Right held he wins at
  16.46 s. A single thrust at any of seven times from 0.48 to 4.80 s has him pushed out by 10.66 s.
- **A player who points with the mouse can hardly use "Thrust".** On the way to the button the pointer
  leaves the ring at the bottom, so his lean turns to "Sidestep" and stays so until he comes back.
- **On a phone, a tap on "Pause" does nothing** while fingers are on the ring and on "Sink".
- **F does nothing on a Russian keyboard layout,** where that key types "а".

## 2027-01-09, of 9e1e5e9

The code is the same as above, so I left the thrust alone and looked at results, replays and the career.
In Chromium I played four tournaments with reloads, and their ranks, order of rivals and tallies agreed
with a model of README.md. I tried two tabs, an older save put back during a bout, blocked storage, which
does warn, controls let go behind a dialog, and the ceremony, "Career" and replays on phone screens. On the
rules, I played 12,000 bouts of held keys in 750 careers, and compared each result's words with what the
two men did. None panicked. I didn't try the sound, a real phone or any other browser.

### Bugs

**1. A man who "never gives way" is said to have won by giving way.**
- Input: in a new career, hold Left on days 1 to 3. On day 4 hold Right and Down.
- Right: no credit for a sidestep. The notes before the bout say of Iwakabe, "He never gives way", and he
  doesn't. He comes to cut the player off, and on no tick does he move away from him. The player slides
  past, and walks out by himself 1.7 s after they last touched.
- Seen: "Isamiashi", "Iwakabe gave way, and you ran on over the edge." The same result goes on to say that
  "he came to cut you off". In the 12,000 bouts, Iwakabe got a sidestep's credit 73 times, and Mochiyama,
  whose notes say the same, 8 times. Each time he had seen the player keep away.

**2. The result has a man fall one way, and the replay shows the other.**
- Input: on day 1, hold Up. At 2.4 s let go, and hold Shift and Down.
- Right: words that agree with the replay, in which he topples away from Mochiyama and lands on his back.
- Seen: "Hikiotoshi", "Mochiyama gave ground, and you pitched forward." An ordinary charge does it too:
  hold Space, Shift and Right, and add Up at 2.2 s.
- The reverse also happens. Hold Shift, Right and Up, and at 0.88 s change to Space and Left. He lands face
  down, and the result is "Mochiyama knocked you over backward." In 8,000 of the bouts, 12 of the 105 men
  who "pitched forward" lay face up, and 6 of the 370 who went "over backward" lay face down.

**3. On a phone, "Career" doesn't show which Maegashira rank a tournament was fought at.**
- Input: finish a tournament, and open "Career" on a screen that's 390 wide.
- Right: "Maegashira 4" in the Rank column, as on a desktop. Every career starts in those four ranks.
- Seen: "Maegashir…", so a climb from Maegashira 4 to 1 reads as four rows of one rank. It's the same at
  each width that I tried from 320 to 430, and with room to spare beside it at 390. The text is one pixel
  too wide, so another font may fit.

### For the owner to decide

These are on day 1. README.md names the first.

- **A reload escapes any loss that the player sees coming.** With nothing held he's out at 4.26 s, and a
  reload at 4.0 s gives him the day again at 0–0. Yet README.md says that a new career is the only way out
  of a bad tournament.
- **A man who only walks is said to have lost his balance at his first step.** With Left held, it's "off
  balance at 0.23 s, and never got it back", so the replay holds two seconds before he steps out. But he
  can turn round as late as 1.9 s and win. With Space held too, he "stayed in balance".
- **On a phone, a man who falls over the side of the ring lands partly out of the picture.** With Right and
  Down held, at 390 wide, Mochiyama's head and chest are cut off, at the verdict and at the end of the replay.
