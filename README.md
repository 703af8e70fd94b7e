# At the Edge of the Ring

This is a sumo game in a web page, drawn in SVG. You shift a wrestler's weight through a career of
seven-day tournaments, leaning on rivals who study your bouts and may give way at any moment. Each
result replays the moment when balance was lost.

## Running it

It's written in Stet, whose pages are experimental, and it has only been tried in Chromium.

    stet run --watch    # serves it at http://127.0.0.1:8080, and needs Node 22.15 or later
    stet prove          # proves the claims
    stet test           # runs the tests, of which the page's need Chromium

## How to play

You're in the blue belt. Put the other man out of the ring, or down on the clay.

- **Point** to lean, and your feet shuffle to keep up. Point at your rival to push, through him to go
  all in, and to one side to sidestep. The arrow keys lean too, and Shift makes them go all in.
- **Hold Space**, the mouse button or "Sink" to get lower. That grips better, but it slows your feet
  and uses breath.
- **Press F** or "Thrust" for a short, harder push.
- When a man's lean turns red, the other is holding him up. That's the time to give way.
- "Practice" has three drills. P pauses, R replays, M mutes and ? opens the help.

For a first win, start with a new career. Hold Space, Shift and the right arrow, click "Fight", and keep
the keys down. The result reads "Oshidashi · 3.40 s" and "You beat Mochiyama".

## What's proved, and what's only tested

Stet's prover checks a claim for every possible bout or save, while a test only tries examples. The
proofs here cover the heart of the game: who loses, how hard a man can push, what a thrust costs, what
a rival may know, what a result says of balance, how the ranks move and what goes in the record.

**Below, a rule is proved only if it's marked "Proved".** The rest are left to the tests, and so are two
things throughout. One is the page's own part: the controls, the clock, saving, and all that it draws
and says. The other is that the rules never stop on an error, such as a number that's too large. No
test listens to the sound or sees a CSS animation.

## The rules

A bout is played in *ticks*. Times are on the page's clock, which shows each tick for 12 ms. Speeds are
those of the movement itself, of which a tick has 8 ms, so the page shows them a third slower.

### Winning and losing

- Proved: a bout stops on the first tick when someone has a planted foot outside the ring, or has been
  falling for 44 ticks. He loses, and if both are beaten on that tick it's a tie. So a foot may pass over
  the edge in the air, and the other man may step out first in the half second of a fall.
- Proved: a win goes to the right man. A tie scores nothing, and the same two men are up next.
- Proved: a man always falls from a lean of 78 cm, and for the first 24 seconds from nothing less. A fall
  is never undone or slowed, and no bout lasts over 49 seconds.
- After 24 seconds legs start to give out, so that a stalemate ends. How fast they tire is only tested,
  and so is that neither side of the ring has an advantage.

### Feet and pushing

- Proved: unless he's falling, a man has a foot on the ground. A planted foot doesn't move, and a lifted
  one comes down within 17 ticks.
- Proved: a man never pushes on the ground with more than his grip, whatever he does. His grip is never
  more than his weight, is less on one foot than on two, and is nothing while he falls. A collision may
  hit harder, since it spends speed that the feet built up earlier.
- Proved: nothing moves a man but his own feet and the other man's body. The two feel the same force in
  opposite directions. It depends only on their places, speeds, weights and how their chests are turned,
  and it's nothing from more than 1.1 m apart.
- The size of that force is only tested. So is how much grip sinking, breath and the straw give, and that
  a hard push falls to a sidestep where a careful one doesn't. A test also holds every tick of 42
  scripted bouts to a recorded fingerprint.

### Thrusting

- A thrust lasts 0.48 s, which is 40 ticks. While the two are touching, you go for a push toward your
  rival that's half as hard again as you'd otherwise give, if your feet allow it. Only the part of a push
  that's toward him is made harder. All that a thrust does to the push is only tested.
- It goes for no more than your strength, so it adds little or nothing if you're already all in. Going
  for more would get you no more force, and would topple you with nobody giving way.
- It adds nothing at thin air, or if you aren't pushing toward him. Standing and holding him off counts
  as pushing. Leaning away doesn't, even if you're braking.
- Proved: every thrust costs a tenth of a full breath on its first tick, and nothing after that. Ordinary
  breathing goes on too, and changes that tick's total by at most 0.52% of a full breath.
- Proved: a man who asks for a thrust starts it on that tick, unless he lacks the breath, is falling, or
  started one less than 1.5 s ago. He never starts one otherwise, and no rival ever asks for one.
- Nor can you start one before the bout begins, in a pause, in the crouch after a pause, or after the
  bout ends. Whenever you can't, the button is dimmed, and a press costs nothing and isn't saved for later.
- One press is one thrust, however long it's held, and letting go of a key never starts one. F works with
  Shift or Caps Lock too, and in drills.
- A pause holds a thrust where it is, and also the wait for the next.
- Your arms shoot out, in the bout and in its replay. Thrusting isn't a habit that rivals study, but it
  needs a deeper lean, which they can see and remember like any other.

### How rivals choose

- Proved: a rival's move depends only on his plan, his earlier choices, his own body, and how the other
  man looked a reaction time ago. He sees that man's place, speed, lean and turn of the chest, and whether
  he's falling. He never sees your breath or your keys, and he makes just that move against you, whatever
  you're pressing on that tick.
- Proved: his plan for a tournament bout with you comes from the career's completed bouts alone. All that's
  kept of a bout is its result, its length and each man's habits, which come only from how the two looked.
- The compiler checks that the code that plans, plays, judges and studies a bout can't look at the page's
  state, such as a held key, and that the page has no other way to play a tick.
- A tied bout is studied like any other, and a drill isn't. A rival believes what he saw in more than half
  of the bouts that he remembers, even those of an earlier tournament.
- A man is remembered as giving way only if he turned aside before the two were passing each other.
- Which habits a rival notices, how many bouts he remembers, what he believes and how he answers it are
  only tested. So is that two rivals use their own plans and moves against each other.

### Keeping away

Rivals catch on to a man who goes round them or backs off instead of pushing, and one who only circles
has losing records. The habit is measured on each tick, up to the start of any fall.

- He's *avoiding* the other man if his chest is turned aside by more than a tenth of a full twist. So is
  one who's over 1.1 m away and backing off at more than 20 cm a second, unless he leans 12 cm forward
  to stop himself.
- Otherwise he's *pushing* if he comes forward at that speed, or leans more than 22 cm toward the other
  man without being driven back.
- He kept away if he was avoiding for more than half of the ticks up to the last on which he did either.
  So being caught and driven out doesn't hide it.
- That also has to add up to 1.5 s, plus five times as long as he pushed before he first avoided him. So a
  single sidestep out of a push isn't this habit, though one at the very start may be if it's held for
  over a second.
- Proved: a rival plans to cut a man off just when he believes that the man keeps away, and he then plans
  to hold back at the start.
- That rival walks to where the other man is going, and after about two seconds shoves him whenever he's
  in reach. If that man comes at him or pushes, he fights in his usual way, and can still be drawn all in
  and sidestepped. The result says that he came to cut you off.

### Naming the finish

The referee has ten names for a finish. Beyond what's marked here, choosing among them is only tested.

- Proved: a man who fell is never said to have stepped out, or the reverse. One who stepped out is said to
  have been pushed or sent out just if the two touched in the last 0.84 s.
- Any fall that ends a bout after about 26 seconds is put down to tired legs.
- You give way whenever your chest is turned aside by more than half, as it soon is when the pointer says
  "Sidestep". A rival gives way only when he chooses to sidestep. Moving sideways to cut you off or to
  follow you never counts, however far it turns his chest. Either man's sidestep lasts until his chest is
  back within half.
- Proved: a rival whose notes say that he never gives way is never credited with a sidestep, in a
  tournament or a drill. That the others are credited only with one that they chose is only tested.
- Proved: a sidestep gets the credit only if the winner turned aside before any fall of the loser's had
  begun, and the loser went on toward where he had stood. That it's what beat him isn't proved.
- Where a sidestep doesn't count, the finish is named as if there had been none.
- Proved: hikiotoshi, "pitched forward", is only for a man whom the rules have landing face down, and
  oshitaoshi, "knocked over backward", only for one who lands face up.
- A man on his side is taken as whichever is nearer. Working out how he lands, and that the picture
  agrees, is only tested.
- Proved: nobody is said to have given ground, as in hikiotoshi, unless he moved back at least 20 cm, away
  from the loser, between some tick of the two seconds before the fall and its start.
- Those 20 cm must lead away from the loser both as the two stood on that tick and as they stood when the
  two seconds began, so a man who runs on past him gave none.
- The finish is tsukihiza, "overreached and fell", if the winner gave less ground than that. It's also
  tsukihiza if the name would go against how the loser lands, or neither way is nearer, even if the winner
  moved back.

### Balance and the replay

These proofs rely on how balance is measured, which is only tested. So is how much sway counts as off
balance before the last tick.

- Proved: every result is about the loser. If he ended off balance, its *moment* is when he lost his
  balance for good, and is never later than the start of his fall.
- Proved: a man who's pushed out within a second of swaying more than 22 cm toward the place where he went
  out always has a moment, though a tie may show the other man's. If he had steadied himself by the end,
  the moment is the start of his last such spell.
- Proved: a man is said to have stayed in balance, or to have steadied himself, only if his soles could
  hold him at the end.
- Proved: a tie is about the man who lost his balance for good first, if either did.
- A tie has one replay. If neither man lost his balance for good, it's of the one whose spell began first.
  If the two lost it on the same tick, or neither did, it's of you.
- Proved: a replay marks the beaten man as off balance from his moment until he steadies himself, and
  marks nobody as steady unless his soles can hold him.
- A man who steps out with no moment is shown his last steps. A replay leaves out the referee.
- Where the winner would hide the beaten man, he's faded, and the words go below the beaten man's feet.
  That's when he's nearer the camera, over 30° from side by side, and within 95 cm across.

### A tournament

- Eight wrestlers each meet once. Those who share the most wins go to a knockout playoff, which takes its
  men in the order of the first tournament, whatever their ranks.
- Proved: the seven rivals are lined up from the lowest rank to the highest, and nobody is paired with
  himself or fights on in a playoff that he has lost.
- You meet them in that order, and equals in the order of the first tournament. That's only tested, as is
  the rest of the schedule.
- The rivals fight each other by the same rules, with no replay. Their bouts have no chance in them, so
  two who tie five times in a row drop their plans, and fight in their usual way.
- Proved: those bouts come to an end, from any save. They change no earlier result, and none of your bouts
  is fought for you. That relies on two rivals never tying in their usual way, which is tested for every
  pair and checked again whenever it's needed.
- At the ceremony, "Next tournament" asks nothing. It ignores a press of Space or Enter that begins less
  than a second after "Continue" brought up the ceremony, however long it's held. A click or a tap works
  at once, and so does a key after a reload.

### Ranks

The ranks are Maegashira 4, 3, 2 and 1, Komusubi, Sekiwake, Ozeki and Yokozuna. You start at the bottom,
and the rivals fill the rest, from Mochiyama up to Shirotaka. Later on, men may share a rank. It gives
nobody any strength.

- Proved: nobody moves until there's a champion. Then each of the eight moves from the rank that he fought
  at, by his wins in the seven days. Four or more never lower a rank, and fewer never raise it.
  - Six or seven wins is two steps up, and four or five is one. Two or three is one step down, and fewer
    is two. Nobody goes below Maegashira 4, or above Ozeki by these steps.
  - A man who fought as Ozeki and takes the cup becomes Yokozuna, and a Yokozuna never drops.
  - An Ozeki with a losing record stays, and is marked kadoban. A second in a row makes him Sekiwake, and
    a winning record clears the mark.
- Proved: no bout changes the ranks that a tournament is fought at. There's a next tournament just when
  this one has a champion. It has the next number and the new ranks, and starting it moves nobody again.
- Those proofs rely on counting a man's wins, on finding the champion, and on his having a winning
  record, which are only tested.
- The standings have the ranks that a tournament is fought at, even at its ceremony.

### Your record

"Career" pauses a bout, and lists the finished tournaments, newest first. It also has your cups, your
highest rank, and your wins and losses against each rival.

- Proved: a bout that counts adds one win or loss, against the rival who was due, and a tie adds nothing.
  The rivals' bouts with each other add nothing to your record.
- Proved: a tournament is listed once, from when it has a champion. Starting the next one changes nothing
  in that list, in the wins and losses, or in what any man believes of another.
- A tournament bout counts once, as it ends, even in a playoff, and a drill never does. A new highest rank
  shows as soon as there's a champion. These rules and the number of cups are only tested.
- "New career" erases everything. Proved: it erases nothing without a yes.

### Saving, reloads and other tabs

- The career is saved in the browser after each bout. A save from before there were careers is the first
  tournament of one, where it stood.
- A bout that's cut short by a reload starts again, since an accident shouldn't cost a bout. So a reload
  also escapes a bout that you're losing. Once a result has counted, only a new career erases it.
- If another tab moves the tournament on or starts it over during a bout, that bout isn't scored or
  studied. Its result says that it doesn't count, and why, and it's still replayed. A bout that did
  count never says so.
- A reload or another tab never repeats, skips or undoes a tournament, which is only tested.

### On a phone

Each rank, record and champion in the list of tournaments shows whole on a touch screen from 320 wide. On
a screen that's 390 wide, the words in the ring are at least 12 pixels.

## Known limits

- A save that can't be read is dropped with no notice, and a new career begins.
- "Pause" ignores a tap while other fingers are down.
- F needs a keyboard layout that types "f".
- The mouse leans you into a sidestep on its way to "Thrust".
- A man who walks out at full speed is said to be off balance from his first step.
- On a phone, a man who falls over the side may land partly out of the picture.

## The code

Everything but the page's shell and its shared styles is in site/src.

- rules/ has the physics, the judging, the rivals, the tournament and the career. card.stet and
  contest.stet set up and play your bouts. Nearly all the claims are in these, each beside its code, except
  that those about a result are in rules/finish_claims.stet.
- picture/ turns a wrestler into shapes, and views/ has the page's panels and its guards against stray keys.
- The other files beside app.stet have the page's state, its pace and its words.
- A file's tests are beside it. They share playing.tests to work the page, bouts.tests and
  rules/scripted.tests to fight bouts, and rules/results.tests and rules/saves.tests to make up careers.

The page uses Stet's look, data table, dialogs, shortcuts, tooltips and icons. It leaves out four parts
that might seem to fit.

- It doesn't use extra/zoomable, since the replay's camera moves by itself, and the pointer is needed for
  leaning.
- It doesn't use toasts, since the referee's calls belong on the ring and keep time with the bout.
- The seven tallies in "Career" aren't a data table, since they're just a list of names and figures.
- Practice and the tournament aren't tabs, since those take the arrow keys, which lean.
