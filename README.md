# At the Edge of the Ring

A sumo game in a web page, drawn in SVG. You shift a wrestler's weight through a career of seven-day
tournaments, leaning on rivals who study your bouts and may give way at any moment. Each result
replays the moment when balance was lost.

It's written in Stet, whose pages are experimental. It has only been tried in Chromium.

    stet run --watch    # serves it at http://127.0.0.1:8080, and needs Node 22.15 or later
    stet prove          # proves the claims
    stet test           # runs the tests, of which the page's need Chromium

## How to play

- **Point** to lean, and your feet shuffle to keep up. Point at your rival to push, through him to go
  all in, and to one side to sidestep. The arrow keys lean too, and Shift makes them go all in.
- **Hold Space**, the mouse button or Sink to get lower. That grips better, but slows your feet and
  uses breath.
- **Press F** or Thrust for a short, harder push. It costs a tenth of your breath.
- When a man's lean turns red, the other is holding him up. That's the time to give way.
- Practice has three drills. P pauses, R replays, M mutes and ? opens the help.

## Thrusting

A thrust lasts 0.48 s on the page's clock, which is 40 ticks. During it, while the two are touching, you
go for a push toward your rival that's half as hard again as you'd otherwise give. Your feet still have
to allow it. Your arms shoot out, in the bout and in its replay, and it works in drills.

- It costs a tenth of a full breath, at once. At thin air, or if you aren't pushing toward him, it costs
  the same and adds nothing.
- You can't start one with less breath than that, within 1.5 s of the start of your last, or while
  you're falling. Nor can you before the bout begins, in a pause, or after it ends. The button is then
  dimmed, and a press costs nothing and isn't saved for later.
- One press is one thrust, however long it's held, and letting go of a key never starts one. F works with
  Shift or Caps Lock too.
- Rivals don't thrust, and it isn't a habit that they study.

## What a result says

**A rival gives way only when he chooses to sidestep.** Moving sideways to cut you off or to follow you
never counts, however far it turns his chest. You give way whenever your chest is turned aside by more
than half, as it soon is when the pointer says "Sidestep". Either man's sidestep lasts until his chest is
back within half.

**A sidestep counts against a man who fell only if it came before his fall began.** Where one doesn't
count, the finish is named as if there had been none.

**A fall is told the way that it's drawn.** Hikiotoshi, "pitched forward", is only for a man who lands
face down, and oshitaoshi, "knocked over backward", only for one who lands face up. A man on his side is
taken as whichever is nearer. If the name would go against how he lands, or neither is nearer, the finish
is tsukihiza, "overreached and fell", even if the winner moved back.

## A career

The ranks are Maegashira 4, 3, 2 and 1, Komusubi, Sekiwake, Ozeki and Yokozuna. You start at the
bottom, and the rivals fill the rest, from Mochiyama up to Shirotaka. Later on, men may share a rank.
It gives nobody any strength. Once there's a champion, all eight move by their wins in the seven days:

- Six or seven wins is two steps up, and four or five is one. Two or three is one step down, and fewer
  is two. Nobody goes below Maegashira 4, or above Ozeki by these steps.
- A man who fought as Ozeki and takes the cup becomes Yokozuna, and a Yokozuna never drops.
- An Ozeki with a losing record stays, and is marked kadoban. A second in a row makes him Sekiwake, and
  a winning record clears the mark.

**Next tournament** asks nothing. You meet your rivals from the lowest rank to the highest, and equals
in the order of the first tournament. Each man's study carries over, for as many bouts as he remembers.
It ignores a press of Space or Enter that begins less than a second after "Continue" brought up the
ceremony, however long it's held. A click or a tap works at once.

**Career** pauses a bout, and lists the finished tournaments, newest first. It also has your cups, your
highest rank, and your wins and losses against each rival. Those count each bout as it ends, playoffs
included, but no ties, drills or bouts that didn't count. Each rank, record and champion in the list shows
whole on a touch screen from 320 wide.

**New career** erases everything, after a yes. There's no other way out of a bad tournament. A save
from before there were careers is the first tournament of one, where it stood.

**Rivals catch on to circling.** A man who spends a bout going round the other or keeping away, and not
pushing, is seen to keep away. It's measured on each tick, up to the start of any fall:

- He's *avoiding* the other man if his chest is turned aside by more than a tenth of a full twist. So is
  one who's over 1.1 m away and backing off at more than 20 cm a second, unless he leans 12 cm forward
  to stop himself. These speeds are on the bout's clock, which the page slows by a third.
- Otherwise he's *pushing* if he comes forward at that speed, or leans more than 22 cm toward the other
  man without being driven back.
- He kept away if he was avoiding for more than half of the ticks up to the last on which he did
  either. So being caught and driven out doesn't hide it.
- That also has to add up to 1.5 s on the page's clock, plus five times as long as he pushed before he
  first avoided him. So a single sidestep out of a push isn't this habit.

A rival believes it if he saw it in more than half of the bouts that he remembers, and the result then
says so. He holds back at the start. He walks to where the other man is going, and after about two
seconds shoves him whenever he's in reach. If that man comes at him or pushes, he fights in his usual
way, and can still be drawn all in and sidestepped.

## The rules that it keeps

A bout is played in *ticks*, which the page shows for 12 ms each. The proofs cover the game's rules, in
site/src/rules, card.stet and contest.stet. They leave two things to the tests throughout:

- The page's own part: the controls, the clock, saving, and all that it draws and says. No test listens
  to the sound or sees a CSS animation.
- That the rules never stop on an error, such as a number that's too large.

**The first to step out or touch down loses, and a tie on the same tick is fought again.**
- Proved: a bout stops on the first tick when someone has a planted foot outside the ring, or has been
  falling for 44 ticks. He loses, and if both are beaten on that tick it's a tie. No bout lasts over 49
  seconds.
- Proved: unless he's falling, a man has a foot on the ground. A planted foot doesn't move, and a lifted
  one comes down within 17 ticks.
- Proved: a man always falls from a lean of 78 cm, and for the first 24 seconds from nothing less. A fall
  is never undone or slowed.
- Proved: a win goes to the right man. A tie scores nothing, and the same two men are up next.
- Proved: the rivals' bouts with each other come to an end, from any save. They change no earlier result,
  and none of your bouts is fought for you. That relies on two rivals never tying when both fight in
  their usual way, which is tested for every pair and checked again whenever it's needed.
- Only tested: how fast legs tire after 24 seconds, and that neither side of the ring has an advantage.

**Nobody can push harder than his planted feet allow.**
- Proved: a man never pushes on the ground with more than his grip, even in a thrust. His grip is never
  more than his weight, is less on one foot than on two, and is nothing while he falls. A collision may
  hit harder, since it spends speed that the feet built up earlier.
- Proved: nothing moves a man but his own feet and the other man's body. The two feel the same force in
  opposite directions. It depends only on their places, speeds, weights and how their chests are turned,
  and is nothing from more than 1.1 m apart.
- Only tested: how much grip sinking, breath and the straw give, how large the force between the two is,
  and that a hard push falls to a sidestep where a careful one doesn't.

**Each thrust is paid for once, in full, and no two start less than 1.5 s apart.**
- Proved: a thrust costs a tenth of a full breath on its first tick, and nothing after that. Ordinary
  breathing goes on too, and changes that tick's total by at most 0.52% of a full breath.
- Proved: a man who's told to thrust does so on that tick, unless he lacks the breath, is falling, or
  started one less than 1.5 s ago. He never starts one otherwise, and no rival ever chooses to.
- Only tested: all that a thrust does to his push, which is how much it adds, when, and for how long.
- Only tested: that one press is one thrust, that letting go of a key is none, and that a refused press
  does nothing, then or later.
- Only tested: that a bout with no thrust goes as it did before there were any, in 42 bouts.

**Rivals choose tactics from completed bouts and visible movement.**
- Proved: a rival's move depends only on his plan, his earlier choices, his own body, and how the other
  man looked a reaction time ago. He sees that man's place, speed, lean and turn of the chest, and whether
  he's falling. He never sees your breath or your keys.
- Proved: against you, he makes just that move, whatever you're pressing on that tick.
- Proved: his plan for a tournament bout with you comes from the career's completed bouts alone. All that's
  kept of a bout is its result, its length and each man's habits, which come only from how the two looked.
- Proved: he plans to cut a man off just when he believes that the man keeps away, and he then plans to
  hold back at the start.
- Checked by the compiler: the code that plans, plays, judges and studies a bout can't look at the page's
  state, such as a held key. The page has no way to play a tick except through that code.
- Only tested: which habits he notices, how many bouts he remembers, what he believes from them and how
  he answers it. So is that a man who only circles has losing records, and that two rivals use their own
  plans and moves against each other.

**Each result replays the moment when balance was lost.**
- Proved: every result is about the loser. If he ended off balance, the moment is when he lost his balance
  for good, and is never later than the start of his fall. In a tie, it's about the man who lost it for
  good first, if either did.
- Proved: a man who's pushed out within a second of being off balance toward the edge always has a
  moment, though a tie may show the other man's. If he had steadied himself by the end, the moment is the
  start of his last such spell.
- Proved: a man is said to have stayed in balance, or to have steadied himself, only if his soles could
  hold him at the end.
- Proved: a replay marks the beaten man as off balance from his moment until he steadies himself, and
  marks nobody as steady unless his soles can hold him.
- Proved: a man who fell is never said to have stepped out, or the reverse.
- Proved: a man is said to have pitched forward only if the rules have him landing face down, and to have
  gone over backward only if face up. Working out how he lands, and that the picture agrees, is only tested.
- Proved: nobody is said to have given ground unless he moved back at least 20 cm, away from the loser,
  in the two seconds before the fall began.
- Proved: a sidestep gets the credit only if the winner turned aside before any fall of the loser's had
  begun, and the loser went on toward where he had stood. That it's what beat him isn't proved.
- Proved: a rival whose notes say that he never gives way is never credited with a sidestep, in a
  tournament or a drill. That the others are credited only with one that they chose is only tested.
- Only tested: how balance is measured, which all of the above relies on, and how much sway counts as off
  balance before the last tick. So is the rest of choosing among the ten names for a finish.

**Each finished tournament moves the ranks exactly once.**
- Proved: nobody moves until there's a champion. Then each man moves as "A career" says, from the rank
  that he fought at. Four or more wins never lower a rank, and fewer never raise it.
- Proved: no bout changes the ranks that a tournament is fought at. There's a next tournament just when
  this one has a champion. It has the next number and the new ranks, and starting it moves nobody again.
- Only tested: counting a man's wins, finding the champion, and that he has a winning record. So is that
  a reload or another tab never repeats, skips or undoes a tournament.

**The career's record agrees with the bouts that counted.**
- Proved: a bout that counts adds one win or loss, against the rival who was due, and a tie adds nothing.
  The rivals' bouts with each other add nothing to your record.
- Proved: a tournament is listed once, from when it has a champion. Starting the next one changes
  nothing in that list, in the wins and losses, or in what any man believes of another.
- Only tested: the number of cups, the highest rank, and which bouts count. Each tournament bout counts
  once, unless another tab got there first, and a drill never does.

It's also proved that the seven rivals are lined up from the lowest rank to the highest, that nobody is
paired with himself or fights on in a playoff that he has lost, and that "New career" erases nothing
without a yes. The rest of the schedule is only tested.

## What the brief left open

- A foot may pass over the edge in the air, and is out once it's planted there. A fall can't be
  undone, but takes half a second, in which the other man may step out first.
- A thrust goes for no more than the man's strength, so it adds little or nothing if he's already all in.
  Going for more would get him no more force, and would topple him with nobody giving way.
- A man who stands and holds the other off counts as pushing, so a thrust helps him. One who leans away
  doesn't, even if he's braking. Only the part of a push that's toward the rival is made harder.
- A thrust needs a deeper lean, which rivals can see and remember like any other.
- A pause holds a thrust where it is, and the wait for the next. The crouch after it is still the pause.
- Legs start to give out after 24 seconds, so that a stalemate ends. Any fall that ends a bout after
  about 26 seconds is put down to tired legs.
- Eight wrestlers each meet once, and the rivals fight each other by the same rules. Those who share
  the most wins go to a knockout playoff. The rivals' bouts with each other have no replay.
- Rivals' bouts have no chance in them, so two who tie five times in a row drop their plans, and fight
  in their usual way.
- A man is pushed out if the two touched in the last 0.84 s. He's off balance toward the edge while he
  sways more than 22 cm toward the place where he went out. One who steps out with no moment is shown
  his last steps.
- Giving ground is measured up to the start of the fall, from any tick in the two seconds before it.
  The 20 cm must lead away from the loser both as they stood then and as they stood when those seconds
  began, so a man who runs on past him gave none. With less, the finish is tsukihiza and not
  hikiotoshi: the loser "overreached and fell".
- A tie has one replay, and a man who never got his balance back comes before one who did. If the two
  lost it on the same tick, or neither did, the replay is of the player.
- A sidestep at the very start that's held for over a second may count as keeping away.
- A man is remembered as giving way only if he turned aside before the two were passing each other.
- The career is saved in the browser after each bout. A tied bout is studied like any other. A
  drill isn't. If the save can't be read, a new career begins.
- If another tab moves the tournament on or starts it over during a bout, that bout isn't scored or
  studied. Its result says that it doesn't count, and why, and it's still replayed. A bout that did
  count never says so.
- The standings have the ranks that a tournament is fought at, even at its ceremony. The record has the
  tournament and the new highest rank as soon as there's a champion.
- A playoff takes its men in the order of the first tournament, whatever their ranks.
- Where the winner would hide the beaten man in a replay, he's faded, and the words go below the beaten
  man's feet. That's when he's nearer the camera, over 30° from side by side, and within 95 cm across.
- A replay leaves out the referee. On a screen that's 390 wide, the words in the ring are at least 12
  pixels.
- A bout that's cut short by a reload starts again, since an accident shouldn't cost a bout.

## The code

site/src/rules has the physics, the judging, the rivals, the tournament and the career.
site/src/picture turns a wrestler into shapes, and site/src/views has the page's panels. card.stet and
contest.stet set up and play the player's bouts, and the other files beside app.stet have the page's
state.

It uses Stet's look, data table, dialogs, shortcuts, tooltips and icons. It leaves these:
- extra/zoomable, since the replay's camera moves by itself, and the pointer is needed for leaning.
- Toasts, since the referee's calls belong on the ring and follow the bout's own clock.
- The data table for the seven tallies in "Career", which are a list of names and figures.
- Tabs for practice and the tournament, since they take the arrow keys, which lean.
