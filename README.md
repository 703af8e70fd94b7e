# At the Edge of the Ring

A sumo game in a web page, drawn in SVG. You shift a wrestler's weight through a seven-day
tournament, leaning on rivals who study your bouts and may give way at any moment. Each result
replays the moment when balance was lost.

It's written in Stet, whose pages are experimental. It has only been tried in Chromium.

    stet run --watch    # serves it at http://127.0.0.1:8080, and needs Node 22.15 or later
    stet prove          # proves the claims
    stet test           # runs the tests, of which the page's need Chromium

## How to play

- **Point** to lean, and your feet shuffle to keep up. Point at your rival to push, through him to go
  all in, and to one side to sidestep. The arrow keys lean too, and Shift makes them go all in.
- **Hold Space**, the mouse button or Sink to get lower. That grips better, but slows your feet and
  uses breath.
- When a man's lean turns red, the other is holding him up. That's the time to give way.
- Practice has three drills. P pauses, R replays, M mutes and ? opens the help.

## The rules that it keeps

The rules are in site/src/rules, in whole numbers, with no vars or views. The proofs are about calls
that return, so that the arithmetic never overflows is only tested.

**The first to step out or touch down loses, and a tie on the same tick is fought again.**
- Proved: a bout stops on the first tick when someone has a planted foot outside the ring, or has
  finished falling. He loses, and if both are beaten on that tick it's a tie. A tie scores nothing,
  and the same two men are up next. A win is credited to the right man. Every bout has a verdict by
  its 4,044th tick, which is about 49 seconds.
- Only tested: when a man starts to fall, and that neither side of the ring has an advantage.

**Nobody can push harder than his planted feet allow.**
- Proved: the force that a wrestler takes from the ground is never more than his grip. That grip is
  never more than his weight, is less on one foot than on two, and is nothing on none. Between them,
  the two men gain no momentum but what their feet push for. A planted foot doesn't move in a shuffle.
- Only tested: how much grip sinking, breath and the straw give, and that a hard push falls to a
  sidestep where a careful one doesn't.
- The force of a collision can be more than that grip for a moment, since it spends speed that the
  feet built up earlier.

**Rivals choose tactics from completed bouts and visible movement.**
- Proved: a rival's move depends only on his plan and earlier choices, his own body, and a glimpse
  of the other man. A glimpse has that man's position, speed, lean and twist, and whether he's
  falling. A bout that isn't over changes nothing in the tournament, from which plans are made.
- Only tested: that the glimpse is as late as his reactions, which habits he notices, and how he
  answers them.

**Each result replays the moment when balance was lost.**
- Proved: the tick that's picked starts the loser's last unbroken run of being off balance.
- Only tested: what counts as off balance, and the referee's name for the finish. Not every one of
  those names has a test.

The schedule, the playoff, saving, the controls and all that's drawn are only tested. No test
listens to the sound.

## What the brief left open

- A foot may pass over the edge in the air, and is out once it's planted there. A fall can't be
  undone, but takes half a second, in which the other man may step out first.
- Legs start to give out after 24 seconds, so that a stalemate ends.
- Eight wrestlers each meet once, and the rivals fight each other by the same rules. Those who share
  the most wins go to a knockout playoff.
- The tournament is saved in the browser after each bout. A tied bout is studied like any other. A
  drill isn't, and a bout that's cut short by a reload starts again.

## The code

site/src/rules has the physics, the judging, the rivals and the tournament. site/src/picture turns
a wrestler into shapes, site/src/views has the page's panels, and the files beside app.stet have its
state.

It uses Stet's look, data table, dialogs, shortcuts, tooltips and icons. It leaves these:
- extra/zoomable, since the replay's camera moves by itself, and the pointer is needed for leaning.
- Toasts, since the referee's calls belong on the ring and follow the bout's own clock.
- Tabs for practice and the tournament, since they take the arrow keys, which lean.
