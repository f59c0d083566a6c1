# What Will Grow Here

This page tells the owner of a walled courtyard what to plant, and where. A courtyard can be
scorching at one wall and sunless at another, so it works out how her walls and trees shade each
corner through the year. It then chooses a few plants from a sample list, each with a place and a
reason. There's no server, and her answers stay in her browser.

## Get a plan

You need Stet, and Node 22.15 or later. Stet's pages are experimental, and this one has only been
tried in Chromium. From the top of the project, run:

    stet run --watch

Open http://127.0.0.1:8080. A first visit is filled in with an example, a riad in Marrakech, and
"Start over" at the foot of the page brings that back. Go through the five steps:

1. **Walls** asks for the place, the bearing, the size, the four heights, the doors and any trees.
   You can play a day to watch the shadows move. Leave the answers, and click "Check a shadow".
2. **Shadow** checks those answers against a shadow that you measure, and offers the height or the
   bearing that would explain one that disagrees. Skip it, and click "See the sun".
3. **Sun** gives the hours of direct sun on the floor as it is today: by season, as a map, for each
   corner, and month by month for any spot. The far left corner has 3.8 h in winter, and the near
   right has none. Click "On to water and habits".
4. **Habits** asks about scent, fruit, water, and where and when people sit. Leave it at 150 L,
   twice a week, and click "Show what will grow".
5. **Plants** has the plan, to read or to print. It's a lemon, a poet's jasmine, a clivia, an olive,
   an acanthus and a grapevine, which need "131 L of your 150 L a week".

The first card begins:

> **Lemon** *Citrus × limon*
>
> By the right wall, 3.7 m from the far wall and 1.2 m from the right wall
>
> Give it 25 L twice a week
>
> Expect lemons for much of the year. It's fragrant by day, 2.4 m from a seat.

Click "Not this one" on a card to turn that plant down. To ask for another by name, click its heart
in the sample list below the plan, which makes it a *favorite*.

## What's proved, and what's only tested

A rule that's marked **Proved** below holds for every courtyard and every set of answers that the
page accepts. The main ones are that each plant gets its light in winter and in summer, that raising
a wall never adds sun, that full-grown plants keep clear of doorways, and that the water stays
within her limit. A plan has its light, room and liters because `Plan.add` checks them on every
call. It's proved that those checks mean what the rules say, and that the adviser's proposals pass
them.

**Every other rule is only tested,** and the proofs stop in three places:

- **They take the sun's position as given,** since that's worked out in floats. Tests compare the
  position, the hours and the shadows' lengths with rules/almanac.tests, for generated places,
  courtyards, trees and times. That uses NOAA's method and none of the page's code, and the two have
  to agree to within 0.025°. It's checked in turn against two published examples, which were entered
  from memory.
- **They take each plant's figures from the sample list.** Those are rules of thumb that were
  written for this sample, and nothing checks them.
- **They begin at the saved answers and end at the plan.** So the page's figures, drawings, wording,
  controls and saving are only tested, but for one rule about "Start over". For generated answers,
  advice.tests reads the plan back from the page, and checks its light, its doorways, her trees'
  room, its liters and the amounts to pour. Other tests swipe from every answer's slider, and leave
  every box in five ways. Their phone is Chromium's emulation of one.

Speed is only measured by hand. In Chromium, a 20 m courtyard with three 8 m crowns gets its plan in
about half a second.

## The rules

SPEC.md is a short brief, so many of these settle something that it leaves open.

### The courtyard

- It's a rectangle of 2 to 20 m a side, within 60° of the equator, and its bearing is from true
  north. Each wall has a level top, from 0.5 to 15 m high, and ends at its corners.
- A door is measured to its nearer edge, and a line under it says where both edges are. Changing its
  width never moves it, so a width that would pass the corner is refused.
- A seat takes a circle 1.4 m across, and the fountain one of 1.2 m. A seat or a trunk is measured
  to its middle.
- She can have up to three trees of her own, lettered A, B and C. Each is 2 to 15 m high and 1 to
  8 m across, and never wider than it's high. A new one is an evergreen, 4 m high and 3 m across.
  Her trees use no water, and meet no wish for fruit or scent.
- A trunk is at least 0.3 m from the walls. A crown may reach over a wall, and the picture draws the
  part that's over the floor.
- If the courtyard shrinks, a door, a seat or a tree that no longer fits slides to the nearest place
  where it does, and the rules and their proofs count it there.

### Giving the answers

- A swipe that scrolls the page changes no answer, wherever it starts. A finger sets a slider by
  tapping it, or by setting off sideways, but not by stopping a page that glides. On Habits, a
  finger on the picture drags a seat, and doesn't scroll.
- She's told whenever a figure that she typed is refused, however she leaves its box. A notice gives
  the answer, its range and the figure that still stands. It follows her to any step, and stays
  until she dismisses it, gives a figure that's taken, or that answer changes. That goes for a tree
  that would be too wide and a shadow that's too long, too. An emptied box goes back quietly.
- A line under the box gives the range too, and one under a tree says if she typed or slid it too
  wide. A line stays when she dismisses the notice, and goes when she leaves the step.
- Undo does nothing, and says so, if she has changed the same answer since.
- **Proved:** "Start over" erases nothing until she has confirmed it. This proof rests on Stet's
  experimental model of pages.

### Light

- Sun is counted on a clear day, in steps of six minutes. Winter is its solstice. So is summer,
  except when a plant is judged, and the Sun step says so. Spring and autumn are both shown by the
  spring equinox.
- A tree's crown is a ball as wide as its spread, with its top at the tree's height. A tree never
  shades itself. One that's bare in winter casts no shade from December to February, or from June to
  August south of the equator. The shade of her own trees always counts.
- **Proved:** Each season has its right month on either side of the equator.
- **Proved:** A place counts as lit just when the sun is up and the straight line to it goes through
  none of the four walls, and no crown that's in leaf. So a ray that goes straight into a corner has
  to clear the higher wall.
- **Proved:** Raising a wall or adding a tree never increases the calculated sun, at any spot or
  height, in any month. That goes for her own trees and for planned ones.
- **Proved:** Each plant gets the light that it needs at its own spot, on each of four days. It gets
  enough with every tree full-grown, and not too much without the planned ones, so no tree goes
  where it would starve a plant that's already placed.
  - The days are the winter solstice and the 21st of June, July and August, or of December, January
    and February south of the equator.
  - The light is counted at the middle of a tree's crown, 1.8 m up for a climber, and on the floor
    for the rest.
- The Habits step judges a seat by its floor, as the picture beside it does, and counts her trees.

### Room

- **Proved:** Full-grown plants keep clear of doorways, which are the 1.2 m in front of each door.
- **Proved:** No plant's spread overlaps a seat, the fountain or another plant. It stays off the
  walls too, except that a climber is planted within 40 cm of one that's at least 1.8 m high.
- **Proved:** No plant's spread overlaps that of a tree of hers. But if its crown starts at least
  1.5 m up, shrubs and pot plants may stand under it, with their spread 0.3 m or more from the
  trunk's middle.

### Water

- Liters are for the hottest week, which has seven waterings, two or one. A plant gets the same
  amount at each: its weekly need divided by their number. Up to 5 L that's rounded up to a half
  liter, for her jug, and above that to a whole liter, for her can.
- **Proved:** If she pours a plant's amount at every watering, it gets no less than it needs in a
  week, and no lower mark on her jug or can would do.
- **Proved:** The plants' weekly needs add up to no more than her limit, and so does a week of the
  amounts that she's told to pour. An aloe needs 2 L a week, but watered every day it gets 3.5 L, so
  with 3 L to spare it stays out.
- **Proved:** The figure for each watering is exactly the sum of the plants' amounts.
- Each card gives its plant's amount, and a line under the water bar gives that sum. The bar, the
  foot of a card and the sample list give weekly needs. When she'd pour more than the bar says, the
  line gives that week's total too.

### Choosing plants

Here "could go in" means at a spot on the adviser's grid, without moving a plant that it has already
placed. It's only tested that the grid covers the floor.

- **Proved:** A plan never has a plant twice, one that she turned down, or one that would dry out if
  she spaces her waterings evenly. It has no scent or fruit that she doesn't want, unless that plant
  is a favorite.
- **Proved:** Her favorites go in before anything else. It's only tested that they go in the order
  that she asked.
- **Proved:** If she wants fruit, and a fruit plant that suits her could go in beside her favorites,
  the plan has fruit. The same goes for scent, but if only one of the two could go in, she gets the
  fruit.
- **Proved:** The adviser aims for 3 to 8 plants, by the size of the floor. A plan has fewer only if
  no other that suits her could go in. It has more only for her favorites, and for a fruit or a
  scent that she wants and they don't give.
- **Proved:** A plant is refused a spot only for want of light, water or room, or because its shade
  would leave another too little sun.

### Why a plant is out

- **Proved:** The adviser's own choices are never blamed for leaving out a favorite. Its reason
  counts only the favorites in the plan that she asked for before it, and is never that it "would
  fit too". Any other plant's reason is true of the finished plan.
- **Proved:** The reason is shade just when nothing else keeps the plant out. If it has the sun that
  it needs at some spot, but would starve another plant from there, that's the shade it would cast.
- A plant that's short of water as well as shaded out gets "Not enough water left".

### A plant's card

- It gives the hours with every tree full-grown, with the least and the most of the summer's three
  days.
- It names a tree whose crown blocks any sun that the walls let through on one of the four days,
  even if another crown blocks the same sun. Her own trees have their letters, as in the picture,
  but if she has only one, it's "your tree".
- It tells her to buy a tree or a climber tall if today's floor there has too little sun for it.
- It says that a planned tree shades a seat if that shades a head 1.2 m up which the walls and her
  own trees leave in the sun.

### The shadow check

These rules say when a shadow agrees with her answers, and not that the answers are right.

- The check can be skipped, since it may be night, and the plan then says that it's unchecked.
- **Proved:** The shadow that she's told to measure should end on the floor, at least 0.5 m out.
  It's never a sliver when another wall's has a long edge that's well out on the floor. It's only
  tested that an edge is expected just where the almanac shows one.
- When no wall is suggested, the form starts at the near wall, and the picture has no tape measure
  until she picks a wall or types a length.
- **Proved:** A measured shadow agrees only if she saw it end on the floor, at least 0.5 m out, and
  the calculated one is within 10 cm plus a twentieth of her figure. An edge that's further off
  always contradicts her answers. A reading of 0, or within 10 cm of the opposite wall, has no edge,
  and any other under 0.5 m is too short. Either kind can contradict her answers, but can't confirm
  or correct them.
- **Proved:** A correction changes one answer, makes that shadow agree, and turns no other measured
  shadow against her answers. Each is checked for that before it's offered. If any height of that
  shadow's wall would do, she's offered one, and the same goes for a bearing. It's only tested that
  she's offered the best of them.
- **Proved:** A wall counts as checked just when a shadow of that wall agrees, and no shadow of any
  wall contradicts her answers.
- **Proved:** Once a wall is checked, the bearing counts as checked just when every whole-degree
  bearing more than 10° from hers, either way round, is contradicted by one of her shadows. So if
  her other answers are right and her shadows fit the real bearing, a checked one is within 10° of
  it.
- Sun and Plants name the walls that are checked, and those that aren't yet. Wherever the page says
  "Checked against", and on the Shadow step, it also says that the bearing is checked to within 10°,
  or else that it's still in doubt, and to measure a second wall's shadow at the same time of day.

## Limits

- **Only the four walls and the crowns of trees cast shade,** and not trunks, other plants,
  galleries or other buildings. The shadow check judges only the walls.
- **A wrong height can still hide a wrong bearing.** The bearing is checked with her other answers
  as they stand, so two mistakes can cancel out.
- **Other days can be brighter or dimmer** than all four on which a plant's light is checked. And
  since a tree or a climber is judged high up, a young one may get too little.
- **The adviser tries only the spots on its grid,** which are 10 to 50 cm apart, so a plant that's
  said to have no room or no light may have a spot between them. It places favorites one at a time,
  so one can take the only spot of the next, though both would fit.
- **Frost, soil and poison rule nothing out.** She's told that the plants want a mild winter, and
  the clivia's and the night jasmine's cards say that they're poisonous.
- **Removing a door, a seat, a tree or a measured shadow has no Undo.**
- **The order of her hearts matters.** If she presses "Not this one" on two favorites, and then
  undoes both with the oldest first, they can swap places and give her another plan.
- **The suggested shadow may end too near the opposite wall to count.** She may also be told to "try
  nearer noon" when no hour of that day will do.
- **Measuring again with "Now" doesn't replace a mistyped shadow.** She has to remove that one.
- **What she types is rounded, even upward,** so a limit of 19.5 L becomes 20 L. Text such as "7 m"
  is only called not valid, and she isn't given the range.
- **A notice keeps its words,** though its row's number or its range may have changed since.
- **Saved answers that can't be read give way to the example,** with no notice.
- **The printed plan can point to the sample list,** which isn't printed.

## The code

    stet prove --thorough             # proves the claims
    stet test --thorough --scripts    # runs the tests, some of them in Chromium
    stet release                      # writes the site to site/dist

It's all in site/src. app.stet is the page, steps/ has its five steps, and picture/ draws the
courtyard. answers.stet holds what's saved, and advice.stet derives the plan from it. refusals.stet
decides when a figure is refused, and when each complaint shows and goes. Every slider is
slider.stet's, since the browser's own can't be scrolled past.

rules/ has the rules and their claims, with no vars or views. These are the places to start:

| For | Read |
|-|-|
| Light | sky.stet for the sun, trees.stet for a crown, and light.stet for the hours |
| Room and water | plan.stet for what every plan keeps to, and pouring.stet for the amounts |
| Choosing plants | adviser.stet, which calls on ideas.stet and fruit_and_scent.stet, and wishes.stet |
| Why a plant is out | outcomes.stet |
| The shadow check | shadows.stet for a shadow's shape, shadow_check.stet for the verdict on one, support.stet for what they all say, and fixes.stet for the corrections |

**Nothing in rules/proof/ ever runs.** promises.stet there states the rules on a plan's light and
room from her side, and proves them. Each `_spec` file has the terms in which the claims on its
subject are written, and each `_lemmas` file has steps of their proofs.

Each file of tests is named for its subject. They share helpers.tests, every_field.tests,
steps/shadow_helpers.tests and rules/samples.tests.

Some code looks like a copy of what it checks, so that one slip can't change both. Don't merge it:
rules/proof/, rules/almanac.tests, `Watering.times_a_week`, the sums in advice.tests, and
`doorway_of` in steps/doors.tests.

The page uses Stet's look, tabs, toasts, dialog, icons and extra/data_table. It leaves
extra/zoomable, because the whole courtyard is always in view and a drag moves a seat, and
widgets/combobox, because a plain select holds thirteen cities. It leaves extra/undo too, since each
Undo reverses one answer and has to keep any that were changed since, and widgets/range_slider,
which has two thumbs.
