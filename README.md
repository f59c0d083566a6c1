# What Will Grow Here

A planting adviser for a walled courtyard. It works out how the walls and trees shade each corner
through the year, and then chooses a few plants from a sample list, each with a place and a reason.
It's a web page with no server, and the answers stay in the browser.

1. **Walls.** Give the place, the bearing, the size, the four heights, the doors, and up to three
   trees that are already there. Play a day to watch the shadows move.
2. **Shadow.** Measure a shadow that you can see now. If it disagrees with your answers, the page
   offers the height or the bearing that would explain it. The later steps name the walls that a
   shadow has checked, and those that none has yet, and say whether the bearing is checked.
3. **Sun.** See the hours of direct sun on the floor as it is today, by season, as a map, for each
   corner, and month by month for any spot.
4. **Habits.** Say what you think of scent and fruit, how much and how often you'll water, and where
   and when people sit.
5. **Plants.** Read or print the plan, with how much to pour at each watering. Turn a plant down, or
   ask for another by name.

It's written in Stet, whose pages are experimental. This one has only been tried in Chromium.

    stet run --watch                  # serves it at http://127.0.0.1:8080
    stet prove --thorough             # proves the claims
    stet test --thorough --scripts    # runs the tests, some of them in Chromium
    stet release                      # writes the site to site/dist

## Giving the answers

- **A swipe that scrolls the page changes no answer,** wherever it starts. A finger sets a slider by
  tapping it, or by setting off sideways, but not by stopping a page that glides. On Habits, a
  finger on the picture drags a seat, and doesn't scroll.
- **She's told whenever a figure that she typed is refused,** however she leaves its box. A notice
  gives the answer, its range and the figure that still stands. It follows her to any step, and
  stays until she dismisses it, gives a figure that's taken, or that answer changes. That goes for a
  tree that would be too wide and a shadow that's too long, too. An emptied box goes back quietly.
- A door is measured to its nearer edge, and a line under it says where both edges are. A seat or a
  trunk is measured to its middle.
- Wherever the page says "Checked against", it also says that the bearing is checked to within 10°,
  or else that it's still in doubt, and to measure a second wall's shadow at the same time of day.
  The Shadow step says the same.

## Watering

- A week has seven waterings, two or one, and a plant gets the same amount at each: its weekly need
  divided by their number. Up to 5 L that's rounded up to a half liter, for her jug, and above that
  to a whole liter, for her can.
- Each card gives its amount, and a line under the water bar adds them up. Her own trees get none.
- **Her limit counts what she pours.** Rounding up can take a week past the plants' needs, so a
  plant goes in only if a week of the cards' amounts stays within her limit. An aloe needs 2 L a
  week, but watered every day it gets 3.5 L, so with 3 L to spare there's "Not enough water left".
- The water bar, the foot of a card and the sample list give weekly needs. When she'd pour more than
  the bar says, the line under it gives that week's total too.

## Trees

- A tree's crown is a ball as wide as its spread, with its top at the tree's height. No direct sun
  passes through it, but a tree never shades itself. A tree that's bare in winter casts no shade
  from December to February, or from June to August south of the equator.
- A plant's light is counted above its own spot: at the middle of a tree's crown, 1.8 m up for a
  climber, and on the floor for the rest.
- On each of its four days, a plant must get enough sun with every tree full-grown, and not too much
  without the planned ones. So no tree goes where it would starve a plant that's already placed.
- Her own trees are 2 to 15 m high and 1 to 8 m across, and never wider than they're high. A trunk
  is at least 0.3 m from the walls, and slides as a seat does. Their shade always counts. They use
  no liters, and meet no wish.
- No plant's spread overlaps that of a tree of hers. But if its crown starts at least 1.5 m up,
  shrubs and pot plants may stand under it, with their spread 0.3 m or more from the trunk's middle.
- A card gives the hours with every tree full-grown, and names the trees that take some of them. It
  tells her to buy a tree or a climber tall if today's floor there has too little sun for it.

## Limits

- **Only the four walls and the crowns of trees cast shade,** and not trunks, other plants,
  galleries or other buildings. The shadow check judges only the walls.
- **A wrong height can still hide a wrong bearing.** The bearing is checked with her other answers
  as they stand, so two mistakes can cancel out.
- **Light is checked on four days,** one in winter and three in summer. Other days can be brighter
  or dimmer than all of them.
- **The adviser tries only the spots on its grid,** which are 10 to 50 cm apart, so a plant that's
  said to have no room or no light may have a spot between them. It places favorites one at a time,
  so one can take the only spot of the next, though both would fit.
- **Frost and poison rule nothing out.** She's told that the plants want a mild winter, and the
  clivia's and the night jasmine's cards say that they're poisonous.
- **Removing a door, a seat, a tree or a measured shadow has no Undo.**
- **The order of her hearts matters.** If she presses "Not this one" on two favorites, and then
  undoes both with the oldest first, they can swap places and give her another plan.
- **The suggested shadow may end too near the opposite wall to count.** She may also be told to "try
  nearer noon" when no hour of that day will do.
- **Measuring again with "Now" doesn't replace a mistyped shadow.** She has to remove that one.
- **What she types is rounded, even upward,** so a limit of 19.5 L becomes 20 L. Text such as "7 m"
  is only called not valid, and she isn't given the range.
- **A notice keeps its words,** though its row's number or its range may have changed since.
- **Saved answers that can't be read give way to the example,** with no notice.
- **The printed plan can point to the sample list,** which isn't printed.

## What's proved

These hold for every courtyard and every set of answers that the page accepts. The files are in
site/src/rules. The proofs stop in three places:

- They take the sun's position as given, since that's worked out in floats.
- They take each plant's figures from the sample list.
- They begin at the saved answers and end at the plan, so they don't cover the controls, or what the
  page draws and says.

### Light

- **Raising a wall or adding a tree never increases the calculated sun,** at any spot or height, in
  any month. That goes for her own trees and for planned ones (light.stet).
- A place counts as lit just when the sun is up and the straight line to it goes through none of the
  four walls, and no crown that's in leaf (light.stet, trees.stet, beams.stet).
- **Each plant gets the light that it needs at its own spot, on one winter day and three summer
  days.** It gets enough with every tree full-grown, and not too much before the planned trees have
  grown (promises.stet). A tree or a climber is judged high up, so a young one may get too little.
- Each season has its right month on either side of the equator (sky.stet).

### Room

These are all in promises.stet. If the courtyard has shrunk, a door, a seat or a tree counts where
it has slid to.

- **Full-grown plants keep clear of doorways,** which are the 1.2 m in front of each door.
- No plant's spread overlaps a seat, the fountain or another plant. It stays off the walls too, but
  for the one that a climber leans on.
- **Nothing is planted in the room that her own trees take,** as that's set out under Trees.

### Water

- **The plants' weekly liters add up to no more than her limit,** and so does a week of the amounts
  that she's told to pour (plan.stet, adviser.stet).
- **If she pours a plant's amount at every watering, it gets no less than it needs in a week.** That
  amount is the lowest mark on her jug or can that would do (pouring.stet).
- **The figure for each watering is exactly the sum of the plants' amounts** (plan.stet).

The rules on a plan's light, room and liters hold because `Plan.add` checks them on every call. It's
proved that those checks mean what's said above, and that the adviser's proposals pass them.

### Choosing plants

These are in adviser.stet, wishes.stet and promises.stet. Here "could go in" means at a spot on the
adviser's grid, without moving a plant that it has already placed.

- A plan never has a plant twice, one that she turned down, or one that would dry out if she spaces
  her waterings evenly. It has no scent or fruit that she doesn't want, unless she asked for that
  plant by name.
- The plants that she asks for by name, her favorites, go in before anything else.
- **If she wants fruit, and a fruit plant that suits her could go in beside her favorites, the plan
  has fruit.** The same goes for scent, but if only one of the two could go in, she gets the fruit.
- The adviser aims for 3 to 8 plants, by the size of the floor. A plan has fewer only if no other
  that suits her could go in. It has more only for her favorites, and for a fruit or a scent that
  she wants and they don't give.
- A plant is refused a spot only for want of light, water or room, or because its shade would leave
  another too little sun.
- **The adviser's own choices are never blamed for leaving out a favorite.** Its reason counts only
  the favorites in the plan that she asked for before it, and is never that it "would fit too".
- Any other plant's reason is true of the finished plan. For both kinds, the reason is shade just
  when nothing else keeps the plant out.

### The shadow check

These are all in shadow_check.stet. They say when a shadow agrees with her answers, and not that the
answers are right.

- A measured shadow agrees only if she saw it end on the floor, at least 0.5 m out, and the
  calculated one is within 10 cm plus a twentieth of her figure. An edge that's further off always
  contradicts her answers.
- **A wall counts as checked just when a shadow of that wall agrees,** and no shadow of any wall
  contradicts her answers.
- Once a wall is checked, **the bearing counts as checked just when every whole-degree bearing more
  than 10° from hers, either way round, is contradicted by one of her shadows.** So if her other
  answers are right and her shadows fit the real bearing, a checked one is within 10° of it.
- The shadow that she's told to measure should end on the floor, at least 0.5 m out. It's never a
  sliver when another wall's has a long edge that's well out on the floor.
- A correction changes one answer, makes that shadow agree, and turns no other measured shadow
  against her answers. Each is checked for that before it's offered. If any height of that shadow's
  wall would do, she's offered one, and the same goes for a bearing.

### Starting over

"Start over" erases nothing until she has confirmed it. This is the one proof about a control, and
it rests on Stet's experimental model of pages (site/src/app.stet).

## What's only tested

- That the calculated sun is the real one. Its position, the hours and the shadows' lengths are
  compared with rules/almanac.tests, for generated places, courtyards, trees and times. That uses
  NOAA's method and none of the page's code, and the two have to agree to within 0.025°. It's
  checked in turn against two published examples, which were entered from memory.
- That the grid of spots covers the floor, that her favorites go in the order that she asked, and
  that a card's figures are those with every tree full-grown, with the least and the most of the
  summer's three days.
- Which trees a card names, when it says to buy a plant tall, and its reasons.
- That the correction that's offered is the best of those that would do, and that a shadow's edge is
  expected just where the almanac shows one on the floor.
- All that the page shows and does: its figures, drawings, wording, controls and saving. For
  generated answers, answers.tests reads the plan back from the page, and checks its light, its
  doorways, her trees' room, its liters and the amounts to pour.
- That a scroll changes no answer, and that she's told of a refused figure. answers.tests swipes
  from every answer's slider, and leaves every box in five ways. The phone is Chromium's
  emulation of one.

Speed is only measured by hand. In Chromium, a 20 m courtyard with three 8 m crowns gets its plan in
about half a second.

The plants' needs are rules of thumb that were written for this sample, and nothing checks them.

## What it assumes

The brief leaves these open.

- The courtyard is a rectangle of 2 to 20 m a side, within 60° of the equator. Each wall has a level
  top, from 0.5 to 15 m high, and ends at its corners. A ray that goes straight into a corner has
  to clear the higher wall.
- A seat takes a circle 1.4 m across, and the fountain one of 1.2 m. If the courtyard shrinks, a
  door or a seat that no longer fits slides to the nearest place where it does. Changing a door's
  width never moves it, so a width that would pass the corner is refused.
- The bearing is from true north.
- A climber is planted within 40 cm of a wall that's at least 1.8 m high.
- Sun is counted on a clear day, in steps of six minutes.
- A card names a tree if its crown blocks any sun that the walls let through on one of the four
  days, even if another crown blocks the same sun. Her own trees are lettered A, B and C, as in the
  picture, but if she has only one, a card calls it "your tree".
- A planned tree is said to shade a seat if it shades a head 1.2 m up that the walls and her own
  trees leave in the sun. The Habits step judges a seat by its floor, as the picture beside it does,
  and counts her trees.
- If a plant is short of water as well as shaded out, the list gives the water. If it has the sun
  that it needs at some spot, but would starve another plant from there, the list gives the shade
  that it would cast.
- A new tree of hers is an evergreen, 4 m high and 3 m across. A crown may reach over a wall, and
  the picture draws the part that's over the floor.
- Winter is its solstice. For a plant, summer is the 21st of June, July and August, or of December,
  January and February south of the equator, and its card gives the least and the most of the three.
- Everywhere else, summer is its solstice, and the Sun step says so. Spring and autumn are both
  shown by the spring equinox.
- A shadow agrees if it's within 10 cm and a twentieth of its length. A reading of 0, or within 10
  cm of the opposite wall, has no edge, and any other under 0.5 m is too short. Either kind can
  contradict her answers, but can't confirm or correct them. The check can be skipped, since it may
  be night, and the plan then says that it's unchecked.
- When no wall is suggested, the form starts at the near wall, and the picture has no tape measure
  until she picks a wall or types a length.
- Undo does nothing, and says so, if she has changed the same answer since.
- Liters are for the hottest week. Soil isn't considered.

## The code

In site/src, rules/ has the rules and their claims, with no vars or views. picture/ draws the
courtyard, and steps/ has the five steps. answers.stet holds what's saved, advice.stet derives the
plan from it, and figures.stet tells her of a refused figure. Every slider is slider.stet's, since
the browser's own can't be scrolled past. In rules/, promises.stet, prospects.stet, starving.stet,
beams.stet, specks.stet, beam_lemmas.stet and crown_lemmas.stet are only for proofs, and never run.

It uses Stet's look, tabs, toasts, dialog, icons and extra/data_table. It leaves extra/zoomable,
because the whole courtyard is always in view and a drag moves a seat, and widgets/combobox, because
a plain select holds thirteen cities. It leaves extra/undo too, since each Undo reverses one answer
and has to keep any that were changed since, and widgets/range_slider, which has two thumbs.
