# Reviews

## 2027-01-09, at d1dd70c

I ran the built page in Chromium. For about 1,200 generated sets of answers, I read the plan back
and checked it against a separate model: light on the four days, doorways, overlaps, the amounts to
pour, their sum and her limit. All of them held, and none took over 1.5 s, even at 20 m a side. By
hand I tried odd numbers and dates, double clicks, two tabs, shrinking the courtyard and growing it
back, "Start over", a save cut short, and the phone and print views.

### Bugs

Each starts from the example.

1. **She's given the wrong reason why a plant that she asked for was left out.**
   - Make the floor 6 m by 6 m, spare 40 L, and ask for the lemon. The page says "Lemon was left
     out: no room in its light", and so does the list. It should say that there's not enough water.
     The lemon needs 50 L, and with 50 L and nothing else changed, it's planted. The page promises
     that a heart is "placed first if its light, your water and the room allow", and there's room
     for it until the adviser adds plants that she never asked for. So she gives up on a lemon that
     one more can would get her. The bitter orange does the same, and at 25 L so do the pomegranate
     and the grapevine.
   - It goes the other way too. Spare 40 L, and ask for the olive and then the lavender. The page
     says "Lavender was left out: not enough water left". The two need 23 L, and the plan gives 18 L
     to a star jasmine and a clivia that she didn't ask for. It should blame the olive's shade, as
     it does at 50 L and at 1,000 L. More water doesn't help, but asking for the lavender first
     gets her both on 40 L.
2. **She's sent to measure a shadow that can't count.** This one is small, and lasts a few minutes
   a day. With the device on UTC, choose "I looked earlier" and 8 January 2027 at 15:53. The page
   says "The near wall should have the clearest shadow", and draws a tape to 7.94 m. Enter 7.94, and
   it says that this "proves little, since the shadow has no clear edge on the floor", and the plan
   stays unchecked. README.md says that a reading within 10 cm of the opposite wall can't confirm
   anything, so the page should have told her to try another time. The right wall does the same on
   21 June 2026 at 7:31.

### For the owner to decide

These look deliberate, but could hurt a user. Each starts from the example.

- **"Checked" can be said of a bearing that's 35° out.** Give the bearing as 340° when it's really
  15°. On 8 January 2027 at 12:40 UTC, the near wall's true shadow of 4.26 m "agrees", and the plan
  says "Checked against 1 real shadow". Its clivia is said to get 0 h in summer and can bear 2 h,
  but would really get 4.3 h. The page does list the three walls that are unchecked, but never says
  that the bearing is still in doubt.
- **A tree's light is counted at its full-grown crown.** The lemon's card says 5.4 h in winter, and
  it needs 3 h. The floor there gets none, and her only warning is "Buy it tall", with the hours
  counted 2.8 m up. All four of the example's trees and climbers have such a warning.
- **The grid misses good spots.** Ask for the lady palm, and there's "no room in its light". It
  would fit 0.6 m from the near wall and 1.2 m from the right, where it gets at most 2.7 h of the
  3 h that it can bear. The page doesn't say that it tried only some spots.
- **The order of her hearts decides whether both plants go in,** as with the olive and the lavender
  in bug 1. The page doesn't say that the order matters.
- **The water bar shows water that she doesn't have.** With 50 L and "Every day", it says "42 L of
  your 50 L", while a 2 L aloe has "Not enough water left". Only the line below says that she'll
  pour 49 L.
- **A limit is rounded to the nearest liter, even upward.** Type 19.5 L and water once a week. The
  box changes to 20, and she's told to pour 20 L.
- **Light is checked on only four days.** In Jaipur, ask for the acanthus. It can bear 4 h in
  summer, and gets 4.9 h in March and September. The plan does warn that other months differ.
- **Frost and poison rule nothing out.** At Moscow's latitude she gets a bitter orange and an olive,
  with only a general note about mild winters. The example itself gets a poisonous clivia, as its
  card says.
- **Answers can go without a way back.** Removing a door, a seat, a tree or a shadow has no Undo.
  And if the saved answers are cut short, the example comes back with no notice.

## 2027-01-09, second review, at 26126dc

I ran the built page in Chromium, and looked where the review above didn't. These all held:

- Against a separate model, in about 450 generated courtyards: the Sun step's table and the hours in
  its year chart, to within 0.2 h, and about 9,600 true shadows, none of which was said to disagree.
- Against the same model, on about 3,500 cards with up to 25 hearts: which trees a card names, "It
  shades a seat" and "Buy it tall". No plant's number was hidden by another in the picture.
- Speed, for about 760 sets of answers that make fruit and scent compete. The slowest took 1.8 s.
- By hand: decimal commas and Arabic digits in four languages, summer time and Ramadan time, a date
  half typed, storage that's full, Undo after "Start over", and removing a row while typing in it.

### Bugs

Each starts from the example. The phone is Chromium's emulation of one, 390 px wide, with touch.

1. **On a phone, scrolling can change her answers.** On the Walls step, put a finger on the middle
   of the far wall's slider, and swipe straight up to scroll. The page scrolls, and the wall goes
   from 6 m to 7.7 m. On the Habits step, the same swipe takes her limit from 150 L to 500 L. A
   scroll should change nothing, but the new figure is saved as it slides out of view, with no
   notice and no Undo. Her plan is then for a wall, or for water, that she doesn't have. The Walls
   step has eleven sliders down the middle of the screen, so it's easy to land on one.
2. **A figure that's refused can be dropped without a word.** Type 750 for the far wall, meaning
   7.5 m, and click the Plants tab straight away. She gets the plan for the example's 6 m wall, and
   no complaint, there or when she goes back. The same happens with 25 m for "Left to right", and on
   a phone when she taps "Check a shadow". She should be told "Enter a number from 0.5 to 15", as
   she is if she presses Tab first. As it is, she has every reason to think that it was taken.
3. **Undoing two "Not this one"s can lose a plant that she asked for.** Ask for the lavender and
   then the olive, and both are planted. Press "Not this one" on the lavender and then on the olive.
   Press the lavender's Undo, and then the olive's. She has undone all that she did, so the plan
   should be as it was. But her hearts have swapped places, "Lavender was left out: planned trees
   would shade it too much", and a lemon and an acanthus replace it and the pomegranate. Pressing
   the two Undos in the other order does bring the plan back.

### For the owner to decide

- **The page doesn't say which part of a door to measure to.** It means the edge, but the box says
  only "From left wall", and the next question says to measure a tree to its middle. Give the
  middles of the example's doors, 2.15 m and 4.5 m, and ask for the rosemary. It's planted 0.9 m
  from the far wall and 3.9 m from the left, which is in the real doorway. Only the picture shows
  that the door has moved.
- **"Measure again" doesn't replace a mistyped shadow.** On 8 January 2027 at 12:40 UTC, with "Now",
  enter 2.46 and then 4.26. Both stay, with the same wall and minute. The first tells her to
  "measure again", and the plan stays in doubt until she removes it with its ×.
- **At noon she's told to "try nearer noon".** Make the floor 5 m by 5 m, every wall 7 m and the
  bearing 0°, and open Shadow at that same time, which is noon by the sun. The page doesn't say that
  no hour of that day will do.
- **The printed plan points to a list that isn't on it.** With 10 L to spare, it says "There's no
  fruit in this plan. The list below says why", but the sample list is left off the print.

## Mended since

From the first review, bug 1 and the bearing that's 35° out. From the second, bugs 1 and 2, and
which part of a door to measure to. The rest stand.
