# Reviews

## 2027-01-09, at d1dd70c

I ran the built page in Chromium. For about 1,200 generated sets of answers, I read the plan back
and checked it against a separate model: light on the four days, doorways, overlaps, the amounts to
pour, their sum and her limit. All of them held, and none took over 1.5 s, even at 20 m a side. By
hand I tried odd numbers and dates, double clicks, two tabs, shrinking the courtyard and growing it
back, "Start over", a save cut short, and the phone and print views.

### Bugs

Each starts from the example.

1. **She's given the wrong reason why a plant that she asked for was left out.**
   - Make the floor 6 m by 6 m, spare 40 L, and ask for the lemon. The page says "Lemon was left
     out: no room in its light", and so does the list. It should say that there's not enough water.
     The lemon needs 50 L, and with 50 L and nothing else changed, it's planted. The page promises
     that a heart is "placed first if its light, your water and the room allow", and there's room
     for it until the adviser adds plants that she never asked for. So she gives up on a lemon that
     one more can would get her. The bitter orange does the same, and at 25 L so do the pomegranate
     and the grapevine.
   - It goes the other way too. Spare 40 L, and ask for the olive and then the lavender. The page
     says "Lavender was left out: not enough water left". The two need 23 L, and the plan gives 18 L
     to a star jasmine and a clivia that she didn't ask for. It should blame the olive's shade, as
     it does at 50 L and at 1,000 L. More water doesn't help, but asking for the lavender first
     gets her both on 40 L.
2. **She's sent to measure a shadow that can't count.** This one is small, and lasts a few minutes
   a day. With the device on UTC, choose "I looked earlier" and 8 January 2027 at 15:53. The page
   says "The near wall should have the clearest shadow", and draws a tape to 7.94 m. Enter 7.94, and
   it says that this "proves little, since the shadow has no clear edge on the floor", and the plan
   stays unchecked. README.md says that a reading within 10 cm of the opposite wall can't confirm
   anything, so the page should have told her to try another time. The right wall does the same on
   21 June 2026 at 7:31.

### For the owner to decide

These look deliberate, but could hurt a user. Each starts from the example.

- **"Checked" can be said of a bearing that's 35° out.** Give the bearing as 340° when it's really
  15°. On 8 January 2027 at 12:40 UTC, the near wall's true shadow of 4.26 m "agrees", and the plan
  says "Checked against 1 real shadow". Its clivia is said to get 0 h in summer and can bear 2 h,
  but would really get 4.3 h. The page does list the three walls that are unchecked, but never says
  that the bearing is still in doubt.
- **A tree's light is counted at its full-grown crown.** The lemon's card says 5.4 h in winter, and
  it needs 3 h. The floor there gets none, and her only warning is "Buy it tall", with the hours
  counted 2.8 m up. All four of the example's trees and climbers have such a warning.
- **The grid misses good spots.** Ask for the lady palm, and there's "no room in its light". It
  would fit 0.6 m from the near wall and 1.2 m from the right, where it gets at most 2.7 h of the
  3 h that it can bear. The page doesn't say that it tried only some spots.
- **The order of her hearts decides whether both plants go in,** as with the olive and the lavender
  in bug 1. The page doesn't say that the order matters.
- **The water bar shows water that she doesn't have.** With 50 L and "Every day", it says "42 L of
  your 50 L", while a 2 L aloe has "Not enough water left". Only the line below says that she'll
  pour 49 L.
- **A limit is rounded to the nearest liter, even upward.** Type 19.5 L and water once a week. The
  box changes to 20, and she's told to pour 20 L.
- **Light is checked on only four days.** In Jaipur, ask for the acanthus. It can bear 4 h in
  summer, and gets 4.9 h in March and September. The plan does warn that other months differ.
- **Frost and poison rule nothing out.** At Moscow's latitude she gets a bitter orange and an olive,
  with only a general note about mild winters. The example itself gets a poisonous clivia, as its
  card says.
- **Answers can go without a way back.** Removing a door, a seat, a tree or a shadow has no Undo.
  And if the saved answers are cut short, the example comes back with no notice.
