# What Will Grow Here

A planting adviser for a walled courtyard. It works out how the walls shade each corner through the
year, and then chooses a few plants from a sample list, each with a place and a reason. It's a web
page with no server, and the answers stay in the browser.

1. **Walls.** Give the place, the bearing, the size, the four heights and the doors. Play a day to
   watch the shadows move.
2. **Shadow.** Measure a shadow that you can see now. If it disagrees with your answers, the page
   offers the height or the bearing that would explain it.
3. **Sun.** See the hours of direct sun by season, as a map, for each corner, and month by month for
   any spot.
4. **Habits.** Say what you think of scent and fruit, how much and how often you'll water, and where
   and when people sit.
5. **Plants.** Read or print the plan. Turn a plant down, or ask for another by name.

It's written in Stet, whose pages are experimental. This one has only been tried in Chromium.

    stet run --watch                  # serves it at http://127.0.0.1:8080
    stet prove --thorough             # proves the claims
    stet test --thorough --scripts    # runs the tests, some of them in Chromium
    stet release                      # writes the site to site/dist

## What's proved

These hold for every courtyard and every set of answers that the page accepts.

- **Raising a wall never increases the calculated sun,** at any spot, in any month, or for any one
  position of the sun (light.stet).
- **Each plant's light needs are met at its own spot, in both winter and summer.** The calculated
  hours are no fewer than it needs, and no more than it can bear (plan.stet).
- **Full-grown plants keep clear of doorways.** No point in the 1.2 m in front of a door is under a
  plant's spread. Nor do plants overlap each other, a seat or the fountain (plan.stet).
- **The plants' weekly liters add up to no more than her limit** (plan.stet, adviser.stet).
- A plan never has a plant that she turned down, or one that needs watering more often than she
  will (adviser.stet).
- A correction that the shadow check offers makes that shadow agree, and turns no other measured
  shadow against the answers (shadow_check.stet).

The plan's rules are claims on the type `Plan`. They hold because the adviser only proposes, and
`Plan.add` checks them on every call. It's also proved to accept any plant that has the light, the
water and the room. In the same way, each correction is checked before it's offered.

## What's only tested

- That the calculated sun is the real one. The sun's position and the hours at sample spots are
  compared with figures from a separate program that uses NOAA's method.
- That the adviser finds plants at all, stops short only when no other fits any spot on its grid,
  and follows her taste in scent and fruit. It takes the best plant each time, so another set might
  be better.
- When a shadow counts as agreeing, and that the right correction is found.
- All that the page shows and does: its figures, drawings, wording, controls and saving.

The plants' needs are rules of thumb that were written for this sample, and nothing checks them.

## What it assumes

The brief leaves these open.

- The courtyard is a rectangle of 2 to 20 m a side, within 60° of the equator. Each wall has a level
  top, from 0.5 to 15 m high, and ends at its corners.
- Only the four walls cast shade, and not galleries, other buildings or the plants themselves.
- Sun is counted on the floor, on a clear day, in steps of six minutes. The top of a tall plant gets
  more.
- Winter and summer are the solstices, which swap south of the equator. Other months can be brighter
  or dimmer than both, and plants aren't checked against those.
- A shadow agrees if it's within 10 cm and a twentieth of its length. The check can be skipped, since
  it may be night, and the plan then says that it's unchecked.
- Liters are for the hottest week. Frost, soil and safety for children or pets aren't considered.

## The code

In site/src, rules/ has the rules and their claims, with no vars or views. picture/ draws the
courtyard, and steps/ has the five steps. answers.stet holds what's saved, and advice.stet derives
the plan from it.

It uses Stet's look, tabs, toasts, dialog, icons and extra/data_table. It leaves extra/zoomable,
because the whole courtyard is always in view and a drag moves a seat, and widgets/combobox, because
a plain select holds thirteen cities. It leaves extra/undo too, since each Undo reverses one answer
and has to keep any that were changed since.
