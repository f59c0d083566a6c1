// The fourth step asks about scent, fruit, watering and where people sit.
import icons { Icon }
import ../answers { change_wishes, change_yard }
import ../picture/frame { Frame }
import ../picture/picture { Picture, pointed_at }
import ../rules/courtyard { Courtyard, seat_radius }
import ../rules/floor { Point }
import ../rules/light { is_lit }
import ../rules/plan { Liters, most_liters }
import ../rules/sky { Season }
import ../rules/wishes { Sitting, Taste, Watering, Wishes }
import ../words
import ./controls { Amount, Choice, Question, RemoveButton }

const liters_per_can = 10

// A seat that's being dragged, and how far its center is from the pointer that holds it.
data Grip { seat: Size, pointer: Int, across: Int, along: Int }

pub view HabitsStage(yard: Courtyard, wishes: Wishes) {
  var grip: Grip? = none
  live frame = Frame(yard)

  fn pick_up(event: PointerEvent) {
    if event.button != 0 or @grip is not none { return }
    at = pointed_at(@frame, event, 0)
    seat = yard.seats.find_last_where(it => yard.seat_area(it).covers(at)) else return
    center = yard.seat_area(yard.seats[seat]).center
    @grip = Grip {
      seat,
      pointer: event.id,
      across: Int(center.x) - at.x,
      along: Int(center.y) - at.y,
    }
  }

  fn drag(event: PointerEvent) {
    held = @grip else return
    if event.id != held.pointer { return }
    at = pointed_at(@frame, event, 0)
    answers.move_seat(held.seat, at.x + held.across, at.y + held.along)
  }

  fn let_go(event: PointerEvent) {
    if @grip?.pointer == event.id { @grip = none }
  }

  <Picture
    frame={@frame}
    sun={wishes.sitting.summer_sun(yard.location.latitude)}
    month={Season.summer.month(yard.location.latitude)}
    class="arranging"
    aria-label="The seats, and the summer shade"
    on.pointerdown={pick_up(event)}
    on.pointermove={drag(event)}
    on.pointerup={let_go(event)}
    on.pointercancel={let_go(event)}
  ></Picture>
  <figcaption class="muted">
    "This is midsummer, at {words.clock(wishes.sitting.minute)} by the sundial."
  </figcaption>
}

pub view HabitsStep(yard: Courtyard, wishes: Wishes) {
  <h2>"Say how you live in it"</h2>
  <p class="lead">"The sun decides what can grow. This decides what's worth growing."</p>
  <Question title="Do you like scent?">
    <Choice
      label="Scent"
      options={["I love it", "I don't mind", "No scent"]}
      chosen={Int(wishes.scent)}
      on.choose={change_wishes(it => it.scent = Taste.all[value])}
    />
  </Question>
  <Question title="Would you like fruit?">
    <Choice
      label="Fruit"
      options={["Yes, please", "Either way", "Too messy"]}
      chosen={Int(wishes.fruit)}
      on.choose={change_wishes(it => it.fruit = Taste.all[value])}
    />
  </Question>
  <Question
    title="How much water can you spare?"
    hint="Think of the hottest week of the year. What you pour for the plants will add up to no more than this."
  >
    <Amount
      label="Liters a week"
      figure={:liters}
      low={0}
      high={most_liters}
      unit={:liters}
      on.change={change_wishes(it => it.liters = Liters(value))}
    />
    <small class="muted cans">"That's {cans(wishes.liters)} of {liters_per_can} L."</small>
  </Question>
  <Question title="How often will you water in summer?">
    <Choice
      label="Watering"
      options={Watering.all.map(it => it.label)}
      chosen={Int(wishes.watering)}
      on.choose={change_wishes(it => it.watering = Watering.all[value])}
    />
  </Question>
  <Question
    title="When and where do people sit?"
    hint="Measure to the middle of each seat. You can drag a seat in the picture."
  >
    <Choice
      label="Sitting"
      options={Sitting.all.map(it => it.label)}
      chosen={Int(wishes.sitting)}
      on.choose={change_wishes(it => it.sitting = Sitting.all[value])}
    />
    for index, seat in yard.seats key index {
      <SeatFields
        yard={yard}
        sitting={wishes.sitting}
        index={index}
        seat={yard.seat_area(seat).center}
      />
    }
    <button
      disabled={yard.seats.size == courtyard.most_seats}
      on.click={change_yard(it => it.add_seat())}
    >
      <Icon name={icons.plus}/>"Add a seat"
    </button>
  </Question>
}

fn cans(liters: Int) -> Text {
  whole = (liters / liters_per_can).with_noun("watering can", "watering cans")
  if liters % liters_per_can == 0 {
    whole
  } else if liters < liters_per_can {
    "part of a watering can"
  } else {
    "more than {whole}"
  }
}

view SeatFields(yard: Courtyard, sitting: Sitting, index: Size, seat: Point) {
  name = "Seat {index + 1}"

  // Every tree is in leaf in summer.
  is_sunny = is_lit(
    yard,
    yard.own_trees(),
    seat,
    sitting.summer_sun(yard.location.latitude).ray(yard.bearing),
  )

  <div class="item" tabindex="-1">
    <div class="row">
      <b>{name}</b>
      <span class="muted exposure">
        "In the {if is_sunny { "sun" } else { "shade" }} on a summer {sitting.name}"
      </span>
      <RemoveButton
        label="Remove seat {index + 1}"
        rows={yard.seats.size}
        on.remove={answers.remove_seat(index)}
      />
    </div>
    <Amount
      context={name}
      label="From left wall"
      figure={:seat_x(index)}
      low={seat_radius}
      high={yard.width - seat_radius}
      unit={:meters}
      on.change={answers.move_seat(index, value, seat.y)}
    />
    <Amount
      context={name}
      label="From far wall"
      figure={:seat_y(index)}
      low={seat_radius}
      high={yard.depth - seat_radius}
      unit={:meters}
      on.change={answers.move_seat(index, seat.x, value)}
    />
  </div>
}
