// The first step asks where the courtyard is, which way it faces, and about its walls, doors and
// trees.
import icons { Icon }
import ../answers { change_yard }
import ../cities { City, city_at }
import ../daylight { SeasonChoice, TimeOfDay }
import ../picture/frame { Frame }
import ../picture/picture { Picture }
import ../rules/courtyard {
  Bearing, Courtyard, Door, DoorWidth, Height, Latitude, Location, Longitude, Side, Wall,
}
import ../rules/floor { Distance, longest_side }
import ../words
import ./controls { Amount, Prose, Question, RemoveButton }
import ./own_trees { OwnTrees }

pub view WallsStage(yard: Courtyard) {
  <Picture
    frame={Frame(yard)}
    sun={daylight.sun(yard.location.latitude)}
    month={daylight.month(yard.location.latitude)}
    aria-label="Your courtyard from above, with its shadows"
  ></Picture>
  <figcaption>
    <SeasonChoice/>
    <TimeOfDay latitude={yard.location.latitude}/>
  </figcaption>
}

pub view WallsStep(yard: Courtyard) {
  <h2>"Describe your courtyard"</h2>
  <p class="lead">
    "Stand with your back to any wall, and call that the near wall. Until you change them, these answers are for a riad in Marrakech."
  </p>
  <Whereabouts location={yard.location}/>
  <Question
    title="Which way are you facing?"
    hint="Set your phone's compass to true north, and point it at the far wall. North is 0° and east is 90°."
  >
    <Amount
      label="Bearing"
      figure={:bearing}
      low={0}
      high={359}
      unit={:degrees}
      on.change={change_yard(it => it.bearing = Bearing(value))}
    />
  </Question>
  <Question title="How big is the floor?">
    <Amount
      label="Left to right"
      figure={:width}
      low={courtyard.shortest_side}
      high={longest_side}
      unit={:meters}
      on.change={change_yard(it => it.width = Side(value))}
    />
    <Amount
      label="Near to far"
      figure={:depth}
      low={courtyard.shortest_side}
      high={longest_side}
      unit={:meters}
      on.change={change_yard(it => it.depth = Side(value))}
    />
    <label>
      <input
        type="checkbox"
        role="switch"
        checked={yard.has_fountain}
        on.change={change_yard(it => it.has_fountain = checked)}
      />
      "There's a fountain in the middle"
    </label>
  </Question>
  <Question
    title="How high is each wall?"
    hint="Count the parapet too. A story is about 3 m. If you have to guess, check that wall's shadow in the next step."
  >
    for wall in Wall.all {
      <Amount
        label={wall.label}
        figure={:wall_height(wall)}
        low={courtyard.lowest_wall}
        high={courtyard.highest_wall}
        unit={:meters}
        on.change={change_yard(it => it = it.with_height(wall, Height(value)))}
      />
    }
  </Question>
  <Question
    title="Where are the doors?"
    hint="Measure to each door's nearer edge, and not to its middle. No plant will grow into the {words.meters(courtyard.doorway_depth)} in front of a door."
  >
    for index, door in yard.doors key index { <DoorFields yard={yard} index={index} door={door}/> }
    <button
      disabled={yard.doors.size == courtyard.most_doors}
      on.click={change_yard(it => it.add_door())}
    >
      <Icon name={icons.plus}/>"Add a door"
    </button>
  </Question>
  <OwnTrees yard={yard}/>
}

view Whereabouts(location: Location) {
  // She may want to correct the figures of a city that's in the list.
  var wants_figures = false
  live city = if @wants_figures { none } else { city_at(location) }

  fn choose(chosen: City?) {
    @wants_figures = chosen is none
    if chosen is some(known) { change_yard(it => it.location = known.location()) }
  }

  fn move_to(latitude: Int, longitude: Int) {
    @wants_figures = true
    change_yard(it => it.location = Location {
      latitude: Latitude(latitude),
      longitude: Longitude(longitude),
    })
  }

  <Question title="Where is it?">
    <select aria-label="City" value={@city} on.change={choose(value)}>
      for choice in City.all { <option value={choice.name}>{choice.label}</option> }
      <option value="">"Somewhere else"</option>
    </select>
    if @city is none {
      <p class="muted">"South and west are negative. The sample plants all want a mild winter."</p>
      <Amount
        label="Latitude"
        figure={:latitude}
        low={-6000}
        high={6000}
        unit={:coordinate}
        on.change={move_to(value, location.longitude)}
      />
      <Amount
        label="Longitude"
        figure={:longitude}
        low={-18_000}
        high={18_000}
        unit={:coordinate}
        on.change={move_to(location.latitude, value)}
      />
    }
  </Question>
}

view DoorFields(yard: Courtyard, index: Size, door: Door) {
  live name = "Door {index + 1}"
  live start = yard.door_start(door)
  live origin: Wall = if door.wall is :far | :near { :left } else { :far }

  fn replace_with(changed: Door) { answers.set_door(index, changed) }

  <div class="item" tabindex="-1">
    <div class="row">
      <b>{@name}</b>
      <select
        aria-label="{@name}: Wall"
        value={door.wall}
        on.change={replace_with(Door { ..door, wall: value })}
      >
        for wall in Wall.all { <option value={wall.name}>{wall.label}</option> }
      </select>
      <RemoveButton
        label="Remove door {index + 1}"
        rows={yard.doors.size}
        on.remove={answers.remove_door(index)}
      />
    </div>
    <Amount
      context={@name}
      label="From {@origin.name} wall"
      figure={:door_start(index)}
      low={0}
      high={yard.length(door.wall) - door.width}
      unit={:meters}
      on.change={replace_with(Door { ..door, offset: Distance(value) })}
    />
    <Amount
      context={@name}
      label="Width"
      figure={:door_width(index)}
      low={courtyard.narrowest_door}
      high={min(courtyard.widest_door, yard.length(door.wall) - @start)}
      unit={:meters}
      on.change={replace_with(Door { ..door, offset: @start, width: DoorWidth(value) })}
    />
    <small class="muted door-edges">
      <Prose text="It runs from {words.meters_between(@start, @start + door.width)} from the {@origin.name} wall."/>
    </small>
  </div>
}
