// The season and the time of day that the picture shows, and the controls for them.
import icons { Icon }
import time { Month }
import ./rules/courtyard { Latitude }
import ./rules/sky { Season, Sun }
import ./slider { Slider }
import ./steps/controls { Choice }
import ./words

// These take in the longest day at any latitude that's allowed.
const first_minute = 150
const last_minute = 1290

const minutes_per_frame = 2

pub var season = Season.equinox
var minute = 630

pub fn sun(latitude: Latitude) -> Sun { sun_at_minute(latitude, @minute) }

pub fn month(latitude: Latitude) -> Month { @season.month(latitude) }

fn sun_at_minute(latitude: Latitude, sundial: Int) -> Sun {
  sky.sun_in(month(latitude), latitude, sundial)
}

// Runs on to sunset, starting again from sunrise if it's dark.
action play(latitude: Latitude) {
  skip if running

  if not sun(latitude).is_up() {
    @minute = first_minute
    while @minute < 720 and not sun(latitude).is_up() { @minute += minutes_per_frame }
  }

  while @minute < last_minute and sun(latitude).is_up() {
    await sleep(30ms)
    @minute = min(@minute + minutes_per_frame, last_minute)
  }
}

pub view SeasonChoice() {
  <Choice
    label="Season"
    options={Season.all.map(it => it.label)}
    chosen={Int(@season)}
    on.choose={@season = Season.all[value]}
  />
}

pub view TimeOfDay(latitude: Latitude) {
  <div class="time-of-day">
    <button
      class="icon"
      aria-label={if play.running { "Pause" } else { "Play the day" }}
      on.click={if play.running { play.stop() } else { play(latitude) }}
    >
      <Icon name={if play.running { icons.pause } else { icons.play }}/>
    </button>
    <Slider
      aria-label="Time of day"
      aria-valuetext={words.clock(@minute)}
      min={first_minute}
      max={last_minute}
      step={minutes_per_frame}
      amount={@minute}
      on.slide={
        play.stop()
        @minute = value
      }
    />
    <span class="sundial"><b>{words.clock(@minute)}</b><small>"by the sundial"</small></span>
  </div>
}
