// What Will Grow Here: a planting adviser for a walled courtyard.
import ./answers
import ./daylight { SeasonChoice, TimeOfDay }
import ./picture/frame { Frame }
import ./picture/picture { Picture }
import ./steps/walls { WallsStep }

view Page() {
  yard = answers.yard

  <div class="page">
    <header class="masthead">
      <h1>"What Will Grow Here"</h1>
      <p>
        "Follow the sun round your courtyard, then plant each corner with what will thrive there."
      </p>
    </header>
    <main>
      <figure class="stage">
        <Picture
          frame={Frame(yard)}
          sun={daylight.sun(yard.location.latitude)}
          aria-label="Your courtyard from above"
        ></Picture>
        <figcaption>
          <SeasonChoice/>
          <TimeOfDay latitude={yard.location.latitude}/>
        </figcaption>
      </figure>
      <div class="panel"><WallsStep yard={yard}/></div>
    </main>
  </div>
}
