// The shadows that she has measured, each judged afresh against her current answers.
import icons { Icon }
import locale
import widgets/toasts
import ../answers
import ../rules/courtyard { Courtyard }
import ../rules/fixes { Fix, fixes }
import ../rules/shadow_check { Reading, judge }
import ../rules/shadows { shortest_check }
import ../rules/support { support_for }
import ../words
import ./caveats { BearingStatus }
import ./controls { Question, refuse_undo }

pub view Readings(yard: Courtyard) {
  <div class="readings" aria-live="polite">
    if not answers.readings.is_empty() {
      <Question title="What the shadows say">
        if support_for(yard, answers.readings) is :checked(checked) {
          <BearingStatus is_checked={checked.is_bearing_checked}/>
        }
        for reading in answers.readings.reversed() key (reading.at.ms(), Int(reading.wall)) {
          <ReadingCard yard={yard} reading={reading}/>
        }
      </Question>
    }
  </div>
}

view ReadingCard(yard: Courtyard, reading: Reading) {
  name = "{reading.wall.label}, {words.meters(reading.reach)}"

  <div class="item reading">
    <div class="row">
      <b>{name}</b>
      <small class="muted">{locale.date_time(reading.at)}</small>
      <button
        class="ghost icon end"
        aria-label="Forget {name}"
        on.click={answers.remove_reading(reading)}
      >
        <Icon name={icons.x}/>
      </button>
    </div>
    match judge(yard, reading) {
      :agrees => <p>
        <b class="success">"That agrees."</b>" Another wall's shadow would make it surer."
      </p>
      :too_short => <p>
        <b>"That fits, but it's too short to check anything."</b>
        " Measure a shadow of {words.meters(shortest_check)} or more."
      </p>
      :unrevealing => <p>
        <b>"That fits, but proves little,"</b>" since the shadow has no clear edge on the floor."
      </p>
      :sun_was_down => <p>
        <b class="danger">"That can't be."</b>
        " The sun was down then in the place that you've given."
      </p>
      :disagrees(expected) => {
        <p>
          <b class="danger">"That doesn't agree."</b>
          " {prediction(expected, yard.span_from(reading.wall))}"
        </p>
        <Suggestions yard={yard} reading={reading}/>
      }
    }
  </div>
}

fn prediction(expected: Int, span: Int) -> Text {
  if expected == 0 {
    return "By your answers, that wall was in the sun and cast no shadow."
  }

  if expected == span { return "By your answers, its edge wouldn't be on the floor." }
  "By your answers, it would reach {words.meters(expected)}."
}

view Suggestions(yard: Courtyard, reading: Reading) {
  live found = fixes(yard, reading, answers.readings)

  if not reading.has_edge(yard) {
    <p>
      "A shadow with no edge on the floor can't show which answer is wrong. Check the bearing, the heights and the floor's size, or measure one that has an edge."
    </p>
  } else if reading.is_too_short() {
    <p>
      "It's too short to show which answer is wrong. Check the bearing and the heights, or measure a shadow of {words.meters(shortest_check)} or more."
    </p>
  } else if @found.is_empty() {
    <p>
      "No one change explains it. Check the city, the floor's size and the wall that you chose, or measure again."
    </p>
  } else {
    <p>
      if @found.size == 1 {
        "This would explain it:"
      } else {
        "Either of these would explain it, and a second wall's shadow can tell them apart:"
      }
    </p>
    <div class="row">
      for index, fix in @found key index {
        <button on.click={accept(fix)}>{describe(fix)}</button>
      }
    </div>
  }
}

fn describe(fix: Fix) -> Text {
  match fix {
    :height(wall, height) => "Make the {wall.name} wall {words.meters(height)}"
    :bearing(bearing) => "Make the bearing {bearing}°"
  }
}

action accept(fix: Fix) {
  overlap if running

  (reverse_fix, notice): (Fix, Str) = match fix {
    :height(wall, _) =>
      (:height(wall, answers.yard.height(wall)), "The wall's height has been changed.")
    :bearing(_) => (:bearing(answers.yard.bearing), "The bearing has been changed.")
  }

  answers.change_yard(it => it = fix.applied_to(it))
  if not await toasts.show_with_button(notice, "Undo") { return }
  if fix.applied_to(answers.yard) == answers.yard {
    answers.change_yard(it => it = reverse_fix.applied_to(it))
  } else {
    refuse_undo()
  }
}
