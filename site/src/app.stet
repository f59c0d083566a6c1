// What Will Grow Here: a planting adviser for a walled courtyard.
import icons { Icon }
import json { Json }
import storage
import widgets/dialog
import widgets/tabs
import widgets/toasts
import ./advice
import ./answers
import ./steps/habits { HabitsStage, HabitsStep }
import ./steps/plants { PlantsStage, PlantsStep }
import ./steps/shadow { ShadowStage, ShadowStep }
import ./steps/sun { SunStage, SunStep }
import ./steps/walls { WallsStage, WallsStep }

table Step | label: Str | invitation: Str {
  walls    | "Walls"    | "Describe the courtyard"
  shadow   | "Shadow"   | "Check a shadow"
  sun      | "Sun"      | "See the sun"
  habits   | "Habits"   | "On to water and habits"
  plants   | "Plants"   | "Show what will grow"
}

data Progress is Json { step: Step }

// Each tab keeps its own place.
live progress = storage.slot("progress", Progress { step: :walls }, area: :tab, shows_notice: false)
live step = @progress.value.step

fn go_to(next: Step) { @progress.set(Progress { step: next }) }

// No handler erases her answers without asking.
claim before answers.erase() { dialog.confirm returned true }

action start_over() {
  skip if running

  detail = "Your measurements and wishes will be erased, and the example will come back."
  if await dialog.confirm(
    "Start over?",
    detail: detail,
    accept: "Erase my answers",
    is_destructive: true,
  ) {
    answers.erase()
    go_to(:walls)
    Window.scroll_to("top")
  }
}

view Page() {
  yard = answers.yard

  <div class="page" id="top">
    <header class="masthead">
      <h1>"What Will Grow Here"</h1>
      <p>
        "Follow the sun round your courtyard, then plant each corner with what will thrive there."
      </p>
    </header>
    <main>
      <tabs.Tabs
        id="steps"
        class="steps"
        aria-label="Steps"
        items={Step.all}
        selected={@step}
        on.select={go_to(value)}
      >
        view label(item) { {item.label} }
      </tabs.Tabs>
      <figure class="stage">
        match @step {
          :walls => <WallsStage yard={yard}/>
          :shadow => <ShadowStage yard={yard}/>
          :sun => <SunStage yard={yard}/>
          :habits => <HabitsStage yard={yard} wishes={answers.wishes}/>
          :plants => <PlantsStage plan={advice.plan}/>
        }
      </figure>
      <tabs.Panel id="steps" class="panel">
        match @step {
          :walls => <WallsStep yard={yard}/>
          :shadow => <ShadowStep yard={yard}/>
          :sun => <SunStep yard={yard}/>
          :habits => <HabitsStep yard={yard} wishes={answers.wishes}/>
          :plants => <PlantsStep plan={advice.plan} wishes={answers.wishes}/>
        }
        if Step.all.get(Int(@step) + 1) is some(next) { <NextButton next={next}/> }
      </tabs.Panel>
    </main>
    <footer class="colophon screen-only">
      <small class="muted">"Your answers stay in this browser."</small>
      <button class="ghost small" on.click={start_over()}>"Start over"</button>
    </footer>
    <dialog.ConfirmDialog/>
    <toasts.ToastList/>
  </div>
}

view NextButton(next: Step) {
  fn advance() {
    go_to(next)
    Window.focus_match(".steps [role=tab]", Int(next))
    Window.scroll_to("top")
  }

  <button class="primary next" on.click={advance()}>
    {next.invitation}<Icon name={icons.arrow_right}/>
  </button>
}
