// The whole sample list, with the reason that each plant is in the plan or out of it.
import fields
import icons { Icon }
import extra/data_table
import ../advice
import ../answers { change_wishes }
import ../picture/foliage { Thumbnail }
import ../reasons
import ../rules/plants { Plant, light_needs }
import ../rules/wishes { Wishes }
import ./controls { Prose }

data PlantRow { plant: Plant, name: Text, outcome: Text }
PlantRow is fields.Fields

fn plant_row(plant: Plant) -> PlantRow {
  PlantRow { plant, name: plant.label, outcome: reasons.explain(advice.outcome(plant)) }
}

pub view PlantList(wishes: Wishes) {
  var query = data_table.Query { page_size: Plant.all.size }
  live columns = [
    data_table.column("name", "Plant"),
    data_table.column("outcome", "In this courtyard"),
  ]
  live rows = Plant.all.map(plant => plant_row(plant))
  live table =
    data_table.table(@rows, row => "{row.name}", @columns, @query, on.query: @query = value)

  <data_table.Table table={@table} label="The sample list" class="plant-list" cards={false}>
    view cell(row, field) {
      if field == "name" {
        <Entry plant={row.plant}/>
      } else {
        <Standing row={row} wishes={wishes}/>
      }
    }
  </data_table.Table>
}

view Entry(plant: Plant) {
  wants = light_needs(plant)

  <div class="entry">
    <Thumbnail plant={plant}/>
    <div>
      <b>{plant.label}</b>
      <span class="muted"><Prose text=" · {plant.liters} L"/></span>
      <small class="muted"><Prose text="Winter sun: {reasons.need(wants.winter)}"/></small>
      <small class="muted"><Prose text="Summer sun: {reasons.need(wants.summer)}"/></small>
    </div>
  </div>
}

view Standing(row: PlantRow, wishes: Wishes) {
  plant = row.plant
  is_favorite = wishes.favorites.has(plant)

  <div class="standing" class.chosen={advice.plan.has(plant)}>
    <span>{row.outcome}</span>
    if wishes.declined.has(plant) {
      <button
        class="ghost icon"
        aria-label="Allow {plant.label} again"
        on.click={change_wishes(it => it.forget(plant))}
      >
        <Icon name={icons.undo_2}/>
      </button>
    } else {
      <button
        class="ghost icon"
        aria-label="Ask for {plant.label}"
        aria-pressed={is_favorite}
        on.click={change_wishes(it => if is_favorite {
          it.forget(plant)
        } else {
          it.ask_for(plant)
        })}
      >
        <Icon name={icons.heart}/>
      </button>
    }
  </div>
}
