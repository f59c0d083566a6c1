// The owner's answers, which are kept in her browser. Everything else is worked out from them.
import json { Json }
import storage
import ./rules/courtyard { Courtyard, Door }
import ./rules/shadow_check { Reading }
import ./rules/trees { Tree }
import ./rules/wishes { Wishes }

pub data Answers is Json {
  yard: Courtyard,
  readings: List<Reading> = [],
  wishes: Wishes = Wishes {},
}

fn example() -> Answers { Answers { yard: courtyard.example() } }

live saved = storage.slot("answers", example())

pub live yard = @saved.value.yard
pub live readings = @saved.value.readings
pub live wishes = @saved.value.wishes

pub fn erase() { @saved.set(example()) }

pub fn change_yard(change: pure fn(edit Courtyard)) { @saved.change(it => change(edit it.yard)) }

pub fn change_wishes(change: pure fn(edit Wishes)) { @saved.change(it => change(edit it.wishes)) }

// Measuring the same shadow again corrects the first figure.
pub fn add_reading(reading: Reading) {
  @saved.change(it => {
    it.readings.retain(other => other.at != reading.at or other.wall != reading.wall)
    it.readings.push(reading)
  })
}

pub fn remove_reading(reading: Reading) {
  @saved.change(it => it.readings.retain(other => other != reading))
}

// How many doors, seats and trees she has removed in this tab. Each one renumbers the later rows.
pub var rows_removed = 0

fn remove_row(change: pure fn(edit Courtyard)) {
  change_yard(change)
  @rows_removed += 1
}

// Another tab may have removed a row since it was drawn, so each of these checks its index.

pub fn set_door(index: Size, door: Door) {
  change_yard(it => if index < it.doors.size { it.doors[index] = door })
}

pub fn remove_door(index: Size) {
  remove_row(it => if index < it.doors.size { _ = it.doors.remove(index) })
}

pub fn move_seat(index: Size, x: Int, y: Int) {
  change_yard(it => if index < it.seats.size {
    it.seats[index] = it.point_inside(x, y, courtyard.seat_radius)
  })
}

pub fn remove_seat(index: Size) {
  remove_row(it => if index < it.seats.size { _ = it.seats.remove(index) })
}

pub fn set_tree(index: Size, tree: Tree) {
  change_yard(it => if index < it.trees.size { it.trees[index] = tree })
}

pub fn remove_tree(index: Size) {
  remove_row(it => if index < it.trees.size { _ = it.trees.remove(index) })
}
