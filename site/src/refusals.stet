// When a figure is refused, and when each complaint about it shows and goes.
//
// A figure is refused if it's out of its range, or would make a tree wider than it's high. Leaving
// a box can do that in the middle of a press, so style.css holds a new line back until the press
// ends, and lets the press through a new notice.
import widgets/toasts
import ./answers
import ./figures { Figure, amount_of }
import ./rules/trees { Tree }
import ./words

pub type Complaint =
  // It shows for any typed figure that's refused, and follows her to any step. It goes when she
  // dismisses it or types a figure that's taken, or when that amount changes.
  | notice(Figure)
  // It shows under the box, for a typed figure that's out of range. It goes when she gives one
  // that's in range, or leaves the step, and is hidden while the amount isn't the one that stood.
  | range_line(Figure)
  // It shows under a tree that she typed or slid too wide. It goes when an answer about that tree
  // is taken, or she leaves the step, and is hidden while the tree isn't the one that stood.
  | tree_line(index: Size)

// The answer that a complaint is about, which is none if its row has been removed.
type Subject = amount(Int?) | tree(Tree?)

// Refusals are numbered in the order that they came.
data Refusal { number: Int, stood: Subject, reason: Text }

var refusals = Map<Complaint, Refusal>()
var last_number = 0

// Returns the amount if it may be saved. `amount` is none if what she typed is out of range, and
// `reason` is for the notice.
pub fn vet_typed(figure: Figure, amount: Int?, reason: Text) -> Int? {
  if amount is none { complain(:range_line(figure)) }
  if amount is some(in_range) and vet(figure, in_range) {
    withdraw(:notice(figure))
    return in_range
  }

  complain(:notice(figure), reason: reason)
  none
}

// Whether an amount that's in range may be saved. A slider gives no other kind.
pub fn vet(figure: Figure, amount: Int) -> Bool {
  withdraw(:range_line(figure))
  (index, height, spread) = resized_tree(figure, amount) else return true
  if spread <= height { return true }
  complain(
    :tree_line(index),
    reason: "A tree can't be wider than it's high, and this one would be {words.meters(spread)} across and {words.meters(height)} high.",
  )
  false
}

// If the figure is a tree's height or spread, this gives that tree's index and both its new sizes.
fn resized_tree(figure: Figure, amount: Int) -> (Size, Int, Int)? {
  match figure {
    :tree_height(index) => (index, amount, try amount_of(:tree_spread(index)))
    :tree_spread(index) => (index, try amount_of(:tree_height(index)), amount)
    else => none
  }
}

// What a notice adds to a figure's range, if not all of that range is taken.
pub fn proviso(figure: Figure) -> Text? {
  match figure {
    :tree_height(index) =>
      " but no less than its spread of {words.meters(try amount_of(:tree_spread(index)))}"
    :tree_spread(index) =>
      " but no more than its height of {words.meters(try amount_of(:tree_height(index)))}"
    else => none
  }
}

fn complain(complaint: Complaint, reason: Text = "") {
  @last_number += 1
  @refusals[complaint] = Refusal { number: @last_number, stood: subject_of(complaint), reason }
  if complaint is :notice(figure) { show_notice(figure, reason) }
}

pub fn withdraw(complaint: Complaint) {
  _ = @refusals.swap_remove(complaint)
  if complaint is :notice(figure) { show_notice.stop_for(figure) }
}

fn subject_of(complaint: Complaint) -> Subject {
  match complaint {
    :notice(figure) | :range_line(figure) => :amount(amount_of(figure))
    :tree_line(index) => :tree(answers.yard.trees.get(index))
  }
}

fn is_stale(complaint: Complaint, refusal: Refusal) -> Bool {
  subject_of(complaint) != refusal.stood
}

// A line shows only a refusal that came after it was first drawn, so it's gone if she comes back.
fn line_since(number: Int, complaint: Complaint) -> Refusal? {
  refusal = try @refusals.get(complaint)
  if refusal.number <= number or is_stale(complaint, refusal) { none } else { refusal }
}

pub view RangeLine(figure: Figure, low: F64, high: F64) {
  var number_at_first = @last_number

  if line_since(@number_at_first, :range_line(figure)) is not none {
    <small class="danger complaint" role="alert">"Enter a number from {low} to {high}."</small>
  }
}

pub view TreeLine(index: Size) {
  var number_at_first = @last_number

  if line_since(@number_at_first, :tree_line(index)) is some(refusal) {
    <small class="danger complaint" role="alert">{refusal.reason}</small>
  }
}

var rows_removed_so_far = 0

// A correction, an Undo or another tab can change an answer while its box is out of sight. But when
// she removes a row here, the later ones only move up, so each notice stays with what's now there.
task withdraw_stale_notices {
  restart on answers.yard, answers.wishes, answers.rows_removed

  have_rows_moved = answers.rows_removed != @rows_removed_so_far
  @rows_removed_so_far = answers.rows_removed
  for complaint, refusal in copy @refusals {
    if complaint is not :notice(_) or not is_stale(complaint, refusal) { continue }
    if have_rows_moved {
      @refusals[complaint] = Refusal { ..refusal, stood: subject_of(complaint) }
    } else {
      withdraw(complaint)
    }
  }
}

action show_notice(figure: Figure, reason: Text) {
  restart if running for figure

  await toast(reason)
}

// A shadow that's too long gets a notice too. It isn't an answer yet, so it can't go stale, and it
// stays until she dismisses it, empties the box or types one that fits.
pub action refuse_shadow(reason: Text) {
  restart if running

  await toast(reason)
}

pub fn withdraw_shadow_notice() { refuse_shadow.stop() }

// Only a toast with a button can be taken down again, which is done by stopping its caller.
fn toast(reason: Text) {
  _ = await toasts.show_with_button("That wasn't taken. {reason}", "OK", kind: :error, duration: 0s)
}
