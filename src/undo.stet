// The rule for what `undo` takes back.
import ./history { Step }
import ./players { Player }

// Finds the latest lay by a mason whom a person now plays.
pub fn lay_to_undo(steps: [Step], players: [Player; 2]) -> Size? {
  claim if result is some(at) { at < steps.size and is_lay_by_person(steps[at], players) }
  claim every later, step in steps {
    if is_lay_by_person(step, players) { result is some(at) and later <= at }
  }

  steps.find_last_where(step => step.move is :lay(_) and players[Int(step.game.mover)] is :human)
}

// This repeats the test above on purpose, so that one slip can't change both.
spec fn is_lay_by_person(step: Step, players: [Player; 2]) -> Bool {
  step.move is :lay(_) and players[if step.game.mover is :ash { 0 } else { 1 }] is :human
}
