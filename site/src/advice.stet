// The advice, which follows the answers. It's never saved, so it can't fall out of step with them.
import ./answers
import ./rules/adviser { advise }
import ./rules/outcomes { Outcome }
import ./rules/plants { Plant }
import ./rules/survey { Survey }

live surveyed = Survey(answers.yard)

pub live plan = advise(@surveyed, answers.wishes)

pub fn outcome(plant: Plant) -> Outcome {
  outcomes.outcome(plant, @plan, @surveyed, answers.wishes)
}
