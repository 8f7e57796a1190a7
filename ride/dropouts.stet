// Finds the dropouts, which are the steps that are wider than the longest that the caller allows.

import ../ride_rules { is_too_long, is_valid_limit }
import ../scaling { scaled, scaled_width }
import ../search/input { Sample }
import ./request { RideProblem }
import ./steps { Step }

// Says for each step whether it's a dropout.
pub fn dropout_marks(steps: [Step], samples: [Sample], longest_step: F64?, scale: F64) -> List<Bool>
    fails RideProblem {
  proved require every step in steps { step.first < step.last < samples.size }
  claim succeeds == is_valid_limit(longest_step, scale)
  claim if fails problem { problem is :longest_step_out_of_range }
  claim if succeeds {
    result.size == steps.size and every at, step in steps {
      result[at] == is_step_too_long(step, samples, longest_step, scale)
    }
  }

  given = longest_step else return List.filled(steps.size, false)
  longest = scaled(given, scale) else fail :longest_step_out_of_range
  steps.map(step => {
    // A width that's too large for the scale is above any limit that isn't.
    width = scaled_width(samples[step.first].position, samples[step.last].position, scale)
      else return true
    max(width, 1) > longest
  })
}

pub spec fn is_step_too_long(
  step: Step,
  samples: [Sample],
  longest_step: F64?,
  scale: F64,
) -> Bool {
  step.first < step.last < samples.size
    and is_too_long(samples[step.first].position, samples[step.last].position, longest_step, scale)
}
