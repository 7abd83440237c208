// Stands for any function that a caller could pass as `convert`.

import ../readers { Content }
import ../routes { Conversion }

// The code tells one failure from another.
pub data StepFailed { code: Int }

// Nothing is assumed about what a provider does.
pub port Converter {
  convert(step: Conversion, edit content: Content) fails StepFailed
}
