// This file is only here for its proofs. A function that takes a closure is proved for the closures
// that it's given, so these pass one that may do anything at all to the content, or fail.

import ./format
import ./readers { Content, Draft, Opened, Reader }
import ./routes { Conversion }

pub data StepFailed {}

// Nothing is assumed about what a provider does.
pub port Converter {
  convert(step: Conversion, edit content: Content) fails StepFailed
}

pub fn read(reader: Reader, saved: [u8]) -> Opened {
  // Not even a conversion sees a payload that its reader mayn't read.
  claim before Converter.convert(_, _) {
    format.decode(saved) returns found and reader.understands(found.header, :reading)
  }

  // No step follows one that failed, and nothing is returned after it.
  claim before Converter.convert(_, _) { Converter.convert never failed }
  claim if succeeds { Converter.convert never failed }

  // The steps that were run are the route's, once each and in order.
  claim if succeeds {
    Converter.convert.calls.map(call => call.args.step) == result.route.steps
  }

  // It keeps to the verdict: unless that's a refusal, only a conversion can make it fail.
  claim if format.decode(saved) returns found
      and reader.verdict(found.header, :reading) is not :refused(_) {
    succeeds or Converter.convert failed _
  }

  reader.read(saved, (step, edit content) => Converter.convert(step, edit content))
}

pub fn draft(reader: Reader, saved: [u8]) -> Draft {
  claim before Converter.convert(_, _) {
    format.decode(saved) returns found and reader.understands(found.header, :rewriting)
  }

  claim before Converter.convert(_, _) { Converter.convert never failed }
  claim if succeeds { Converter.convert never failed }
  claim if succeeds {
    Converter.convert.calls.map(call => call.args.step) == result.route.steps
  }

  claim if format.decode(saved) returns found
      and reader.verdict(found.header, :rewriting) is not :refused(_) {
    succeeds or Converter.convert failed _
  }

  reader.draft(saved, (step, edit content) => Converter.convert(step, edit content))
}

pub fn upgrade(reader: Reader, saved: [u8]) -> List<u8> {
  claim before Converter.convert(_, _) {
    format.decode(saved) returns found and reader.understands(found.header, :rewriting)
  }

  claim before Converter.convert(_, _) { Converter.convert never failed }
  claim if succeeds { Converter.convert never failed }

  reader.upgrade(saved, (step, edit content) => Converter.convert(step, edit content))
}
