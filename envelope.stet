// Wraps a payload in a checked header that gives its kind, its version and its extension sections.

pub module

must only panic explicitly

import ./format

pub type Version = format.Version
pub type Need = format.Need
pub type Section = format.Section
pub type Header = format.Header
pub type Invalid = format.Invalid

// Returns the bytes to save for a new payload.
pub fn wrap(kind: Str, version: Version, payload: [u8], sections: [Section] = []) -> List<u8> {
  format.encode(Header { kind, version, sections }, payload)
}

// Checks a whole envelope and returns its header, without opening the payload.
pub fn inspect(saved: [u8]) -> Header fails Invalid { format.decode(saved).header }
