// Saves an envelope in a version that the caller asks for, which the saver needn't list.

part of readers

// Who a save is for.
pub type Target = | version(Version)

// Returns the route that `upgrade_for` would take. It's empty if the envelope meets the target.
pub fn Reader.route_for(self, header: Header, target: Target) -> Route fails Refusal {
  @check_understood(header, :rewriting)
  match target {
    :version(version) =>
      routes.best_route(@conversions, header.version, [version]) else fail :no_route(header.version)
  }
}

// Returns the envelope in a version that meets the target, going straight from the saved one. If
// that meets it already, these are the same bytes. A lossy route needs `allow_loss`.
pub fn Reader.upgrade_for<E>(
  self,
  saved: [u8],
  target: Target,
  convert: fn(Conversion, edit Content) fails E,
  allow_loss: Bool = false,
) -> List<u8> fails Invalid | Refusal | LossNotAllowed | UndeclaredSection | E {
  found = format.decode(saved)
  route = @route_for(found.header, target)
  check_consent(route, allow_loss)
  Opened { version, content, .. } = take open(self, found, :rewriting, route, convert)
  format.encode(new_header(found.header, version, content.sections, @sections), content.payload)
}
