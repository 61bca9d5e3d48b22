// The setup that's being edited.
import ./setup { Setup }

pub var current = Setup {}
pub live curves = @current.curves
