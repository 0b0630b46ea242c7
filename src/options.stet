// What the user may ask for, beyond a new layout.
import ./stamps { Zone }

pub data Options {
  derives: Bool = false,  // --derive: work out the fields that a line's layout lacks.
  zone: Zone? = none,     // --zone: move every time to this zone.
}
