// When the rules of the office's calendar let a change run.
import ./window { Window }

pub type Rule = freeze(Window)

pub fn Rule.is_broken_by(self, window: Window) -> Bool {
  match self {
    :freeze(frozen) => frozen.overlaps(window)
  }
}
