// What some lines of a plan declare, apart from their lists of services.
import ./calendar { Margin, Rule }
import ./mistakes { Mistake }
import ./names { Names }
import ./rounding { Rounding }
import ./window { Window }

// A plan may have one of each.
pub type Setting = margin(Margin) | rounding(Rounding)

fn Setting.is_repeated_by(self, later: Setting) -> Bool {
  match self {
    :margin(_) => later is :margin(_)
    :rounding(_) => later is :rounding(_)
  }
}

pub fn Setting.mistake_if_repeated(self) -> Mistake {
  match self {
    :margin(_) => :second_margin
    :rounding(_) => :second_rounding
  }
}

pub data Declarations {
  services: Names = Names(),
  changes: Names = Names(),
  windows: List<Window> = [],
  rule_names: Names = Names(),
  rules: List<Rule> = [],
  settings: List<Setting> = [],
}

// A plan seldom has more than one service, one change or one byte of names for this many bytes of
// its text. A change's line is about this long with only its keywords and times.
const bytes_per_service = 32
const bytes_per_change = 60
const bytes_per_name_byte = 4

// Room that isn't used costs nothing, whereas a list that has to grow is copied.
pub fn Declarations.with_room(text_size: Size) -> Declarations {
  var declared = Declarations {}
  declared.services.reserve(text_size / bytes_per_service, text_size / bytes_per_name_byte)
  declared.changes.reserve(text_size / bytes_per_change, text_size / bytes_per_name_byte)
  declared.windows.reserve_exact(text_size / bytes_per_change)
  declared
}

pub fn Declarations.extend(edit self, take later: Declarations) {
  @services.extend(later.services)
  @changes.extend(later.changes)
  @windows.extend(later.windows)
  @rule_names.extend(later.rule_names)
  @rules.append(take later.rules)
  @settings.extend(later.settings)
}

// Returns the position of the first setting that's of the same kind as an earlier one.
pub fn Declarations.repeated_setting(self) -> Size? {
  for at, setting in @settings {
    if @settings[..at].any(earlier => earlier.is_repeated_by(setting)) { return at }
  }

  none
}
