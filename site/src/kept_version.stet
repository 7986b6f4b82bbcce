// Which version of a message a form's unsent text was written for. It's kept in the form's draft,
// so it goes wherever the text does: through a reload, a change of tabs or "Continue here".
import editing { Draft }
import ../../share/versions { no_version }
import ../../src/messages { Wording }

// It's none if nothing has been entered, or if an older release kept the text.
pub fn kept_version(draft: Draft<Wording>) -> Size? {
  version = try draft.written_for.value()
  if version == no_version { none } else { version }
}

// An untouched form keeps none, or it would count as unsaved.
pub fn keep_version(edit draft: Draft<Wording>, version: Size, is_untouched: Bool) {
  draft.written_for.set(if is_untouched { no_version } else { version })
}
