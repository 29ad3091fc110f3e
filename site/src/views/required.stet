// The fields that the site engineer has to fill in before acting.
import widgets/toasts
import ../refusals
import ../rules/permit { is_blank }

pub view EngineerField(edit name: Text) {
  <label>"Site engineer" <input id="engineer" placeholder="Your name" value={edit @name}/></label>
}

// The register would refuse a blank name too, but only after its question had been answered.
pub fn require_engineer(name: Str) -> Bool {
  require_field(name, "engineer", refusals.explanation(:unnamed))
}

// If `text` is blank, this complains, moves the focus to the field `id`, and returns false.
pub fn require_field(text: Str, id: Str, complaint: Str) -> Bool {
  if not is_blank(text) { return true }
  toasts.show(complaint, kind: :error)
  Window.focus(id)
  false
}
