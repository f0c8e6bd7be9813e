// Picking one of the 346 districts by typing.
import editing { Draft }
import messages { translate }
import text_search
import widgets/combobox
import ../../share/districts { District }

const max_matches = 40

// Those whose names begin with what was typed come first, and the shortest of those.
fn districts_matching(typed: Str) -> List<District> {
  wanted = text_search.fold(typed.trim())
  if wanted.is_empty() { return [] }
  var found = District.all.filter(district => text_search.contains(district.label, wanted))
  found.sort_by(it => (not text_search.fold(it.label).starts_with(wanted), it.label.size))
  found.truncate(max_matches)
  found
}

// Returns the district whose whole name this is, whatever its case and accents.
pub fn district_named(typed: Str) -> District? {
  wanted = text_search.fold(typed.trim())
  District.all.first_where(district => text_search.fold(district.label) == wanted)
}

// A form reads this as a field called `district`.
pub view DistrictField(label: Str, initial: District? = none) {
  var typed: Text? = none
  live shown = Text(@typed else initial?.label else "")

  <div>
    <label>
      {label}
      <DistrictPicker
        text={@shown}
        name="district"
        required
        form-value={district_named(@shown)?.name else ""}
        placeholder={translate("Type its name")}
        on.input={@typed = value}
        on.pick={@typed = value.label}
      />
    </label>
  </div>
}

// The same for a part of a form's draft, which follows each key. Text that names no district stays
// in the draft, and stops the form.
pub view DistrictPart(label: Str, edit district: Draft<District>) {
  // A name keeps its spelling while it's being typed, unless someone else's save has replaced it.
  var typed = ""
  live shown = match @district.value() {
    some(chosen) => if district_named(@typed) == chosen { @typed } else { Text(chosen.label) }
    none => Text(@district.text())
  }

  fn enter(text: Str) {
    @typed = text
    if district_named(text) is some(named) {
      @district.set(named)
    } else {
      editing.enter_invalid(edit @district, text)
    }
  }

  <div>
    <label>
      {label}
      <DistrictPicker
        text={@shown}
        form-part={edit @district}
        placeholder={translate("Type its name")}
        on.input={enter(value)}
        on.blur={@typed = ""}
        on.pick={
          @typed = ""
          @district.set(value)
        }
      />
    </label>
  </div>
}

// Every comuna field is one of these. It stops its form unless the text is a district's whole name.
pub view DistrictPicker(
  text: Str,
  may_be_blank: Bool = false,
  on.input: Text,
  on.pick: District,
  ...combobox.Combobox,
) {
  live is_valid = (may_be_blank and text.is_blank()) or district_named(text) is not none

  <combobox.Combobox
    text={text}
    options={districts_matching(text)}
    mode={:auto_highlight}
    style.width="100%"
    form-problem={if not @is_valid { translate("Choose one of the options.") }}
    on.input={on.input(value)}
    on.pick={on.pick(value)}
    ...
  >
    view row(district) {
      {district.label} <small class="muted">" · {district.region.label}"</small>
    }
  </combobox.Combobox>
}
