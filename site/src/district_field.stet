// Picking one of the 346 districts by typing.
import editing { Draft }
import messages { translate }
import text_search
import widgets/combobox { Option }
import ../../share/districts { District }

const max_matches = 40

// Those whose names begin with what was typed come first, and the shortest of those.
fn districts_matching(typed: Str) -> List<District> {
  wanted = text_search.fold(typed.trim())
  if wanted.is_empty() { return [] }
  var found = District.all.filter(district => text_search.contains(district.label, wanted))
  found.sort_by(it => (not text_search.fold(it.label).starts_with(wanted), it.label.size))
  found.truncate(max_matches)
  found
}

fn option_for(district: District) -> Option {
  Option { value: district.name, label: district.label }
}

// A form reads this as a field called `district`.
pub view DistrictField(label: Str, initial: District? = none) {
  var typed = ""

  <div>
    <label>
      {label}
      <combobox.SearchableSelect
        name="district"
        required
        style.width="100%"
        mode={:auto_highlight}
        placeholder={translate("Type its name")}
        initial={initial.map(it => option_for(it))}
        options={districts_matching(@typed).map(it => option_for(it))}
        on.search={@typed = value}
      />
    </label>
  </div>
}

// The same for a part of a form's draft.
pub view DistrictPart(label: Str, edit district: Draft<District>) {
  <div>
    <label>
      {label}
      <DistrictPicker
        chosen={@district.value()}
        form-part={edit @district}
        placeholder={translate("Type its name")}
        on.pick={@district.set(value)}
      />
    </label>
  </div>
}

// Shows `chosen`, except while the person is typing another.
pub view DistrictPicker(chosen: District? = none, on.pick: District, ...combobox.Combobox) {
  var typed: Text? = none

  <combobox.Combobox
    text={@typed else chosen?.label else ""}
    options={districts_matching(@typed else "")}
    mode={:auto_highlight}
    style.width="100%"
    on.input={@typed = value}
    on.blur={@typed = none}
    on.pick={
      @typed = none
      on.pick(value)
    }
    ...
  >
    view row(district) {
      {district.label} <small class="muted">" · {district.region.label}"</small>
    }
  </combobox.Combobox>
}
