// Picking one of the 346 districts by typing.
import messages { translate }
import text_search
import widgets/combobox { Option }
import ../../share/districts { District }

const max_matches = 40

// Those whose names begin with what was typed come first, and the shortest of those.
pub fn districts_matching(typed: Str) -> List<District> {
  wanted = text_search.fold(typed.trim())
  if wanted.is_empty() { return [] }
  var found = District.all.filter(district => text_search.contains(district.label, wanted))
  found.sort_by(it => (not text_search.fold(it.label).starts_with(wanted), it.label.size))
  found.truncate(max_matches)
  found
}

fn option_for(district: District) -> Option {
  Option { value: district.name, label: district.label }
}

// A form reads this as a field called `district`.
pub view DistrictField(label: Str, initial: District? = none) {
  var typed = ""

  <div>
    <label>
      {label}
      <combobox.SearchableSelect
        name="district"
        required
        style.width="100%"
        mode={:auto_highlight}
        placeholder={translate("Type its name")}
        initial={initial.map(it => option_for(it))}
        options={districts_matching(@typed).map(it => option_for(it))}
        on.search={@typed = value}
      />
    </label>
  </div>
}
