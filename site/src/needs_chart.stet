// A table's progress toward each of its minimums.
import messages { translate }
import ../../src/needs { Needs }
import ./words { say }

pub view NeedsChart(needs: Needs) {
  <div class="columns">
    <Groups
      heading={translate("By age")}
      shortfall={needs.age_shortfall}
      is_empty={needs.ages.is_empty()}
    >
      for it in needs.ages {
        <Group label={it.group.label} minimum={it.minimum} seated={it.seated} missing={it.missing}/>
      }
    </Groups>
    <Groups
      heading={translate("By district")}
      shortfall={needs.district_shortfall}
      is_empty={needs.districts.is_empty()}
    >
      for it in needs.districts {
        <Group label={it.group.label} minimum={it.minimum} seated={it.seated} missing={it.missing}/>
      }
    </Groups>
  </div>
}

view Groups(heading: Str, shortfall: Int, is_empty: Bool, children: view()) {
  <div class="card groups">
    <header>
      <h3>{heading}</h3>
      <span class="muted">
        {if is_empty { translate("No minimums") } else { say(:shortfall(shortfall)) }}
      </span>
    </header>
    <ul class="plain-list">children()</ul>
  </div>
}

// There's a dot for each promised person, which is filled once they're seated.
view Group(label: Str, minimum: Int, seated: Int?, missing: Int) {
  <li>
    <b>{label}</b>
    <span class="dots" aria-hidden="true">
      for position in 0..minimum { <i class.filled={position < minimum - missing}></i> }
    </span>
    <span class="muted">
      {if seated is some(heads) { say(:seated_of(heads, minimum)) } else { say(:minimum(minimum)) }}
    </span>
    if missing > 0 {
      <span class="badge kept">{say(:missing(missing))}</span>
    } else {
      <span class="badge success">{translate("Met")}</span>
    }
  </li>
}
