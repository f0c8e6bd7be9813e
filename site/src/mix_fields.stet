// The fields for a table's seats and minimums, which add up as they're typed.
import editing { Draft }
import icons { Icon }
import messages { translate }
import ../../share/mix { Mix }
import ./layout { Field }
import ./words { say }

// `children` is the field that adds a district, which goes below those that are listed.
pub view MixFields(edit mix: Draft<Mix>, children: view()) {
  live seats = @mix.seats.value() else 0
  live by_age = @mix.ages.sum(row => row.count.value() else 0)
  live by_district = @mix.districts.sum(row => row.count.value() else 0)
  live kept = max(@by_age, @by_district)

  <div class="card stack">
    <h2>{translate("The promised mix")}</h2>
    <Field label={translate("Seats")} type="number" value={edit @mix.seats} required/>
    <h3>{translate("At least, by age")}</h3>
    <div class="ages">
      for i, row in @mix.ages {
        <Field
          label={row.group.value()?.label else ""}
          type="number"
          min="0"
          value={edit @mix.ages[i].count}
          required
        />
      }
    </div>
    <h3>{translate("At least, by home district")}</h3>
    for i, row in @mix.districts {
      name = row.group.value()?.label else ""
      <div class="district">
        <Field label={name} type="number" min="0" value={edit @mix.districts[i].count} required/>
        <button
          type="button"
          class="ghost icon"
          aria-label={say(:remove(name))}
          on.click={_ = @mix.districts.remove(i)}
        >
          <Icon name={icons.x}/>
        </button>
      </div>
    }
    <div>children()</div>
    if @seats > 0 {
      <p class="alert" class.danger={@kept > @seats} role="status">
        <span>
          "{say(:minimums_total(@by_age, @by_district))} "
          {
            if @kept > @seats {
              say(:too_many_for(@seats))
            } else {
              say(:kept_at_first(@kept, @seats - @kept))
            }
          }
        </span>
      </p>
    }
  </div>
}
