// Where a resident gives their age group and district.
import messages { translate }
import ../../share/background { AgeGroup, Background }
import ./district_field { DistrictField }

pub view BackgroundForm(
  saved: Background? = none,
  button: Str,
  on.save: Background,
  children: view(),
) {
  // allow(unchecked-edit): only their owner changes these two, and both are in view as they save.
  <form data-never-store="" on.submit={await on.save(form)}>
    <fieldset name="age">
      <legend>{translate("Your age group")}</legend>
      <div class="ages">
        for age in AgeGroup.all {
          <label>
            <input type="radio" name="age" value={age.name} checked={saved?.age == age} required/>
            {age.label}
          </label>
        }
      </div>
    </fieldset>
    <DistrictField label={translate("Your home district (comuna)")} initial={saved?.district}/>
    <small class="muted">
      {translate(
        "Only the facilitators of sessions that you sign up for, and the site's admins, see these."
      )}
    </small>
    <footer><button class="primary">{button}</button> children()</footer>
  </form>
}
