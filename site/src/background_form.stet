// Where a resident gives their age group and district.
import messages { translate }
import ../../share/background { AgeGroup, Background }
import ./district_field { DistrictField }

pub view BackgroundForm(
  saved: Background? = none,
  button: Str,
  on.save: Background,
  children: view(),
) {
  // allow(unchecked-edit): only their owner changes these two, and both are in view as they save.
  <form data-never-store="" on.submit={await on.save(form)}>
    <PrivacyNotice/>
    <fieldset name="age">
      <legend>{translate("Your age group")}</legend>
      <div class="ages">
        for age in AgeGroup.all {
          <label>
            <input type="radio" name="age" value={age.name} checked={saved?.age == age} required/>
            {age.label}
          </label>
        }
      </div>
    </fieldset>
    <DistrictField label={translate("Your home district (comuna)")} initial={saved?.district}/>
    <footer><button class="primary">{button}</button> children()</footer>
  </form>
}

// This comes before the fields, since Enter in one of them saves the form.
view PrivacyNotice() {
  <ul class="notice">
    <li>
      {translate(
        "Your name and details are shown together only to admins and the facilitators of sessions that you sign up for."
      )}
    </li>
    <li>{translate("Every facilitator sees which groups each table lacks.")}</li>
    <li>
      {translate(
        "Other residents are never shown your details. But since seats are kept by group, someone who knows when you signed up may be able to work them out."
      )}
    </li>
  </ul>
}
