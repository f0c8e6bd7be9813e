// The form in which a facilitator posts a session, or edits one.
import editing { Draft }
import messages { translate }
import router
import ../../share/details { Details }
import ../../share/districts { District }
import ../../share/mix { Minimum, Mix }
import ../../src/hosting
import ../../src/hosting { Plan }
import ./district_field { DistrictPart, DistrictPicker, district_named }
import ./layout { Field }
import ./mix_fields { MixFields }

pub type Purpose = post(suggested: Mix) | update(id: Text, saved: Plan)

pub view PlanForm(purpose: Purpose) {
  live saved_id: Text? = if purpose is :update(id, _) { some(id) } else { none }
  live saved: Plan? = if purpose is :update(_, plan) { some(plan) } else { none }

  // A form can only have one draft, so a new session's starts from none.
  var draft = Draft.of(@saved).preset((edit plan) => if purpose is :post(mix) { plan.mix.set(mix) })
  var to_add = ""

  <form
    edits={edit @draft}
    key={@saved_id else "new"}
    on.submit={
      // A typed district is only added now. Any sooner, "San Pedro" might be the start of a longer
      // name, or the new row might move the button from under a click.
      // allow(unchecked-edit): this saves nothing, and `update` takes the Edit.
      if district_to_add(form) is some(district) { add_district(edit @draft.mix, district) }
      @to_add = ""
      if @saved_id is some(id) {
        await Server.hosting.update(id, form)
        router.push("/tables/{id}")
      } else {
        id = await Server.hosting.post(form)
        router.push("/tables/{id}")
      }
    }
  >
    <div class="columns plan">
      <DetailsFields details={edit @draft.details}/>
      <MixFields mix={edit @draft.mix}>
        <DistrictPicker
          text={@to_add}
          may_be_blank={true}
          name="to_add"
          aria-label={translate("Add a district")}
          placeholder={translate("Add a district")}
          on.input={@to_add = value}
          on.pick={
            add_district(edit @draft.mix, value)
            @to_add = ""
          }
        />
      </MixFields>
    </div>
    <footer>
      if @saved_id is some(id) {
        <button class="primary">{translate("Save")}</button>
        <button type="button" on.click={router.push("/tables/{id}")}>{translate("Cancel")}</button>
      } else {
        <button class="primary">{translate("Post it")}</button>
        <button type="button" on.click={router.push("/tables")}>{translate("Cancel")}</button>
      }
    </footer>
  </form>
}

// `form` stands for both parameters, and stops here if either is wrong. So taking the plan shows
// all of the form's mistakes at once, and adds no district while there are any.
fn district_to_add(_plan: Plan, to_add: Text) -> District? { district_named(to_add) }

fn add_district(edit mix: Draft<Mix>, district: District) {
  if mix.districts.any(row => row.group.value() == district) { return }
  mix.districts.push(Draft.of(Minimum { group: district, count: 1 }))
}

view DetailsFields(edit details: Draft<Details>) {
  <div class="card stack">
    <h2>{translate("What, where and when")}</h2>
    <Field label={translate("Topic")} value={edit @details.title} required/>
    <div>
      <label>
        {translate("Description (optional)")}
        <textarea value={edit @details.description}></textarea>
      </label>
    </div>
    <Field label={translate("Place and address")} value={edit @details.venue} required/>
    <DistrictPart label={translate("District (comuna)")} district={edit @details.district}/>
    <div class="when">
      <Field label={translate("Day")} type="date" value={edit @details.day} required/>
      <Field label={translate("Local time")} type="time" value={edit @details.starts_at} required/>
      <Field label={translate("Minutes")} type="number" value={edit @details.minutes} required/>
    </div>
  </div>
}
