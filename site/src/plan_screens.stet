// The screens where a facilitator posts a session, and edits one.
import editing { Draft }
import messages { translate }
import router
import ../../share/details { Details }
import ../../src/hosting
import ../../src/hosting { Plan }
import ./district_field { DistrictPart, district_named }
import ./layout { Field, Layout }
import ./mix_fields { MixFields, add_district }

view NewPlanScreen() at "/tables/new" in Layout {
  live mix = await Server.hosting.suggested_mix()
  var draft = Draft<Plan>.blank().preset((edit plan) => plan.mix.set(@mix))
  var to_add = ""

  <title>{translate("Post a session")}</title>
  <h1>{translate("Post a session")}</h1>
  <form
    edits={edit @draft}
    key={1}
    on.submit={
      add_typed_district(edit @draft, form)
      @to_add = ""
      id = await Server.hosting.post(form)
      router.push("/tables/{id}")
    }
  >
    <PlanFields plan={edit @draft} to_add={edit @to_add}/>
    <footer>
      <button class="primary">{translate("Post it")}</button>
      <button type="button" on.click={router.push("/tables")}>{translate("Cancel")}</button>
    </footer>
  </form>
}

view EditPlanScreen(id: Text) at "/tables/{id}/edit" in Layout {
  live plan = await Server.hosting.saved_plan(id)
  var draft = Draft.of(@plan)
  var to_add = ""

  <title>{translate("Edit the session")}</title>
  <hgroup>
    <h1>{translate("Edit the session")}</h1>
    <p>
      {translate(
        "Nobody loses a seat by an edit. If the day, time, length or place changes, we'll email everyone who has signed up."
      )}
    </p>
  </hgroup>
  <form
    edits={edit @draft}
    key={id}
    on.submit={
      // allow(unchecked-edit): this saves nothing, and `update` takes the Edit.
      add_typed_district(edit @draft, form)
      @to_add = ""
      await Server.hosting.update(id, form)
      router.push("/tables/{id}")
    }
  >
    <PlanFields plan={edit @draft} to_add={edit @to_add}/>
    <footer>
      <button class="primary">{translate("Save")}</button>
      <button type="button" on.click={router.push("/tables/{id}")}>{translate("Cancel")}</button>
    </footer>
  </form>
}

// A typed district is only added as the form is sent. Any sooner, "San Pedro" might be the start of
// a longer name, or the new row might move the button from under a click. Passing `form` to this
// checks the plan and `to_add` together, and stops the form if either is wrong.
fn add_typed_district(edit draft: Draft<Plan>, _plan: Plan, to_add: Text) {
  if district_named(to_add) is some(district) { add_district(edit draft.mix, district) }
}

view PlanFields(edit plan: Draft<Plan>, edit to_add: Text) {
  <div class="columns plan">
    <DetailsFields details={edit @plan.details}/>
    <MixFields mix={edit @plan.mix} to_add={edit @to_add}/>
  </div>
}

view DetailsFields(edit details: Draft<Details>) {
  <div class="card stack">
    <h2>{translate("What, where and when")}</h2>
    <Field label={translate("Topic")} value={edit @details.title} required/>
    <div>
      <label>
        {translate("Description (optional)")}
        <textarea value={edit @details.description}></textarea>
      </label>
    </div>
    <Field label={translate("Place and address")} value={edit @details.venue} required/>
    <DistrictPart label={translate("District (comuna)")} district={edit @details.district}/>
    <div class="when">
      <Field label={translate("Day")} type="date" value={edit @details.day} required/>
      <Field label={translate("Local time")} type="time" value={edit @details.starts_at} required/>
      <Field label={translate("Minutes")} type="number" value={edit @details.minutes} required/>
    </div>
  </div>
}
