// The screens where a facilitator posts a session, and edits one.
import editing { Draft }
import messages { translate }
import router
import ../../share/details { Details }
import ../../src/hosting
import ../../src/hosting { Plan }
import ./district_field { DistrictPart }
import ./layout { Field, Layout }
import ./mix_fields { MixFields }

view NewPlanScreen() at "/tables/new" in Layout {
  live mix = await Server.hosting.suggested_mix()
  var draft = Draft<Plan>.blank().preset((edit plan) => plan.mix.set(@mix))

  <title>{translate("Post a session")}</title>
  <h1>{translate("Post a session")}</h1>
  <form
    edits={edit @draft}
    key={1}
    on.submit={
      id = await Server.hosting.post(form)
      router.push("/tables/{id}")
    }
  >
    <PlanFields plan={edit @draft}/>
    <footer>
      <button class="primary">{translate("Post it")}</button>
      <button type="button" on.click={router.push("/tables")}>{translate("Cancel")}</button>
    </footer>
  </form>
}

view EditPlanScreen(id: Text) at "/tables/{id}/edit" in Layout {
  live plan = await Server.hosting.saved_plan(id)
  var draft = Draft.of(@plan)

  <title>{translate("Edit the session")}</title>
  <hgroup>
    <h1>{translate("Edit the session")}</h1>
    <p>
      {translate(
        "Nobody loses a seat by an edit. If the day, time, length or place changes, we'll email everyone who has signed up."
      )}
    </p>
  </hgroup>
  <form
    edits={edit @draft}
    key={id}
    on.submit={
      await Server.hosting.update(id, form)
      router.push("/tables/{id}")
    }
  >
    <PlanFields plan={edit @draft}/>
    <footer>
      <button class="primary">{translate("Save")}</button>
      <button type="button" on.click={router.push("/tables/{id}")}>{translate("Cancel")}</button>
    </footer>
  </form>
}

view PlanFields(edit plan: Draft<Plan>) {
  <div class="columns plan">
    <DetailsFields details={edit @plan.details}/>
    <MixFields mix={edit @plan.mix}/>
  </div>
}

view DetailsFields(edit details: Draft<Details>) {
  <div class="card stack">
    <h2>{translate("What, where and when")}</h2>
    <Field label={translate("Topic")} value={edit @details.title} required/>
    <div>
      <label>
        {translate("Description (optional)")}
        <textarea value={edit @details.description}></textarea>
      </label>
    </div>
    <Field label={translate("Place and address")} value={edit @details.venue} required/>
    <DistrictPart label={translate("District (comuna)")} district={edit @details.district}/>
    <div class="when">
      <Field label={translate("Day")} type="date" value={edit @details.day} required/>
      <Field label={translate("Local time")} type="time" value={edit @details.starts_at} required/>
      <Field label={translate("Minutes")} type="number" value={edit @details.minutes} required/>
    </div>
  </div>
}
