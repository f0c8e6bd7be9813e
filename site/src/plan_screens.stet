// The screens where a facilitator posts a session, and edits one.
import messages { translate }
import ../../src/hosting
import ./layout { Layout }
import ./plan_form { PlanForm }

view NewPlanScreen() at "/tables/new" in Layout {
  live mix = await Server.hosting.suggested_mix()

  <title>{translate("Post a session")}</title>
  <h1>{translate("Post a session")}</h1>
  <PlanForm purpose={:post(@mix)}/>
}

view EditPlanScreen(id: Text) at "/tables/{id}/edit" in Layout {
  live plan = await Server.hosting.saved_plan(id)

  <title>{translate("Edit the session")}</title>
  <hgroup>
    <h1>{translate("Edit the session")}</h1>
    <p>
      {translate(
        "Nobody loses a seat by an edit. If the day, time, length or place changes, we'll email everyone who has signed up."
      )}
    </p>
  </hgroup>
  <PlanForm purpose={:update(id, @plan)}/>
}
