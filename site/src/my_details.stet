// The reader's own two details, with a dialog to give or change them.
import messages { translate }
import widgets/dialog
import widgets/toasts
import ../../share/background { Background }
import ../../src/seats
import ./background_form { BackgroundForm }
import ./words { say }

pub view MyDetails(background: Background?) {
  var is_editing = false

  fn save(entered: Background) {
    await Server.seats.set_background(entered)
    @is_editing = false
    toasts.show(translate("Your details are saved."), kind: :success)
  }

  if background is some(saved) {
    <p class="row my-details">
      <span>
        {say(:counted_as(saved.age.label, saved.district.label, saved.district.region.label))}
      </span>
      <button class="link" on.click={@is_editing = true}>{translate("Change")}</button>
    </p>
  } else {
    <p class="row my-details">
      <span>
        {translate("Give your age group and district to see which sessions have a seat for you.")}
      </span>
      <button class="primary" on.click={@is_editing = true}>{translate("Give my details")}</button>
    </p>
  }
  if @is_editing {
    <dialog.Dialog aria-label={translate("Your details")} on.close={@is_editing = false}>
      <h2>{translate("Your details")}</h2>
      <BackgroundForm saved={background} button={translate("Save")} on.save={await save(value)}>
        <button type="button" on.click={@is_editing = false}>{translate("Cancel")}</button>
      </BackgroundForm>
    </dialog.Dialog>
  }
}
