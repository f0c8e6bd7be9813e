// A user's own account.
import editing { Draft }
import messages { translate }
import widgets/toasts
import ../../src/account
import ./layout { Field, Layout }

view AccountScreen() at "/account" in Layout {
  live name = await Server.account.my_name()
  var is_changed = false

  <title>{translate("Your account")}</title>
  <header>
    <h1>{translate("Your account")}</h1>
    <button on.click={Server.sign_out("/")}>{translate("Sign out")}</button>
  </header>
  <NameForm name={@name}/>
  <form
    class="card narrow-form"
    on.submit={
      @is_changed = false
      await Server.account.change_password(form)
      form.reset()
      @is_changed = true
    }
  >
    <Field
      label={translate("Current password")}
      name="old_password"
      type="password"
      required
      autocomplete="current-password"
    />
    <Field
      label={translate("New password")}
      name="new_password"
      type="password"
      required
      autocomplete="new-password"
    />
    <button class="primary">{translate("Change password")}</button>
    <p role="status">
      if @is_changed {
        <span>{translate("Your password has been changed.")}</span>
      }
    </p>
  </form>
}

view NameForm(name: account.UserName) {
  var draft = Draft.of(name)

  <form
    class="card narrow-form"
    edits={edit @draft}
    key={1}
    on.submit={
      await Server.account.rename(form)
      toasts.show(translate("Your name is saved."), kind: :success)
    }
  >
    <Field label={translate("Name")} value={edit @draft} required autocomplete="name"/>
    <small class="muted">
      {translate("It's on your facilitators' guest lists, and on any session that you post.")}
    </small>
    <button>{translate("Save")}</button>
  </form>
}
