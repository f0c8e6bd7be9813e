// What the screens share.
import icons { Icon }
import locale
import messages { translate }
import router
import widgets/dialog
import widgets/toasts
import ../../src/account
import ../../src/account { Me }
import ./sign_in { SignInAgain, SignInButton }

// Goes around every screen.
pub view Layout(children: view()) {
  live me = await Server.account.me()

  // Seats go while people are looking at them.
  task live { await Server.follow_changes() }

  <title>{translate("Seats for Every Voice")}</title>
  if Server.session_ended { <SignInAgain/> }

  // An invisible screen keeps its typing and its scroll position.
  <div class="shell" class.signed-out={Server.session_ended}>
    <Header me={@me}/>
    <main class="flow">children()</main>
  </div>
  <dialog.ConfirmDialog/>
  <toasts.ToastList/>

  // The last title wins, and the screen's may be private.
  if Server.session_ended { <title>{translate("Sign in again")}</title> }
}

view Header(me: Me?) {
  live section = Text(router.segments().first() else "sessions")

  <header>
    <a class="brand" href="/"><Icon name={icons.armchair}/>{translate("Seats for Every Voice")}</a>
    if me is some(person) {
      <nav>
        <a href="/" aria-current={if @section == "sessions" { "page" }}>
          <Icon name={icons.calendar_days}/>{translate("Sessions")}
        </a>
        <a href="/my-seats" aria-current={if @section == "my-seats" { "page" }}>
          <Icon name={icons.armchair}/>{translate("My seats")}
        </a>
        if person.role is not :resident {
          <a href="/tables" aria-current={if @section == "tables" { "page" }}>
            <Icon name={icons.clipboard_list}/>{translate("Tables")}
          </a>
        }
        if person.role is :admin {
          <a href="/people" aria-current={if @section == "people" { "page" }}>
            <Icon name={icons.users}/>{translate("People")}
          </a>
        }
        <a href="/account" aria-current={if @section == "account" { "page" }}>
          <Icon name={icons.circle_user}/>{translate("Account")}
        </a>
      </nav>
    }
    <div class="row end">
      if locale.language().starts_with("es") {
        <a href={here_in("en")} lang="en">"English"</a>
      } else {
        <a href={here_in("es")} lang="es">"Español"</a>
      }
      if me is none {
        <SignInButton>{translate("Sign in or join")}</SignInButton>
      }
    </div>
  </header>
}

// Returns the present address in another language. A mailed link's code is in its fragment.
fn here_in(language: Str) -> Href {
  fragment = router.fragment()
  router.with_current_query(
    if fragment.is_empty() { "?lang={language}" } else { "?lang={language}#{fragment}" }
  )
}

// An input and its label. If what's typed is refused, Stet puts the reason after the label, inside
// the div.
pub view Field(label: Str, ...input) {<div><label>{label} <input .../></label></div>}
