import test_tabs { css, open_tab }
import server/scenarios { anonymous, checkpoint }
import ./account { joined, mailed_code, sign_in_by_form, signed_in }
import ./main { play }
import ./people

test "a mailed link replaces a forgotten password, and works once" with scenarios, test_tabs {
  play(() => {
    (old_session, tab, since) = (joined("ann"), open_tab("/account"), checkpoint())
    tab.click("Forgot your password?")
    tab.type("Email", "ann@example.com")
    tab.click("Send a link")
    code = mailed_code("ann", since)

    tab.visit("/reset#{code}")
    tab.type("Password", "another-password")
    tab.click("Set password")
    tab.click("Sign in with it")
    tab.visit("/account")
    sign_in_by_form(tab, "ann", "another-password")
    expect tab.is_visible("Sign out")
    expect old_session.send(Server.account.my_name()) fails e and e.kind is :signed_out
    expect anonymous().send(Server.reset.set_password(code, "a-third-password")) fails _
  })
}

test "a mailed link works after changes of language, and still only once"
    with scenarios, test_tabs {
  is_invitation = each(true, false)
  play(() => {
    if not is_invitation { _ = joined("gabi") }
    since = checkpoint()
    if is_invitation {
      signed_in("admin").send(Server.people.invite("gabi", "gabi@example.com", :resident))
    } else {
      anonymous().send(Server.reset.send_link("gabi@example.com"))
    }

    link = "/reset#{mailed_code("gabi", since)}"
    tab = open_tab(link)
    for language in ["Español", "English", "Español"] { tab.click(language) }
    tab.type("Contraseña", "another-password")
    tab.click("Guardar contraseña")
    expect not tab.has_text(css("main"), "Este enlace ya se usó o venció.")
    anonymous().send(Server.account.sign_in("gabi@example.com", "another-password"))

    tab.visit(link)
    tab.type("Contraseña", "a-third-password")
    tab.click("Guardar contraseña")
    expect tab.has_text(css("main"), "Este enlace ya se usó o venció.")
  })
}
