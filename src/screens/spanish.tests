import test_tabs { css }
import server/scenarios
import ../account { joined, signed_in }
import ../helpers/scenes { session_with_a_line }
import ../helpers/users { facilitator }
import ../main { play }

with scenarios, test_tabs

test "a resident switches to Spanish, which covers the server's refusals too" {
  play(() => {
    (id, people) = session_with_a_line(facilitator("fran"))
    tab = people[1].open_tab("/sessions/{id}")
    tab.click("Español")
    expect tab.texts(css(".verdict h2")) == ["N.º 1 en la lista de espera"]
    expect tab.texts(css(".counts")) == ["1 de 4 asientos ocupados · 2 en espera"]
    expect tab.is_visible("Los asientos vacíos están reservados para la diversidad prometida.")
    tab.visit("/tables")
    expect tab.is_visible("Eso es solo para quienes facilitan.")
    tab.click("English")
    expect tab.is_visible("That's only for facilitators.")
  })
}

test "the comuna field asks for the comuna, and not for a name" {
  play(() => {
    tab = joined("ann").open_tab("/?lang=es")
    tab.click("Indicar mis datos")
    expect tab.attribute("La comuna donde vives", "placeholder") == "Escribe la comuna"
  })
}

// Returns an address's path, its parameters other than the language, and its fragment.
fn without_language(address: Str) -> (Text, List<Text>, Text?) {
  (target, fragment) = address.cut('#')
  (path, query) = target.cut('?')
  parameters =
    (query else "").split('&').list().filter(it => it != "" and not it.starts_with("lang="))
  (path, parameters.map(it => Text(it)).sorted(), fragment.map(it => Text(it)))
}

test "on each screen, changing the language changes nothing else in the address" {
  set_time_limit(2m)
  play(() => {
    (id, _) = session_with_a_line(facilitator("fran"))
    tab = signed_in("admin").open_tab("/")
    for address in [
      "/?search=water&region=metropolitana",
      "/sessions/{id}#alternatives",
      "/my-seats",
      "/tables?period=past",
      "/tables/new",
      "/tables/{id}",
      "/tables/{id}/edit",
      "/people",
      "/account",
      "/forgot-password",
      "/reset?from=mail#a1.B-2_c",
      "/nowhere?a=1#b",
    ] {
      tab.visit(address)
      for language in ["Español", "English"] {
        tab.click(language)
        expect without_language(tab.address()) == without_language(address)
      }
    }
  })
}
