import test_tabs { css }
import server/scenarios
import ../account { joined }
import ../hosting { facilitator, session_with_a_line }
import ../main { play }

with scenarios, test_tabs

test "a resident switches to Spanish, which covers the server's refusals too" {
  play(() => {
    (id, people) = session_with_a_line(facilitator("fran"))
    tab = people[1].open_tab("/sessions/{id}")
    tab.click("Español")
    expect tab.texts(css(".verdict h2")) == ["N.º 1 en la lista de espera"]
    expect tab.texts(css(".counts")) == ["1 de 4 asientos ocupados · 2 en espera"]
    expect tab.is_visible("Los asientos vacíos están reservados para la diversidad prometida.")
    tab.visit("/tables")
    expect tab.is_visible("Eso es solo para quienes facilitan.")
    tab.click("English")
    expect tab.is_visible("That's only for facilitators.")
  })
}

test "the comuna field asks for the comuna, and not for a name" {
  play(() => {
    tab = joined("ann").open_tab("/?lang=es")
    tab.click("Indicar mis datos")
    expect tab.attribute("La comuna donde vives", "placeholder") == "Escribe la comuna"
  })
}
