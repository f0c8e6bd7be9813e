// What people are told about who can learn their details.
import json
import test_tabs { BrowserTab, css, open_tab }
import server/scenarios
import ../account { joined }
import ../helpers/scenes { posted_session }
import ../helpers/users { resident }
import ../main { play }

with scenarios, test_tabs

const in_english: List<Text> = [
  "Your name and details are shown together only to admins and the facilitators of sessions that you sign up for.",
  "Every facilitator sees which groups each table lacks.",
  "Other residents are never shown your details. But since seats are kept by group, someone who knows when you signed up may be able to work them out.",
]

const in_spanish: List<Text> = [
  "Tu nombre y tus datos solo se muestran juntos a quienes administran el sitio y a quienes facilitan los diálogos en que te inscribes.",
  "Todas las personas que facilitan ven qué grupos faltan en cada mesa.",
  "Tus datos nunca se muestran a otros residentes. Pero como los asientos se reservan por grupo, alguien que sepa cuándo te inscribiste podría deducirlos.",
]

const welcome =
  "Tell us your age group and your district. First we'll explain who can see them or work them out."

fn notice_in(tab: BrowserTab) -> List<Text> { tab.texts(css("form .notice li")) }

test "a resident reads who can learn their details before giving them, and before correcting them" {
  play(() => {
    tab = joined("ann").open_tab("/")
    tab.click("Give my details")
    expect notice_in(tab) == in_english
    tab.click("60+")
    tab.type("Your home district (comuna)", "Maipú")
    tab.click("Save")
    tab.click("Change")
    expect tab.is_checked("60+") and notice_in(tab) == in_english
  })
}

test "the welcome doesn't promise that details stay secret" {
  play(() => { expect open_tab("/").texts(css(".welcome li"))[0] == welcome })
}

test "every form that asks for the details has the whole notice, in either language" {
  (language, notice) = each(("en", in_english), ("es", in_spanish))
  play(() => {
    id = posted_session()
    (ann, bo) = (joined("ann"), resident("bo"))
    var forms = 0
    for person in [ann, bo] {
      for address in ["/", "/my-seats", "/sessions/{id}", "/account"] {
        tab = person.open_tab("{address}?lang={language}")
        if tab.count(css(".my-details button")) > 0 { tab.click(css(".my-details button")) }
        if tab.count(css("input[name=age]")) > 0 {
          expect notice_in(tab) == notice and notice.all(it => tab.is_visible(it))
          forms += 1
        }

        tab.close()
      }
    }

    expect forms == 5
  })
}

// The catalog has each of the site's sentences, in both languages.
const catalog: [u8] = embed "../../site/catalogs/es.json"

const words_of_secrecy: List<Text> = [
  "sees", "see these", "see them", "see your", "shown", "visible", "privat", "secret", "anonym",
  "confiden", " ven ", "verá", "muestra", "privad", "anónim",
]

// If this finds a new sentence, check it against NOTES.md's "What can be worked out".
test "no other sentence on the site says who sees someone's details" {
  about_secrecy = json.decode<Map<Text, Text>>(catalog).filter((english, spanish) => {
    english.starts_with("text: ")
      and words_of_secrecy.any(word => "{english} {spanish}".lower_ascii().contains(word))
  })

  expect about_secrecy.keys().sorted() == (in_english + [welcome]).map(it => "text: {it}").sorted()
}
