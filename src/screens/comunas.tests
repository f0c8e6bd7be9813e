// The fields in which a comuna is typed.
import test_tabs { BrowserTab, css }
import server/scenarios { becomes_true, checkpoint, wait }
import ../../share/districts { District }
import ../../share/mix { Minimum, Mix, small_mix }
import ../account { joined, signed_in }
import ../helpers/actions { edit_plan, lists, post }
import ../helpers/inbox { mails_to }
import ../helpers/plans { plan_for }
import ../helpers/scenes { FullTable, full_table, full_table_names }
import ../helpers/tabs { fill_in, pick }
import ../helpers/users { facilitator }
import ../hosting { Plan }
import ../main { play }
import ../sessions

with scenarios, test_tabs

const comuna = "District (comuna)"
const adding = "Add a district"
const home = "Your home district (comuna)"
const not_a_comuna = "Choose one of the options."

fn editing(scene: FullTable) -> BrowserTab { scene.fran.open_tab("/tables/{scene.water}/edit") }
fn saved(scene: FullTable) -> Plan { scene.fran.send(Server.hosting.saved_plan(scene.water)) }
fn place_shown(tab: BrowserTab) -> Text { tab.texts(css(".facts li"))[2] }

fn is_marked(tab: BrowserTab, field: Str, typed: Str) -> Bool {
  tab.attribute(field, "aria-invalid") == "true" and tab.value(field) == typed
}

fn is_stopped_at(tab: BrowserTab, field: Str, typed: Str) -> Bool {
  tab.count(css(".field-error")) == 1 and is_marked(tab, field, typed)
}

test "a comuna that's typed in full is saved by an edit, and mailed to the guests" {
  play(() => {
    (scene, since) = (full_table(), checkpoint())
    tab = editing(scene)
    tab.type("Place and address", "Gimnasio Municipal")
    tab.type(comuna, "Renca")
    tab.click("Save")
    expect place_shown(tab) == "Gimnasio Municipal, Renca"
    wait(5s)
    for name in full_table_names {
      expect mails_to(since, name).map(it => Text(it.body.lines()[5]))
        == ["Gimnasio Municipal, Renca"]
    }
  })
}

test "comunas that are typed in full are posted" {
  play(() => {
    tab = facilitator("fran").open_tab("/tables/new")
    fill_in(tab, "2030-03-10")
    tab.type(comuna, "Renca")
    tab.type(adding, "Macull")
    tab.click("Post it")
    expect is_stopped_at(tab, adding, "Macull")
    tab.type(adding, "Macul")
    tab.click("Post it")
    expect place_shown(tab) == "Town hall, Renca"
    expect tab.texts(css(".groups li b")).last() == "Macul"
  })
}

test "any other text for the session's comuna stops the form, until one is picked" {
  set_time_limit(2m)
  (typed, presses_enter) = each(
    ("Puerto Natales", false),
    ("Puerto Natales", true),
    ("Renc", false),
    ("", false),
    ("", true),
  )
  play(() => {
    (scene, since) = (full_table(), checkpoint())
    (before, tab) = (saved(scene), editing(scene))
    tab.type("Place and address", "Gimnasio Municipal")
    tab.type(comuna, typed)
    if presses_enter { tab.press_in(comuna, "enter") } else { tab.click("Save") }
    wait(5s)
    expect saved(scene) == before and since.outgoing_calls("MAIL").is_empty()
    expect is_stopped_at(tab, comuna, typed)
    expect tab.value("Place and address") == "Gimnasio Municipal"
    expect tab.texts(css(".field-error")) == [not_a_comuna]

    pick(tab, comuna, "Natal")
    tab.click("Save")
    expect place_shown(tab) == "Gimnasio Municipal, Natales"
  })
}

test "a district that's typed in full gets its minimum, so the new seat is kept" {
  play(() => {
    scene = full_table()
    tab = editing(scene)
    tab.type("Seats", "3")
    tab.type(adding, "Macul")
    tab.click("Save")
    expect saved(scene).mix.districts == [Minimum { group: :macul, count: 1 }]
    expect saved(scene).mix.seats == 3 and lists(scene.fran, scene.water) == "ann bo | cy dee"
  })
}

test "a typed district keeps its row if the save is refused, and isn't added twice" {
  play(() => {
    scene = full_table()
    (before, tab) = (saved(scene), editing(scene))
    tab.type(adding, "Macul")
    tab.click("Save")
    expect tab.has_text(css("form"), "With the people already seated, that leaves too few seats")
    expect saved(scene) == before and tab.value("Macul") == "1"

    tab.type("Macul", "2")
    tab.type("Seats", "4")
    tab.type(adding, " macul ")
    tab.click("Save")
    expect saved(scene).mix
      == Mix { seats: 4, ages: [], districts: [Minimum { group: :macul, count: 2 }] }
    expect scene.lists() == "ann bo | cy dee"
  })
}

test "a typed district isn't added while another field stops the form" {
  play(() => {
    tab = editing(full_table())
    tab.type("Seats", "41")
    tab.type(adding, "Macul")
    tab.click("Save")
    expect is_stopped_at(tab, "Seats", "41")
    expect tab.value(adding) == "Macul" and not tab.is_visible("Remove Macul")
  })
}

test "any other text for a district to add stops the form, until it's emptied" {
  play(() => {
    scene = full_table()
    tab = editing(scene)
    tab.type("Seats", "3")
    tab.type(adding, "Macull")
    tab.click("Save")
    expect saved(scene).mix.seats == 2 and is_stopped_at(tab, adding, "Macull")
    expect tab.texts(css(".field-error")) == [not_a_comuna]

    tab.type(adding, "")
    tab.click("Save")
    expect saved(scene).mix.districts.is_empty()
    expect lists(scene.fran, scene.water) == "ann bo cy | dee"
  })
}

test "a comuna that's being typed outlasts someone else's edit" {
  typed = each("Renca", "Renc")
  play(() => {
    scene = full_table()
    tab = editing(scene)
    tab.type(comuna, typed)
    tab.type(adding, "Macul")
    edit_plan(signed_in("admin"), scene.water, seats: 5)
    expect becomes_true(5s, () => tab.value("Seats") == "5")
    expect tab.value(comuna) == typed and tab.value(adding) == "Macul"
    for _ in 0..2 {  // The first press only points out the change.
      wait(1s)
      tab.click("Save")
    }

    plan = saved(scene)
    if typed == "Renca" {
      expect plan.details.district is :renca and plan.mix.seats == 5
      expect plan.mix.districts == [Minimum { group: :macul, count: 1 }]
    } else {
      expect is_stopped_at(tab, comuna, typed) and plan.mix.districts.is_empty()
    }
  })
}

table Words            | text: Str             | means: District? {
  name                 | "Renca"               | some(:renca)
  loose_name           | " ÑUNOA "             | some(:nunoa)
  start_of_longer_name | "San Pedro"           | some(:san_pedro)
  longer_name          | "San Pedro de la Paz" | some(:san_pedro_de_la_paz)
  part_of_name         | "Renc"                | none
  unknown              | "Puerto Natales"      | none
  nothing              | ""                    | none
}

type Afterward = stays | leaves | escapes | changes_language
data Entry { is_minimum: Bool, words: Words, afterward: Afterward }
type Entries = List<Entry> where 1 <= it.size <= 4

test "whatever is typed last in each field is saved, or else nothing is" (entries: Entries) {
  set_time_limit(2m)
  play(() => {
    scene = full_table()
    (before, tab) = (saved(scene), editing(scene))
    var venue: Words? = none, minimum = Words.nothing
    tab.type("Seats", "3")
    for entry in entries {
      field = if entry.is_minimum { adding } else { comuna }
      if entry.is_minimum { minimum = entry.words } else { venue = entry.words }
      tab.type(field, entry.words.text)
      match entry.afterward {
        :stays => {}
        :leaves => tab.focus("Topic")
        :escapes => tab.press_in(field, "escape")
        :changes_language => for language in ["Español", "English"] { tab.click(language) }
      }
    }

    tab.click("Save")
    district = if venue is some(typed) { typed.means } else { some(District.maipu) }
    is_minimum_wrong = minimum.means is none and minimum is not :nothing
    var meant = copy before
    if district is some(chosen) and not is_minimum_wrong {
      meant.mix.seats = 3
      meant.details.district = chosen
      if minimum.means is some(group) { meant.mix.districts.push(Minimum { group, count: 1 }) }
    }

    expect saved(scene) == meant
    if district is none { expect is_marked(tab, comuna, venue?.text else never) }
    if is_minimum_wrong { expect is_marked(tab, adding, minimum.text) }
  })
}

// ## Regions

fn offered(tab: BrowserTab) -> List<Text> { tab.texts(css("[role=option]")) }
fn counted_as(tab: BrowserTab) -> Text { tab.texts(css(".my-details span")).join("") }

test "a resident sees each suggestion's region, and the region that they're counted in" {
  play(() => {
    tab = joined("eva").open_tab("/")
    tab.click("Give my details")
    tab.click("60+")
    tab.type(home, "San Pedro")
    expect offered(tab) == [
      "San Pedro · Metropolitana",
      "San Pedro de la Paz · Biobío",
      "San Pedro de Atacama · Antofagasta",
    ]
    tab.click("Save")
    expect counted_as(tab) == "You count as aged 60+, from San Pedro (Metropolitana)."

    tab.click("Change")
    tab.type(home, "San Pedro de")
    tab.click("Save")
    expect is_stopped_at(tab, home, "San Pedro de")
    tab.type(home, "San Pedro d")
    tab.click("San Pedro de la Paz · Biobío")
    tab.click("Save")
    expect counted_as(tab) == "You count as aged 60+, from San Pedro de la Paz (Biobío)."
    tab.click("Español")
    expect counted_as(tab) == "Cuentas como persona de 60+ años, de San Pedro de la Paz (Biobío)."
  })
}

test "every field offers any comuna with its region, and a resident is counted in just that one" (
  district: District,
) {
  set_time_limit(2m)
  (name, region) = (district.label, district.region.label)
  play(() => {
    fran = facilitator("fran")
    id = post(fran, plan_for("Water", mix: small_mix))
    tab = fran.open_tab("/my-seats")
    tab.click("Give my details")
    tab.type(home, name)
    expect offered(tab).first() == "{name} · {region}"
    tab.click("60+")
    tab.click("Save")
    expect counted_as(tab) == "You count as aged 60+, from {name} ({region})."

    other = signed_in("admin").open_tab("/sessions/{id}")
    other.type(home, name)
    expect offered(other).first() == "{name} · {region}"
    other.visit("/tables/new")
    for field in [comuna, adding] {
      other.type(field, name)
      expect offered(other).first() == "{name} · {region}"
    }
  })
}
