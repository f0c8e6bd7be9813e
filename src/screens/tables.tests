import test_tabs { BrowserTab, css }
import server/scenarios
import /share/mix { Mix }
import ../hosting { canceling, facilitator, plan_for }
import ../main { play }
import ../seats { asking_for, resident }

with scenarios, test_tabs

fn rows(tab: BrowserTab) -> List<Text> { tab.texts(css("tbody .row-link")) }

test "the overview adds up the open tables, and names what each lacks" {
  play(() => {
    (fran, gabi) = (facilitator("fran"), facilitator("gabi"))
    rivers = fran.send(Server.hosting.post(plan_for("Rivers", day: "2027-03-02")))
    no_minimums = Mix { seats: 6, ages: [], districts: [] }
    lakes = gabi.send(Server.hosting.post(plan_for("Lakes", day: "2027-03-03", mix: no_minimums)))
    fran.send(canceling(fran.send(Server.hosting.post(plan_for("Water")))))
    for name in ["ann", "bo", "cy"] {
      person = resident(name, :from_18, if name == "ann" { :maipu } else { :renca })
      _ = (person.send(asking_for(rivers)), person.send(asking_for(lakes)))
    }

    tab = fran.open_tab("/")
    tab.click("Tables")
    expect rows(tab) == ["Rivers", "Lakes", "Water"]
    expect tab.texts(css(".stats dd")) == ["2", "5/10", "2", "1"]
    expect tab.texts(css("tbody tr:first-child td"))[1..5] == ["Mar 2, 2027", "fran", "2/4", "1"]
    expect tab.texts(css(".lacks .badge"))
      == ["2 aged 60+", "1 from Maipú", "Every minimum is met", "Canceled"]
    tab.type(css("input[type=search]"), "60+")
    expect rows(tab) == ["Rivers"]
    tab.type(css("input[type=search]"), "")
    tab.click("Past")
    expect tab.is_visible("There are no sessions here yet.")
  })
}

test "a resident has no link to the tables, and is refused at their address" {
  play(() => {
    tab = resident("ann", :from_18, :maipu).open_tab("/tables")
    expect tab.is_visible("That's only for facilitators.") and not tab.is_visible("Tables")
  })
}
