// What people are told about who can learn their details.
import test_tabs { BrowserTab, css, open_tab }
import server/scenarios
import ../account { joined }
import ../main { play }

with scenarios, test_tabs

const in_english: List<Text> = [
  "Your name and details are shown together only to admins and the facilitators of sessions that you sign up for.",
  "Every facilitator sees which groups each table lacks.",
  "Other residents are never shown your details. But since seats are kept by group, someone who knows when you signed up may be able to work them out.",
]

fn notice_in(tab: BrowserTab) -> List<Text> { tab.texts(css("form .notice li")) }

test "a resident reads who can learn their details before giving them, and before correcting them" {
  play(() => {
    tab = joined("ann").open_tab("/")
    tab.click("Give my details")
    expect notice_in(tab) == in_english
    tab.click("60+")
    tab.type("Your home district (comuna)", "Maipú")
    tab.click("Save")
    tab.click("Change")
    expect tab.is_checked("60+") and notice_in(tab) == in_english
  })
}

test "the welcome doesn't promise that details stay secret" {
  play(() => {
    expect open_tab("/").texts(css(".welcome li"))[0]
      == "Tell us your age group and your district. First we'll explain who can see them or work them out."
  })
}
