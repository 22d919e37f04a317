// Follows the example in README.md, press by press. Change the two together.
import test_tabs { BrowserTab, css, open_tab }
import server/scenarios
import ./account { join_by_form, sign_in_by_form }
import ./main { play }

with scenarios, test_tabs

fn click_each(tab: BrowserTab, labels: [Str]) {
  for label in labels { tab.click(label) }
}

test "README.md's tiny meeting ends in the route that it shows" {
  play(() => {
    tab = open_tab("/")
    sign_in_by_form(tab, "admin", "a-password")
    click_each(tab, ["Organize", "Rooms and slots"])
    for name in ["Hall", "Annex"] {
      tab.type("New room", name)
      tab.click("Add room")
    }

    tab.type("Day", "2027-03-08")
    tab.type("Slots", "2")
    click_each(tab, ["Add slots", "Meeting", "Open the call for talks", "Sign out"])

    talks: [(Str, List<Str>)] = [("Ann", ["Primes", "Waves"]), ("Bo", ["Graphs"])]
    for (speaker, titles) in talks {
      join_by_form(tab, speaker)
      tab.click("My talks")
      for title in titles {
        tab.click("Enter a talk")
        tab.type("Title", title)
        tab.type("Subject", "Other")
        tab.click("Save talk")
      }

      tab.click("Sign out")
    }

    sign_in_by_form(tab, "admin", "a-password")
    click_each(tab, ["Organize", "Open the wish lists", "Wish list"])
    for (title, points) in [("Graphs", "60"), ("Waves", "40")] {
      tab.type("Points for {title}", points)
      tab.press("tab")
    }

    click_each(tab, ["Organize", "Close the wish lists", "Go to the draft", "Build the timetable"])
    click_each(tab, ["Publish", "Publish it", "My route"])
    expect tab.texts(css(".when")) == ["09:00–09:25", "09:30–09:55"]
    expect tab.texts(css(".whereabouts")) == ["Hall", "Annex"]
    expect tab.texts(css(".stop h3")) == ["Waves", "Graphs"]
    expect tab.texts(css(".reason")) == ["40 points", "60 points"]
  })
}
