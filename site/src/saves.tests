// Saves that an older page wrote, and saves that are damaged.
import test_tabs { BrowserTab, css, open_tab, role }
import ./scenes { four_have_signed, open_example, open_with_party }
import ./steps {
  answer, close_wren_court, date_them, figures, house, printed_answers, results, set_rain_date,
  stamp,
}

with test_tabs

// This is as the page wrote it before signatures had dates.
const older_save = `{"barricades":[{"from":{"x":9,"y":7},"to":{"x":9,"y":6}}],"signatures":[`
  + `{"id":1,"name":"Ada","address":"1 Wren Court"},{"id":2,"name":"Bo","address":"2 Wren Court"},`
  + `{"id":3,"name":"Cy","address":"3 Wren Court"},{"id":4,"name":"Di","address":"4 Wren Court"}],`
  + `"visits":[[{"street":"Wren Court","number":4,"unit":""},"refused"],`
  + `[{"street":"Wren Court","number":5,"unit":""},"refused"]]}`

fn open_older_save() -> BrowserTab {
  tab = open_with_party()
  tab.store(:local, "petition", older_save)
  tab.reload()
  tab
}

test "an older save opens with undated signatures, which come after its refusals" {
  set_time_limit(120s)
  tab = open_older_save()
  expect tab.count(role(:alert)) == 0 and results(tab) == List.filled(4, Text("No date given"))
  tab.click(date_them)
  expect figures(tab) == "5 4 4" and stamp(tab) == "Ready to file"
  expect printed_answers(tab)
    == ["Signed by Ada", "Signed by Bo", "Signed by Cy", "Signed by Di", "Said no"]
}

test "dating a signature gives it the rain date that's shown" {
  set_time_limit(120s)
  tab = open_older_save()
  set_rain_date(tab, "2027-04-10")
  expect tab.has_text(css(".undated"), "2:00 PM to 8:00 PM (rain date April 10, 2027).")
  tab.click(date_them)
  expect figures(tab) == "5 4 4" and stamp(tab) == "Ready to file"
}

test "a new refusal withdraws an older save's signature, and dating it doesn't bring it back" {
  set_time_limit(120s)
  tab = open_older_save()
  answer(tab, house("4 Wren Court"), "They said no")
  tab.click(date_them)
  expect results(tab) == ["Counts", "Counts", "Counts", "Withdrawn"] and figures(tab) == "5 4 3"
}

test "a save from before rain dates opens with none, and is still ready" {
  set_time_limit(120s)
  duties = [
    "Collect trash and recycling",
    "Sweep the street",
    "Take down barricades and signs",
  ].map(job => `{"job":"` + job + `","volunteer":"Val"}`)
  when = `"date":"2027-04-03","closes":"14:00:00","reopens":"20:00:00"`
  signatures = List.filled_by(
    4,
    i => `{"id":`
      + "{i + 1}"
      + `,"name":"Ada","address":"`
      + "{i + 1} Wren Court"
      + `","signed_for":{`
      + when
      + `},"knocks_before":0}`,
  )

  tab = test_tabs.open_tab("/")
  tab.store(
    :local,
    "party",
    `{"title":"","organizer":"Olive","contact":"555-0142",`
      + when
      + `,"duties":[`
      + duties.join(",")
      + `]}`,
  )
  tab.store(
    :local,
    "petition",
    `{"barricades":[{"from":{"x":9,"y":7},"to":{"x":9,"y":6}}],"signatures":[`
      + signatures.join(",")
      + `],"visits":[],"knocks":[]}`,
  )
  tab.reload()
  tab.click("Party")
  expect tab.count(role(:alert)) == 0 and tab.value("Rain date") == ""
  expect figures(tab) == "5 4 4" and stamp(tab) == "Ready to file"
}

const petition_notice =
  "Your saved barricades and signatures couldn't be read, so you're starting without them."

const party_notice = "Your saved party details couldn't be read, so you're starting without them."

test "the page says so when it can't open the saved petition" {
  tab = open_tab("/")
  tab.store(:local, "petition", `{"barricades":[{"from":{"x":50,"y":0},"to":{"x":51,"y":0}}]}`)
  tab.reload()
  expect tab.texts(role(:alert)) == [petition_notice]
}

test "a saved barricade that's off the streets isn't loaded" {
  tab = open_tab("/")
  tab.store(:local, "petition", `{"barricades":[{"from":{"x":50,"y":0},"to":{"x":51,"y":0}}]}`)
  tab.reload()
  close_wren_court(tab)
  expect tab.count(css(".barricade")) == 1
}

test "a saved petition that holds one barricade twice isn't loaded, and isn't erased either" {
  mouth = `{"from":{"x":9,"y":7},"to":{"x":9,"y":6}}`
  (once, twice) = ("\{\"barricades\":[{mouth}]}", "\{\"barricades\":[{mouth},{mouth}]}")
  tab = open_tab("/")
  tab.click("Application")
  tab.store(:local, "petition", once)
  expect tab.texts(css(".closure li")) == ["Wren Court, 10 m north of Maple Street"]

  tab.store(:local, "petition", twice)
  tab.reload()
  tab.click("Application")
  expect tab.count(css(".closure li")) == 0
  tab.click("Barricades")
  close_wren_court(tab)
  expect tab.stored(:local, "petition.unread") == twice
}

test "saved work that's cut short is always reported, and its text is kept" {
  set_time_limit(120s)
  (key, notice) = each(("petition", petition_notice), ("party", party_notice))
  cut = each(0..3)
  tab = open_example()
  expect tab.count(role(:alert)) == 0

  whole = tab.stored(:local, key) else panic("the example is saved")
  damaged = whole.first_bytes([1, whole.size / 2, whole.size - 1][cut])
  tab.store(:local, key, damaged)
  tab.reload()
  expect tab.texts(role(:alert)) == [notice]

  tab.click("More")
  tab.click("Show an example")
  tab.click("Erase")
  expect tab.count(role(:alert)) == 0 and tab.stored(:local, "{key}.unread") == damaged
}

// Edits the saved petition as if by hand, and returns its new text.
fn reload_with(tab: BrowserTab, before: Str, after: Str) -> Text {
  saved = tab.stored(:local, "petition") else panic("the petition is saved")
  expect saved.contains(before)
  edited = saved.replace(before, after)
  tab.store(:local, "petition", edited)
  tab.reload()
  edited
}

test "a saved signature with a blank name or address is reported, and its text is kept" {
  set_time_limit(120s)
  (before, after) = each((`"Ada"`, `""`), (`"Ada"`, `"   "`), (`"1 Wren Court"`, `""`))
  tab = four_have_signed()
  damaged = reload_with(tab, before, after)
  expect tab.texts(role(:alert)) == [petition_notice] and figures(tab) == "0 0 0"
  expect tab.stored(:local, "petition") == damaged

  steps.close_wren_court(tab)
  expect tab.stored(:local, "petition.unread") == damaged
}

test "a saved petition with the largest id takes more signatures, and opens again" {
  set_time_limit(120s)
  tab = four_have_signed()
  _ = reload_with(tab, `"id":4`, `"id":9223372036854775807`)
  steps.sign(tab, "Ed", "5 Wren Court")
  expect tab.texts(css(".signer"))[..2] == ["Ed 5 Wren Court", "Di 4 Wren Court"]
  tab.reload()
  expect figures(tab) == "5 4 5" and tab.count(role(:alert)) == 0
}

test "a saved petition with odd values that can be read works in every part of the form" {
  set_time_limit(120s)
  tab = open_with_party()
  tab.store(
    :local,
    "petition",
    `{"barricades":[{"from":{"x":9,"y":7},"to":{"x":9,"y":6}}],"signatures":[`
      + `{"id":9223372036854775807,"name":"<b>\u0000","address":"1 Wren","signed_for":`
      + `{"date":"2027-04-03","closes":"00:00:00","reopens":"23:59:59.999"}},`
      + `{"id":-9223372036854775808,"name":"Ben","address":"99999999999999999999 Wren"},`
      + `{"id":9223372036854775806,"name":"Cy","address":"9223372036854775807, ,-"},`
      + `{"id":1,"name":"Di","address":"No."}],"visits":[`
      + `[{"street":"Nowhere","number":-9223372036854775808,"unit":"Z"},"refused"]]}`,
  )
  tab.reload()
  for part in ["Doors", "Party", "Application", "Barricades"] { tab.click(role(:tab, part)) }
  steps.sign(tab, "Ed", "2 Wren")
  tab.click("Remove Cy")
  tab.reload()
  tab.click("Signatures")
  expect tab.count(role(:alert)) == 0 and figures(tab) == "5 4 2"
  expect tab.texts(css("td .badge")) == ["Counts", "No such address", "No such address", "Counts"]
}
