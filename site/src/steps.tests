// What the page's tests point at, the steps that they take, and what they read back.
import test_tabs { BrowserTab, css, role }

pub fn spot(place: Str) -> Text { css(".spot[data-place='{place}']") }
pub fn barricade(number: Int) -> Text { css(".handle[data-number='{number}']") }

// A household can be reached by its house on the map, or by its door on the Doors tab.
pub fn house(address: Str) -> Text { css(".house[data-address='{address}']") }
pub fn door(address: Str) -> Text { role(:button, address) }

// These are in the dialog that corrects a signature.
pub const name_field = css("dialog input:not([role])")
pub const address_field = css("dialog [role=combobox]")

pub const signed_again = "These people have signed again"
pub const date_them = "These were signed for this date and these hours"
pub const print_sheet = "Print a petition sheet"

pub fn put_up(tab: BrowserTab, places: [Text]) {
  for place in places { tab.click(spot(place)) }
}

pub fn close_wren_court(tab: BrowserTab) { put_up(tab, ["Wren Court, 10 m north of Maple Street"]) }

pub fn close_middle_of_maple(tab: BrowserTab) {
  put_up(tab, [
    "Maple Street, 30 m west of Wren Court",
    "Maple Street, 30 m east of Mill Lane",
    "Mill Lane, 10 m north of Maple Street",
    "Tanner Row, 10 m south of Maple Street",
  ])
}

// A test's clock starts on March 1, 2027, so the council allows these unless a test chooses others.
pub fn set_time(
  tab: BrowserTab,
  date: Str = "2027-04-03",
  closes: Str = "14:00",
  reopens: Str = "20:00",
) {
  tab.click(role(:tab, "Party"))
  tab.type("Date", date)
  tab.type("Street closes", closes)
  tab.type("Street reopens", reopens)
}

pub fn set_rain_date(tab: BrowserTab, date: Str) {
  tab.click(role(:tab, "Party"))
  tab.type("Rain date", date)
}

pub fn sign(tab: BrowserTab, name: Str, address: Str) {
  tab.click(role(:tab, "Signatures"))
  tab.type("Name", name)
  tab.type("Address", address)
  tab.press("enter")
}

pub fn sign_at(tab: BrowserTab, household: Str, name: Str) {
  tab.click(household)
  tab.type("Who's signing?", name)
  tab.click("Sign")
}

pub fn paste(tab: BrowserTab, lines: Str, have_signed_again: Bool = false) {
  tab.click(role(:tab, "Signatures"))
  tab.click("Paste a list")
  tab.type(css("textarea"), lines)
  if have_signed_again { tab.click(signed_again) }
  tab.click("Add them all")
}

// Corrects one field of a signature.
pub fn retype(tab: BrowserTab, name: Str, field: Str, text: Str) {
  tab.click(role(:tab, "Signatures"))
  tab.click("Correct {name}")
  tab.type(field, text)
  tab.press("enter")
}

pub fn answer(tab: BrowserTab, household: Str, button: Str) {
  tab.click(role(:tab, "Doors"))
  tab.click(household)
  tab.click(button)
}

// How many households are affected, how many must agree, and how many have.
pub fn figures(tab: BrowserTab) -> Text { tab.texts(css(".meter dd")).join(" ") }

// Each signature's result, oldest first.
pub fn results(tab: BrowserTab) -> List<Text> {
  tab.click(role(:tab, "Signatures"))
  tab.texts(css("td:nth-child(2)")).reversed()
}

// What's said of each door on Wren Court that's worth knocking on.
pub fn listed_doors(tab: BrowserTab) -> List<Text> {
  tab.click(role(:tab, "Doors"))
  tab.texts(css(".to-ask .door")).map(number => {
    tip = tab.attribute(door("{number} Wren Court"), "data-tip") else panic("it has one")
    "{number}: {tip.replace("Inside the closure. ", "")}"
  })
}

pub fn stamp(tab: BrowserTab) -> Text {
  tab.click("Application")
  tab.texts(css(".stamp")).join(" ")
}

// What the application says of each household.
pub fn printed_answers(tab: BrowserTab) -> List<Text> {
  tab.click("Application")
  tab.texts(css(".consent td:last-child"))
}

// The latest notice, which is on top, without the button that dismisses it.
pub fn notice(tab: BrowserTab) -> Text? { tab.texts(css(".toast")).first()?.replace(" ×", "") }

pub fn mentions_rain(texts: [Text]) -> Bool { texts.any(it => it.lower_ascii().contains("rain")) }

// The text of whatever is selected, as the Doors tab prints it.
pub fn printed(tab: BrowserTab, selector: Str) -> List<Text> {
  tab.click(role(:tab, "Doors"))
  tab.click(print_sheet)
  tab.set_printing(true)
  found = tab.texts(css(selector))
  tab.set_printing(false)
  found
}
