// What scenes read off the screens, and type into them.
import test_tabs { BrowserTab, css }
import server/scenarios { TestClient }
import ./helpers { id_of }

// ## The map

pub fn headline(tab: BrowserTab) -> Text { tab.texts(css("h1"))[0] }

pub fn boxes(tab: BrowserTab, class: Str) -> List<Text> {
  tab.texts(css(".business.{class} .name")).sorted()
}

pub fn findings(tab: BrowserTab, list: Str) -> List<Text> { tab.texts(css(".{list} li")) }

pub fn add_factory_by_form(tab: BrowserTab, name: Str, address: Str) {
  tab.click("Add a factory")
  tab.type("Factory's name", name)
  tab.type("Contact's email", address)
  tab.click("Send the form")
}

// ## The rankings

// Each row's rank, name, tier, count and factories.
pub fn ranked_businesses(tab: BrowserTab) -> List<Text> {
  rows_in(tab, ".ranking", [
    "td:nth-child(2)",
    ".two-lines > :first-child",
    "td:nth-child(3)",
    ".share b",
    ".share small",
  ])
}

// Each row's rank, place, businesses and factories lost, and then those that close and that stop.
pub fn ranked_places(tab: BrowserTab, section: Str) -> List<Text> {
  rows_in(tab, ".{section}", [2, 1, 3, 4, 5, 6].map(n => "tbody td:nth-child({n})"))
}

pub fn ranked_towns(admin: TestClient) -> List<Text> {
  tab = admin.open_tab("/places")
  rows = ranked_places(tab, "towns")
  tab.close()
  rows
}

// Each business, with its factories downstream and what's known of its place.
pub fn unplaced(tab: BrowserTab) -> List<Text> {
  rows_in(tab, ".unplaced", [".two-lines > a", ".share b", "tbody td:nth-child(5)"])
}

// `cells` has a selector for each column.
fn rows_in(tab: BrowserTab, table: Str, cells: List<Text>) -> List<Text> {
  columns = cells.map(cell => tab.texts(css("{table} {cell}")))
  List.filled_by(columns[0].size, row => columns.map(column => column[row]).join(" | "))
}

// ## A business's screen

// What counts, and then who said what.
pub fn where_is(admin: TestClient, name: Str) -> List<Text> {
  tab = admin.open_tab("/businesses/{id_of(admin, name)}")
  shown = tab.texts(css(".where p, .where li > div"))
  tab.close()
  shown
}

// ## The form

pub const country_field = "Country (optional)"
pub const town_field = "Town (optional)"
pub const source_country = "Country of source 1 for material 1"
pub const source_town = "Town of source 1 for material 1"

pub fn type_source(tab: BrowserTab, material: Int, source: Int, name: Str) {
  tab.type("Name of source {source} for material {material}", name)
  tab.type("Email of source {source} for material {material}", "{name}@example.com")
}

// On a form that has its business's name, this leaves nothing to stop it from being sent.
pub fn add_first_source(tab: BrowserTab) {
  tab.click("We buy them in")
  tab.type("Material 1", "Cotton")
  type_source(tab, 1, 1, "farm")
}
