// Ways for a scene to read back what the server has, as a curator sees it.
import json { Json }
import server/scenarios { Reply, TestClient }
import ./scenes { curator }

// Returns the first page of a list.
pub fn listed<T: Json + Owned>(client: TestClient, path: Str) -> List<T> {
  json.decode<List<T>>(client.get(path).json_at("items"))
}

// Returns a field of each item of a list, as in "100 52".
pub fn column(reply: Reply, list: Str, field: Str) -> Text {
  List.filled_by(reply.int_at("{list}.size"), at => reply.json_at("{list}.{at}.{field}")).join(" ")
}

pub fn status_of(path: Str) -> Text { curator().get(path).text_at("status") }

// Returns the status of each item of a list, as in "canceled, planned on 1". A loan that has a
// fragment also shows the field of it that `on` names.
pub fn statuses(list_path: Str, on: Str = "id") -> Text {
  items = curator().get(list_path)
  described = List.filled_by(items.int_at("items.size"), at => {
    item = json.parse(items.json_at("items.{at}"))
    status = item.at("status").text()
    if item.at("fragment").at(on).opt_int() is some(held) { "{status} on {held}" } else { status }
  })

  described.join(", ")
}

pub fn mass_of(fragment_id: Int) -> Int {
  curator().get("/fragments/{fragment_id}").int_at("mass_ug")
}

pub fn exposures_of(fragment_id: Int) -> Text {
  curator().get("/fragments/{fragment_id}").json_at("exposures")
}

// Returns the notes of a fragment's treatments, and of its ancestors'.
pub fn notes_on(fragment_id: Int) -> List<Text> {
  history = curator().get("/fragments/{fragment_id}/treatments")
  List.filled_by(history.int_at("items.size"), at => history.text_at("items.{at}.note"))
}

pub fn inventory(fields: [Str]) -> List<Int> {
  totals = curator().get("/inventory")
  fields.map(field => totals.int_at(field))
}

data Weighed is Json { mass_ug: Int }

// As in "[30, 25], lost 5".
pub fn undivided_masses() -> Text {
  masses = listed<Weighed>(curator(), "/fragments?divided=false").map(piece => piece.mass_ug)
  "{masses}, lost {inventory(["lost_ug"])[0]}"
}

// All that a refused write on this fragment has to leave as it was.
pub fn records_of(fragment_id: Int) -> List<Text> {
  ["/fragments", "/fragments/{fragment_id}/treatments", "/studies", "/loans", "/inventory"].map(
    path => curator().get(path).body
  )
}
