// What the scenes in this folder share. They run the real server on a simulated network, disk and
// clock.
import json
import server/scenarios { TestClient, anonymous, as_user, Reply }
import /src/main
import /src/preview { Preview }
import /src/settle { Settlement }
import /src/state { Tie }

// The server and its members.

// Its coordinator is "cora".
pub fn with_server(scene: fn()) {
  settings = ["COORDINATOR_NAME=cora", "COORDINATOR_PASSWORD=cora password"]
  scenarios.run(main.main, settings: settings, scene)
}

// `route` is "/join" or "/login". Returns the member's id too.
pub fn sign_in_by(route: Str, name: Str) -> (Text, TestClient) {
  reply = anonymous().post(route, "name={name}&password={name}+password", :form)
  (reply.text_at("id"), as_user(name).with_login(reply))
}

pub fn sign_up(name: Str) -> TestClient { sign_in_by("/join", name).1 }
pub fn log_in(name: Str) -> TestClient { sign_in_by("/login", name).1 }

// Outlines, as an upload has them. Each is given by its lowest corner, in meters.

// "" leaves out the damage label.
pub fn rectangle(x: F64, y: F64, width: F64, height: F64, damage: Str = "") -> Text {
  (right, top) = (x + width, y + height)
  label = if damage.is_empty() { "" } else { ",\"damage\":\"{damage}\"" }
  "\{\"corners\":[[{x},{y}],[{right},{y}],[{right},{top}],[{x},{top}]]{label}}"
}

pub fn upload_of(outlines: [Text]) -> Text { "\{\"outlines\":[{outlines.join(",")}]}" }

pub fn tent_at(x: F64, y: F64, damage: Str = "") -> Text { rectangle(x, y, 2, 2, damage) }

// Houses that are 8 m by 6 m.
pub fn houses(places: [(F64, F64)]) -> List<Text> { places.map(((x, y)) => rectangle(x, y, 8, 6)) }

// Houses that are 6 m deep and 40 m apart, each this far north.
pub fn row(norths: [F64], east: F64 = 0, width: F64 = 8, damage: Str = "") -> List<Text> {
  List.filled_by(norths.size, i => rectangle(east + 40 * F64(i), norths[i], width, 6, damage))
}

// Requests.

// One map, with a volunteer and someone who may validate. Its methods take a batch's id.
pub data Village { path: Text, volunteer: TestClient, validator: TestClient }

pub fn Village.new(policy: Str = `{}`) -> Village {
  cora = log_in("cora")
  Village { path: add_map(cora, policy), volunteer: sign_up("ann"), validator: cora }
}

// Returns the map's path.
pub fn add_map(validator: TestClient, policy: Str = `{}`) -> Text {
  id = validator.post("/maps", "\{\"name\":\"Riverside\",\"policy\":{policy}}").text_at("id")
  "/maps/{id}"
}

pub fn village_with_row(count: Size, policy: Str = `{}`) -> Village {
  village = Village(policy)
  _ = village.add(row(List.filled(count, 0.0)))
  village
}

// A new map, with the same members.
pub fn Village.other_map(self) -> Village { Village { ..self, path: add_map(@validator) } }

pub fn Village.try_upload(self, outlines: [Text]) -> Reply {
  @volunteer.post("{@path}/batches", upload_of(outlines))
}

pub fn Village.upload(self, outlines: [Text]) -> Text { @try_upload(outlines).text_at("id") }
pub fn Village.get(self, path: Str) -> Reply { @volunteer.get("{@path}/{path}") }

pub fn Village.preview(self, id: Str) -> Reply { @get("batches/{id}/preview") }

pub fn Village.token(self, id: Str) -> Text { @preview(id).text_at("token") }

pub fn Village.send_commit(
  self,
  id: Str,
  token: Str,
  settlements: List<Settlement> = [],
  shift: Int? = none,
  tie: Tie? = none,
) -> Reply {
  var body = json.object().put("token", token).put("settlements", settlements)
  if shift is some(option) { body = body.put("shift", option) }
  if tie is some(named) {
    body = body.object(
      "tie",
      json.object().put("outline", named.outline).put("building", named.building),
    )
  }

  @validator.post("{@path}/batches/{id}/commit", body.finish())
}

pub fn Village.commit(self, id: Str, settlements: List<Settlement> = []) -> Reply {
  @send_commit(id, @token(id), settlements)
}

// Uploads and commits outlines that raise no doubts.
pub fn Village.add(self, outlines: [Text]) -> Text {
  id = @upload(outlines)
  expect @commit(id).status() == 200
  id
}

pub fn Village.reject(self, id: Str) -> Reply {
  @validator.post("{@path}/batches/{id}/reject", `{"reason":"Wrong village"}`)
}

// The batch's first outline is the first house of the row.
pub fn Village.first_tie(self, id: Str) -> Tie { Tie { outline: "{id}-0", building: @house(0) } }

pub fn Village.preview_tie(self, id: Str, tie: Tie) -> Reply {
  @get("batches/{id}/preview?tie={tie.outline},{tie.building}")
}

pub fn Village.preview_tied(self, id: Str) -> Reply { @preview_tie(id, @first_tie(id)) }

pub fn Village.commit_tied(self, id: Str, settlements: List<Settlement> = []) -> Reply {
  @send_commit(id, @preview_tied(id).text_at("token"), settlements, tie: @first_tie(id))
}

pub fn Village.patch(self, body: Str) -> Reply { @validator.patch("{@path}/policy", body) }
pub fn Village.policy(self) -> Text { @volunteer.get(@path).json_at("policy") }

pub fn Village.building_count(self) -> Int { @get("buildings").int_at("items.size") }

// The id of the mapped building at this position, in the order of their ids.
pub fn Village.house(self, position: Int) -> Text {
  @get("buildings").text_at("items.{position}.id")
}

// The label of each mapped building, in the order of their ids, with "-" for none.
pub fn Village.labels(self) -> Text {
  items = json.parse(@get("buildings").body).at("items").items()
  items.map(it => it.at("damage").opt_text() else "-").join(" ")
}

// Replies.

// The status and the error's code, as in "409 not_pending".
pub fn refusal(reply: Reply) -> Text { "{reply.status()} {reply.text_at("error")}" }

pub fn classes(preview: Reply) -> Text {
  groups = json.decode<Preview>(preview.body).groups
  groups.flat_map(it => it.outlines).filter_map(it => it.class).map(it => "{it}").join(" ")
}

// Each option's `dx`, `dy` and `agreeing`, in order.
pub fn options_of(preview: Reply) -> List<(F64, F64, Int)> {
  json.decode<Preview>(preview.body).shift.options.map(it => (F64(it.dx), F64(it.dy), it.agreeing))
}

pub fn tie_numbers(preview: Reply) -> (Int, Int) {
  (preview.int_at("shift.tie.agreeing"), preview.int_at("shift.tie.covered"))
}

pub const no_shift = `{"option":0,"dx":0.000,"dy":0.000,"is_doubtful":false,"options":[]}`

// Three buildings agree that the batch is 7 m too far north.
pub fn suspected_shift(outline: Str, building: Str) -> Text {
  `{"option":0,"dx":0.000,"dy":0.000,"is_doubtful":true,"options":[],"suspected":{"dx":0.000,`
    + "\"dy\":-7.000,\"agreeing\":3,\"outline\":\"{outline}\",\"building\":\"{building}\"}}"
}
