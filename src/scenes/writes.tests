// A sample of each kind of write, for the tests that have to cover them all.
import server/scenarios { Reply, TestClient }
import /src/main { with_server }
import ./setups { with_500_cents_in_ca }
import ./steps { cents_body, filing_body, finance, import_body, new_card, redeem, state_body, till }

with scenarios

pub data Write { method: Text, path: Text, body: Text }

pub fn post(path: Str, body: Str) -> Write { Write { method: "POST", path, body } }

pub fn put(path: Str, body: Str) -> Write { Write { method: "PUT", path, body } }

fn delete(path: Str) -> Write { Write { method: "DELETE", path, body: "" } }

pub fn Write.send_as(self, client: TestClient) -> Reply { client.call(@method, @path, @body) }

// Sends it as a caller who may make it.
pub fn Write.send_with_key(self, key: Str = "key") -> Reply {
  is_for_till = @path.starts_with("/cards") or @path == "/imports"
  @send_as(if is_for_till { till(key) } else { finance(key) })
}

const card_b = new_card("b", "TX", 7, "2027-03-01")
const cards_b_and_c = import_body([card_b, new_card("c", "TX", 80, "2020-01-01")])

// One write for each route that tills write by.
pub table TillWrite | write: Write                                  | status: Int {
  add               | post("/cards", card_b)                        | 201
  batch             | post("/imports", cards_b_and_c)               | 201
  redeem            | post("/cards/a/redemptions", cents_body(200)) | 200
  void              | post("/cards/a/voids", cents_body(200))       | 200
  reload            | post("/cards/a/reloads", cents_body(200))     | 200
  move              | put("/cards/a/state", state_body("NY"))       | 200
}

// A void needs a redemption first.
pub fn TillWrite.with_card(self, scene: fn()) {
  with_500_cents_in_ca(() => {
    if self is :void { _ = redeem("a", 200) }
    scene()
  })
}

// One for each route that finance staff write by.
pub table StaffWrite | write: Write                              | status: Int {
  set_period         | put("/dormancy/NY", `{"years":3}`)        | 200
  remove_period      | delete("/dormancy/NY")                    | 200
  file               | post("/filings", filing_body("NY", 4300)) | 201
}

test "the retry tests cover every route that writes" {
  with_server(() => {
    writes = scenarios.served_routes().filter(((method, _)) => method != "GET")
    tested =
      TillWrite.all.map(kind => copy kind.write) + StaffWrite.all.map(kind => copy kind.write)
    expect writes.map(((_, path)) => path.replace(":id", "a").replace(":state", "NY")).sorted()
      == tested.map(write => copy write.path).sorted()
  })
}
