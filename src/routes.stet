// The HTTP API.
import json { Json }
import sql { Row }
import server/db { Page }
import server/http
import server/owned
import server/verbs { Verbs }
import ./access { EngineerOrTool }

pub fn add_routes(edit router: http.Router<Text>) { router.read("GET /devices", list_devices) }

data ListedDevice is Json, Row { id: Int, name: Text }

fn list_devices(_: EngineerOrTool, paging: owned.Wanted<100>) -> Page<ListedDevice> {
  devices: sql.Rows<ListedDevice> = "select id, name from device"
  db.page<ListedDevice>(devices, "id", paging.page())
}
