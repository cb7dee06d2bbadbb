// The materials that the yard takes, each with its usual analysis.
import json { Json }
import sql { Row }
import server/db { Page }
import server/http { SignedIn }
import server/owned
import server/row_ids { Id }
import server/verbs { Verbs }
import ./access { Materials }
import ./compost/blend { Analysis, Kind }

pub fn add_routes(edit router: http.Router<Text>) { router.read("GET /materials", list_materials) }

pub data Material { id: Id<Materials>, name: Text, kind: Kind, analysis: Analysis }
pub Material is Json
pub Material is Row

fn list_materials(_: SignedIn<Text>, paging: owned.Wanted<100>) -> Page<Material> {
  db.page<Material>(access.materials(), "id", paging.page())
}
