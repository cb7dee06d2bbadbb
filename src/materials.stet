// The materials that the yard takes, each with its usual analysis.
import error
import json { Json }
import sql { Row }
import server/db { Page, Tx }
import server/http { Created, SignedIn }
import server/owned
import server/row_ids { Id }
import server/verbs { Verbs }
import ./access { Badge, Manager, Materials }
import ./accounts { Name }
import ./compost/blend { Analysis, Kind }

pub fn add_routes(edit router: http.Router<Badge>) {
  router.read("GET /materials", list_materials)
  router.change("POST /materials", add_material)
  router.change("PATCH /materials/:id", change_material)
}

pub data Material { id: Id<Materials>, name: Text, kind: Kind, analysis: Analysis }
pub Material is Json
pub Material is Row

// The first material is the food scraps that a new yard starts with.
pub const usual_food_id = 1

pub fn find(edit tx: Tx, id: Int) -> Material {
  error.found(tx.find<Material>(access.materials(), id))
}

fn list_materials(_: SignedIn<Badge>, paging: owned.Wanted<100>) -> Page<Material> {
  db.page<Material>(access.materials(), "id", paging.page())
}

data NewMaterial is Json { name: Name, kind: Kind, analysis: Analysis }

fn add_material(manager: Manager, edit tx: Tx, new: NewMaterial) -> Created<Material> {
  error.check(new.kind != :coarse, "A new material is either food or woody.")
  Analysis { moisture_percent, carbon_percent, nitrogen_percent } = new.analysis
  added = tx.execute_one<Material>("""
    insert into {access.materials_to_change(manager)}
      (name, kind, moisture_percent, carbon_percent, nitrogen_percent)
    values ({new.name}, {new.kind}, {moisture_percent}, {carbon_percent}, {nitrogen_percent})
    on conflict (name) do nothing returning *
    """)
  Created(added else fail error.conflict(code: "name_taken"))
}

data Editable is Json { analysis: Analysis }

// What has already arrived keeps the analysis that it came with.
fn change_material(
  manager: Manager,
  edit tx: Tx,
  id: Int,
  patch: http.Patch<Editable>,
) -> Material {
  before = find(edit tx, id)
  analysis = patch.applied_to(Editable { analysis: before.analysis }).analysis
  after = Material { ..copy before, analysis }
  tx.save(access.materials_to_change(manager), before, after)
  after
}
