// Adding and removing the patches that the shed has to stay off.
import ./pieces { pieces, walls_of }
import ./plan { Needs, Patch, PatchKind, Plan, max_patches }

// A new patch is tried at places this far apart.
const grid_step = 50

// A width and a depth to start from. Each fits on the smallest lot.
table usual_size(kind: PatchKind) -> (Int, Int) {
  :tree       => (200, 200)
  :patio      => (300, 400)
  :path       => (100, 500)
  :drain      => (60, 60)
  :flower_bed => (300, 100)
}

pub fn with_patch(current: Plan, kind: PatchKind) -> Plan {
  require current.needs.patches.size < max_patches
  claim result
    == Plan { ..current, needs: Needs { ..current.needs, patches: result.needs.patches } }
  claim result.needs.patches.size == current.needs.patches.size + 1
  claim current.needs.patches.is_prefix_of(result.needs.patches)

  (width, depth) = usual_size(kind)
  patch = Patch { kind, x: 0, y: 0, width, depth }
  var changed = current
  changed.needs.patches.push(in_a_free_place(current, patch) else patch)
  changed
}

// A new patch goes near the front, where it can be seen and isn't yet in the shed's way.
fn in_a_free_place(current: Plan, patch: Patch) -> Patch? {
  (lot, taken) = (current.site.lot, pieces(current).map(it => walls_of(current, it)))
  for y in grid_step..=lot.depth - patch.depth by grid_step {
    for x in grid_step..=lot.width - patch.width by grid_step {
      placed = Patch { ..patch, x, y }
      if taken.all(it => it.gap_to(placed.bounds()) >= grid_step) { return placed }
    }
  }

  none
}

pub fn without_patch(current: Plan, index: Int) -> Plan {
  claim result
    == Plan { ..current, needs: Needs { ..current.needs, patches: result.needs.patches } }
  claim result.needs.patches == current.needs.patches.without(index)

  var changed = current
  _ = changed.needs.patches.remove(index)
  changed
}
