// Decides which ribs go above the spine and which below, so that the fish is short.
import ./packing { Branch, Piece, Side }

// How many partial plans are kept. The first rib is always above, since a mirror image is just as
// long, so this tries every plan for up to ten ribs. With more, it keeps the most promising.
const plans_kept = 512

data Plan {
  sides: List<Side> = [],
  joints: List<Int> = [],
  reach: Int = 0,  // How far along the spine the ribs' outlines extend.
}

// What a rib needs from a plan, which is the same on either side.
data Fit {
  first_joint: Int,
  spacings: List<Int>,  // The least distance from each earlier rib, if they share a side.
  overhang: Int,        // How far its outline extends beyond its joint.
}

// Returns a side for each rib. The ribs keep their order, starting at the head.
pub fn choose_sides(ribs: [Branch]) -> List<Side> {
  outlines = ribs.map(rib => rib.turned(0, :above))
  var plans: List<Plan> = [Plan {}]
  for position, outline in outlines {
    fit = fit_after(outlines[..position], outline)
    var longer = plans.map(plan => plan.with_rib(fit, :above))
    if position > 0 { longer.append(plans.map(plan => plan.with_rib(fit, :below))) }
    longer.sort_by(plan => (plan.reach, plan.joints.sum()))
    longer.truncate(plans_kept)
    plans = longer
  }

  plans[0].sides
}

fn fit_after(earlier: [List<Piece>], outline: [Piece]) -> Fit {
  Fit {
    first_joint: packing.first_joint(outline),
    spacings: earlier.map(placed => packing.slide(placed, outline, 0)),
    overhang: outline.map(piece => piece.area.x1).max() else panic("an outline has a line"),
  }
}

// Works out where `Branch.attach` would put the rib, without moving any pieces.
fn Plan.with_rib(self, fit: Fit, side: Side) -> Plan {
  var joint = max((@joints.last() else 0) + packing.stride, fit.first_joint)
  for earlier, spacing in fit.spacings {
    if @sides[earlier] == side { joint = max(joint, @joints[earlier] + spacing) }
  }

  Plan {
    sides: @sides + [side],
    joints: @joints + [joint],
    reach: max(@reach, joint + fit.overhang),
  }
}
