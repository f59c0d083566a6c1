// Draws a tree that's already there. Its crown is faint, so that what's under it can still be seen.
import ../rules/trees { Tree }
import ./frame { Frame }

// A limb and its twigs, for a crown of radius 100.
const limb = "M0 0Q8 -40 0 -88M4 -36Q22 -52 30 -76M4 -50Q-14 -60 -24 -80"

pub view OwnTree(frame: Frame, tree: Tree, letter: Str, is_bare: Bool) {
  <g class="own-tree" class.bare={is_bare} transform="translate({tree.trunk.x} {tree.trunk.y})">
    <circle class="crown" r={F64(tree.spread) / 2.0}/>
    for angle in 0..360 by 60 {
      <path class="limb" d={limb} transform="rotate({angle}) scale({F64(tree.spread) / 200.0})"/>
    }
    <g class="trunk" transform="scale({1.0 / frame.scale})">
      <circle r="14"/>
      <text>{letter}</text>
    </g>
  </g>
}
