// The part of the first step that asks about the trees that are already there.
import icons { Icon }
import ../answers { change_yard }
import ../refusals { TreeLine }
import ../rules/courtyard { Courtyard, most_trees, trunk_margin }
import ../rules/trees { Tree, TreeHeight, TreeSpread }
import ../words
import ./controls { Amount, Choice, Question, RemoveButton }

pub view OwnTrees(yard: Courtyard) {
  <Question
    title="Are there trees already?"
    hint="Add up to three, and measure to the middle of each trunk. Their shade always counts, and they use none of your water."
  >
    for index, tree in yard.trees key index { <TreeFields yard={yard} index={index} tree={tree}/> }
    <button disabled={yard.trees.size == most_trees} on.click={change_yard(it => it.add_tree())}>
      <Icon name={icons.plus}/>"Add a tree"
    </button>
  </Question>
}

view TreeFields(yard: Courtyard, index: Size, tree: Tree) {
  live name = "Tree {words.tree_letter(index)}"
  live trunk = yard.standing(tree).trunk

  fn replace_with(changed: Tree) {
    refusals.withdraw(:tree_line(index))
    answers.set_tree(index, changed)
  }

  fn move_to(x: Int, y: Int) {
    replace_with(Tree { ..tree, trunk: yard.point_inside(x, y, trunk_margin) })
  }

  <div class="item tree" tabindex="-1">
    <div class="row">
      <b>{@name}</b>
      <RemoveButton
        label="Remove tree {words.tree_letter(index)}"
        rows={yard.trees.size}
        on.remove={answers.remove_tree(index)}
      />
    </div>
    <Amount
      context={@name}
      label="From left wall"
      figure={:tree_x(index)}
      low={trunk_margin}
      high={yard.width - trunk_margin}
      unit={:meters}
      on.change={move_to(value, @trunk.y)}
    />
    <Amount
      context={@name}
      label="From far wall"
      figure={:tree_y(index)}
      low={trunk_margin}
      high={yard.depth - trunk_margin}
      unit={:meters}
      on.change={move_to(@trunk.x, value)}
    />
    <Amount
      context={@name}
      label="Height"
      figure={:tree_height(index)}
      low={trees.lowest_tree}
      high={trees.highest_tree}
      unit={:meters}
      on.change={replace_with(Tree { ..tree, height: TreeHeight(value) })}
    />
    <Amount
      context={@name}
      label="Spread"
      figure={:tree_spread(index)}
      low={trees.narrowest_tree}
      high={trees.widest_tree}
      unit={:meters}
      on.change={replace_with(Tree { ..tree, spread: TreeSpread(value) })}
    />
    <TreeLine index={index}/>
    <Choice
      label="{@name}: Leaves"
      options={["Evergreen", "Bare in winter"]}
      chosen={if tree.is_evergreen { 0 } else { 1 }}
      on.choose={replace_with(Tree { ..tree, is_evergreen: value == 0 })}
    />
  </div>
}
