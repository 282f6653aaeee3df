// The walk behind an array's or a tree's `each`.

part of heap

// Passes each item of an array or a tree to `visit`, from left to right. The way back up is kept in
// the cells, so any depth will do. Shared cells are safe too, since none is its own ancestor.
internal fn CellHeap.walk<Item: Plain, E>(edit self, root: Root, visit: fn(Item) fails E) fails E {
  spec is_ready = (old self).is_sound_with(root.link)
  claim if is_ready { @is_only_walked(old self) }

  proof ledger.parents_are_counted(@ledger.holds, root.link)
  @start_call(root)
  var ancestors = Stack {}, link = root.link
  spec levels = @ledger.height(root.link)
  spec var passed = 0
  while link != no_cell or ancestors.size > 0 {
    invariant if is_ready { @is_only_walked(old self) and @is_walking(ancestors, link) }
    invariant @spent() == 2 * passed + ancestors.size
    invariant if is_ready {
      ancestors.size + @ledger.height(link) <= levels
        and every at, each in ancestors.links { at + @ledger.height(each) <= levels }
    }

    if link != no_cell {
      spec earlier = self
      proof children_are_in_use(self, link)
      ancestors.push(edit @cells, link)
      proof if is_ready { can_be_stacked(earlier, self, link) }
      link = @visit(link).children[0]
    } else {
      ancestor = ancestors.pop(@cells)
      proof children_are_in_use(self, ancestor)
      link = @visit(ancestor).children[1]
      spec passed += 1

      // This is the only place where a walk can be stopped.
      prove if is_ready { @spent() <= 2 * passed + levels }
      visit(@contents[ancestor].item)
    }
  }

  // A whole walk pays nothing for its levels.
  prove @spent() == 2 * passed
}
