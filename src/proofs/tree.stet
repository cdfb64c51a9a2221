part of tree

// Each member is in the child that its path leads to, or if that has ended, in every child.
spec fn is_split(node: Node, nodes: [Node], paths: [List<Char>]) -> Bool {
  (every _, child in node.children { child < nodes.size and nodes[child].at > node.at })
    and every number in node.members {
      paths.get(number) is some(path)
        and if path.get(node.at) is some(step) {
          node.children.get(step) is some(child) and is_member(nodes, child, number)
        } else {
          every _, child in node.children { is_member(nodes, child, number) }
        }
    }
}

spec fn is_member(nodes: [Node], node: Int, number: Size) -> Bool {
  nodes.get(node) is some(found) and found.members.has(number)
}

spec fn is_sorted_out(
  number: Size,
  at: Int,
  paths: [List<Char>],
  ended: [Size],
  branches: Map<Char, List<Size>>,
) -> Bool {
  paths.get(number) is some(path)
    and if path.get(at) is some(step) {
      branches.get(step) is some(branch) and branch.has(number)
    } else {
      ended.has(number)
    }
}

// The node has each of the tree's phrases whose path begins this one.
spec fn Tree.is_reached(self, node: Int, whole: [Char]) -> Bool {
  0 <= node < @nodes.size and every number in @nodes[0].members {
    if @paths.get(number) is some(path) and path.is_prefix_of(whole) {
      is_member(@nodes, node, number)
    }
  }
}

proof fn walk_is_done(tree: Tree, node: Int, text: [u8], start: Int) {
  spec whole = path_from(text, start)

  require tree.is_reached(node, whole)
  require if whole.get(tree.nodes[node].at) is some(step) {
    not tree.nodes[node].children.has(step)
  }

  claim tree.offers_all(node, text, start)

  prove every number: Size {
    every phrase: Phrase {
      if tree.has(number, phrase.pattern()) and phrase.pattern().end_from(text, start) is not none {
        tree.offers(node, number)
      }
    }
  } by {
    path_begins_text(phrase.pattern(), 0, text, start, :empty)
  }
}

proof fn path_begins_text(pattern: Pattern, done: Int, text: [u8], at: Int, gap: rules.Gap) {
  require pattern.reading_end(done, text, at, gap) is not none
  claim path_from(pattern.folded, done).is_prefix_of(path_from(text, at))
  decreases text.size - at

  if done < pattern.folded.size {
    (found, after) = (char_in(text, at), at + size_at(text, at))
    later = done + size_at(pattern.folded, done)
    if pattern.is_gap_at(done) {
      letters.folds_well(found)
      letters.ascii_folds('>')
      letters.ascii_folds(' ')
    } else {
      same_step(pattern, char_in(pattern.folded, done), found)
    }

    if pattern.rest_end(later, text, after) is not none {
      path_begins_text(pattern, later, text, after, :empty)
    }

    if gap.after(found) is some(longer)
        and pattern.reading_end(done, text, after, longer) is not none {
      path_begins_text(pattern, done, text, after, longer)
    }
  }
}

proof fn same_step(pattern: Pattern, wanted: Char, found: Char) {
  require pattern.accepts(wanted, found)
  claim step_for(wanted) == step_for(found)

  letters.folds_well(found)
}
