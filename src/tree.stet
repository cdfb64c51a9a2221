// Tells apart phrases that begin alike, by the characters where they differ.
//
// A text's path is its characters, folded, and without those that a gap could take. So wherever a
// phrase stands, its path begins the text's. Each node looks at one character of the path, and the
// others aren't compared, so the tree can only rule a match out.
part proofs/tree

import ./chars { char_in, is_char_at, size_at }
import ./letters
import ./phrase { Phrase }
import ./rules { Pattern }

// A text that's unlike all the phrases is given up within this many characters.
const max_skip = 16

// `members` are the phrases that may stand where a walk gets this far. It goes on by the path's
// character number `at`.
type Node { members: List<Size>, at: Size, children: Map<Char, Size> = Map() }

// Node 0 is the root. `paths` has each member's, by its number.
pub type Tree { nodes: List<Node>, paths: List<List<Char>> }
  claim @nodes.size > 0 and every node in @nodes { is_split(node, @nodes, @paths) }

pub spec fn Tree.has(self, number: Size, pattern: Pattern) -> Bool {
  @nodes[0].members.has(number) and @paths.get(number) == path_from(pattern.folded, 0)
}

// The phrase is one of those that are left when a walk ends at this node.
pub spec fn Tree.offers(self, node: Int, number: Size) -> Bool {
  @nodes.get(node) is some(found)
    and found.members.has(number)
    and @paths.get(number) is some(path)
    and path.size <= found.at
}

spec fn path_from(text: [u8], at: Int) -> [Char] {
  decreases text.size - at

  if not is_char_at(text, at) { return [] }
  rest = path_from(text, at + size_at(text, at))
  if step_for(char_in(text, at)) is some(step) { [step] + rest } else { rest }
}

inline fn step_for(c: Char) -> Char? {
  folded = letters.fold(c)
  if folded == '>' or letters.is_space_or_invisible(folded) {
    none
  } else {
    letters.straighten(folded)
  }
}

fn path_of(text: Str) -> List<Char> {
  claim result == path_from(text, 0)

  var path = List<Char>(), at: Size = 0
  while at < text.size {
    invariant path + path_from(text, at) == path_from(text, 0)

    (c, size) = chars.char_at(text, at)
    if step_for(c) is some(step) { path.push(step) }
    at += size
  }

  path
}

// `members` has the numbers of the phrases that go in the tree.
pub fn Tree.new(phrases: [Phrase], members: [Size]) -> Tree {
  claim every number in members {
    phrases.get(number) is some(found) and result.has(number, found.pattern())
  }

  var paths = List.filled(phrases.size, List<Char>())
  for at, number in members {
    invariant paths.size == phrases.size and every earlier in members[..at] {
      earlier < phrases.size and paths[earlier] == path_from(phrases[earlier].folded, 0)
    }

    paths[number] = path_of(phrases[number].folded)
  }

  var nodes: List<Node> = [Node(copy members, 0, paths)], done: Size = 0
  while done < nodes.size {
    invariant every i in 0..done { is_split(nodes[i], nodes, paths) }

    split(edit nodes, done, paths)
    done += 1
  }

  Tree { nodes, paths }
}

// The node looks at the first character, from number `from` on, in which its members differ.
fn Node.new(take members: List<Size>, from: Size, paths: [List<Char>]) -> Node {
  claim result.members == members and result.at >= from

  longer = members.filter(number => paths[number].size > from)
  var at = from
  if longer.first() is some(first) {
    path = paths[first]
    end = if longer.size == 1 { path.size } else { min(path.size, from + max_skip) }
    while at < end and longer.all(number => paths[number].get(at) == path[at]) { at += 1 }
  }

  Node { members, at }
}

// Gives a node its children. A member whose path has ended goes to them all, so the last node of a
// walk has every phrase that may stand.
fn split(edit nodes: List<Node>, parent: Size, paths: [List<Char>]) {
  claim parent < old nodes.size <= nodes.size and is_split(nodes[parent], nodes, paths)
  claim every i, node in old nodes {
    nodes[i].members == node.members
      and nodes[i].at == node.at
      and (i == parent or identical(nodes[i], node))
  }

  at = nodes[parent].at
  (ended, branches) = sort_out(nodes[parent].members, at, paths)
  var children = Map<Char, Size>()
  for step, members in branches {
    invariant every _, child in children {
      child < nodes.size
        and nodes[child].at > at
        and every number in ended { is_member(nodes, child, number) }
    }

    invariant every earlier, branch in branches {
      _rest.has(earlier)
        or (children.get(earlier) is some(child)
          and every number in branch { is_member(nodes, child, number) })
    }

    children[step] = nodes.size
    nodes.push(Node(members + ended, at + 1, paths))
  }

  nodes[parent].children = children
}

// Returns the members whose paths have no character number `at`, and the others by that character.
fn sort_out(members: [Size], at: Size, paths: [List<Char>]) -> (List<Size>, Map<Char, List<Size>>) {
  claim every number in members { is_sorted_out(number, at, paths, result.0, result.1) }

  var ended = List<Size>(), branches = Map<Char, List<Size>>()
  for done, number in members {
    invariant every earlier in members[..done] {
      is_sorted_out(earlier, at, paths, ended, branches)
    }

    if paths[number].get(at) is some(step) {
      branches.get_or_insert(step, []).push(number)
    } else {
      ended.push(number)
    }
  }

  (ended, branches)
}

// Returns the phrases that each node offers.
pub fn Tree.list_offers(self) -> List<List<Size>> {
  claim every node: Size {
    every number: Size {
      if @offers(node, number) { result.get(node) is some(list) and list.has(number) }
    }
  }

  @nodes.map(node => node.members.filter(number => @paths[number].size <= node.at))
}

// Returns a node that offers each of the tree's phrases that stands at `start`. Returns none in a
// long run that has no path, which a walk from each of its characters would read again.
pub fn Tree.walk(self, text: [u8], start: Size) -> Size? {
  claim if result is some(node) { @offers_all(node, text, start) }

  spec whole = path_from(text, start)
  var node: Size = 0, count: Size = 0, at = start
  while at < text.size and not @nodes[node].children.is_empty() {
    invariant count <= whole.size and whole[count..] == path_from(text, at)
    invariant @is_reached(node, whole) and count <= @nodes[node].at

    skipped = count_plain_bytes(text, at, min(@nodes[node].at - count, text.size - at - 1))
    (at, count) = (at + skipped, count + skipped)
    (c, size) = chars.char_at(text, at)
    at += size
    step = step_for(c) else {
      if count == 0 and at - start > max_skip { return none }
      continue
    }

    if count == @nodes[node].at { node = @nodes[node].children.get(step) else break }
    count += 1
  }

  proof walk_is_done(self, node, text, start)
  node
}

// Returns how many bytes from `start`, up to `most`, are plainly each a character of the path.
inline fn count_plain_bytes(text: [u8], start: Size, most: Size) -> Size {
  claim result <= most and result <= path_from(text, start).size
  claim path_from(text, start)[result..] == path_from(text, start + result)

  var count: Size = 0
  while count < most and text[start + count] is '!'..='=' | '?'..='~' {
    invariant path_from(text, start)[count..] == path_from(text, start + count)

    proof letters.ascii_folds(char_in(text, start + count))
    count += 1
  }

  count
}

pub spec fn Tree.offers_all(self, node: Int, text: [u8], start: Int) -> Bool {
  opaque

  every number: Size {
    every phrase: Phrase {
      if @has(number, phrase.pattern()) and phrase.pattern().end_from(text, start) is not none {
        @offers(node, number)
      }
    }
  }
}
