part of circuit

proof fn joins_itself(links: [Link], cuts: [Node], a: Int) { claim is_joined(links, cuts, a, a) }

pub proof fn joins_both_ways(links: [Link], cuts: [Node]) {
  claim every a: Node {
    every b: Node { is_joined(links, cuts, a, b) == is_joined(links, cuts, b, a) }
  }

  if links.size > 0 { joins_both_ways(links[..links.size - 1], cuts) }
}

pub proof fn joins_chain(links: [Link], cuts: [Node]) {
  claim every a: Node {
    every b: Node {
      every c: Node {
        if is_joined(links, cuts, a, b) and is_joined(links, cuts, b, c) {
          is_joined(links, cuts, a, c)
        }
      }
    }
  }

  if links.size > 0 { joins_chain(links[..links.size - 1], cuts) }
}

pub proof fn link_joins_its_ends(links: [Link], cuts: [Node], link: Link) {
  require links.has(link), not cuts.has(link.from), not cuts.has(link.to)
  claim is_joined(links, cuts, link.from, link.to)

  rest = links[..links.size - 1]
  if links[links.size - 1] == link {
    joins_itself(rest, cuts, link.from)
    joins_itself(rest, cuts, link.to)
  } else {
    link_joins_its_ends(rest, cuts, link)
  }
}

// Adding links and leaving out cuts never separates two nodes.
pub proof fn more_metal_keeps_joins(
  links: [Link],
  cuts: [Node],
  more_links: [Link],
  fewer_cuts: [Node],
) {
  require every link in links { more_links.has(link) }
  require every cut in fewer_cuts { cuts.has(cut) }
  claim every a: Node {
    every b: Node {
      if is_joined(links, cuts, a, b) { is_joined(more_links, fewer_cuts, a, b) }
    }
  }

  if links.last() is some(last) {
    more_metal_keeps_joins(links[..links.size - 1], cuts, more_links, fewer_cuts)
    joins_both_ways(more_links, fewer_cuts)
    joins_chain(more_links, fewer_cuts)
    if not cuts.has(last.from) and not cuts.has(last.to) {
      link_joins_its_ends(more_links, fewer_cuts, last)
    }
  } else {
    prove every a: Node { is_joined(more_links, fewer_cuts, a, a) }
  }
}
