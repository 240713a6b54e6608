// What follows from the ABI's rules, for parts at any depth.
part of abi

// However deep a part is, it's laid out as its type requires, inside the variable, and aligned.
pub proof fn part_is_in_place(c_type: CType, whole: Layout, route: [Int]) {
  require is_abi_layout(c_type, whole)
  claim if type_at(c_type, route) is some(part_type) {
    locate(whole, route) is some(part)
      and is_abi_layout(part_type, part.layout)
      and 0 <= part.offset
      and part.offset + part.layout.size <= whole.size
      and part.offset % part.layout.alignment == 0
  }

  if route.size == 0 { return }
  above = route[..route.size - 1]
  part_is_in_place(c_type, whole, above)
  outer_type = type_at(c_type, above) else return
  outer = locate(whole, above) else return
  if outer_type is :array(element_type, _) and outer.layout.inside is :elements(element) {
    size_is_aligned(element_type, element)
  }
}

// Only a union makes parts share bytes. Anything in one member of a struct, or one element of an
// array, ends before anything in a later one starts.
pub proof fn parts_are_apart(c_type: CType, whole: Layout, first: [Int], second: [Int], fork: Int) {
  require is_abi_layout(c_type, whole)
  require type_at(c_type, first) is not none, type_at(c_type, second) is not none
  require 0 <= fork < min(first.size, second.size)
  require first[..fork] == second[..fork], first[fork] < second[fork]
  require type_at(c_type, first[..fork]) is not some(:record(:union, _))
  claim locate(whole, first) is some(earlier)
    and locate(whole, second) is some(later)
    and earlier.offset + earlier.layout.size <= later.offset

  part_is_inside_outer(c_type, whole, first, fork + 1)
  part_is_inside_outer(c_type, whole, second, fork + 1)
  part_is_in_place(c_type, whole, first[..fork])
  outer = locate(whole, first[..fork]) else return
  if outer.layout.inside is :members(placed) and has_abi_offsets(:struct, placed) {
    members_are_in_order(placed, first[fork], second[fork])
  }
}

proof fn part_is_inside_outer(c_type: CType, whole: Layout, route: [Int], depth: Int) {
  require is_abi_layout(c_type, whole), type_at(c_type, route) is not none, 0 <= depth <= route.size
  claim type_at(c_type, route[..depth]) is not none
    and locate(whole, route[..depth]) is some(outer)
    and locate(whole, route) is some(part)
    and outer.offset <= part.offset
    and part.offset + part.layout.size <= outer.offset + outer.layout.size

  if depth == route.size { return }
  above = route[..route.size - 1]
  part_is_inside_outer(c_type, whole, above, depth)
  part_is_in_place(c_type, whole, above)
}

proof fn members_are_in_order(placed: [Placed], earlier: Int, later: Int) {
  require has_abi_offsets(:struct, placed), 0 <= earlier < later < placed.size
  claim end_of(placed[earlier]) <= placed[later].offset

  if earlier < later - 1 { members_are_in_order(placed, earlier, later - 1) }
}

proof fn size_is_aligned(c_type: CType, layout: Layout) {
  require is_abi_layout(c_type, layout)
  claim layout.size % layout.alignment == 0

  if c_type is :array(element_type, length) and layout.inside is :elements(element) {
    size_is_aligned(element_type, element)
  }
}

// A route can be followed in two stages.
pub proof fn locate_in_stages(whole: Layout, first: [Int], rest: [Int]) {
  claim if locate(whole, first) is some(outer) and locate(outer.layout, rest) is some(inner) {
    locate(whole, first + rest) is some(part)
      and part.offset == outer.offset + inner.offset
      and part.layout == inner.layout
  }

  if rest.size > 0 { locate_in_stages(whole, first, rest[..rest.size - 1]) }
}
