// Works out where each part of a C type is in memory, under the real rules or mistaken ones.
import ./abi
import ./c_types { CType, Kind }
import ./rules { Rules }

pub type Alignment = Int where it == 1 or it == 2 or it == 4 or it == 8

pub data Layout { size: Size, alignment: Alignment, inside: Inside }
pub type Inside = nothing | elements(Layout) | members(List<Placed>)

// A member's layout, and its offset from the start of the record that declares it.
pub data Placed { offset: Size, layout: Layout }

// A part's offset from the start of the whole variable, and its size and alignment.
pub data Span { offset: Size, size: Size, alignment: Alignment }

pub fn lay_out(c_type: CType, rules: Rules) -> Layout {
  claim if rules is :real { abi.is_abi_layout(c_type, result) }

  match c_type {
    :scalar(scalar) => {
      size = if rules.has(:four_byte_words) and scalar is :long | :pointer {
        4
      } else {
        scalar.size
      }

      Layout { size, alignment: size, inside: :nothing }
    }
    :array(element_type, length) => {
      element = lay_out(element_type, rules)
      Layout {
        size: element.size * length,
        alignment: element.alignment,
        inside: :elements(element),
      }
    }
    :record(kind, members) => {
      arrange(kind, members.map(member => lay_out(member.c_type, rules)), rules)
    }
  }
}

fn arrange(kind: Kind, members: [Layout], rules: Rules) -> Layout {
  claim result.inside is :members(all)
    and all.size == members.size
    and every at in 0..members.size { all[at].layout == members[at] }
  claim if rules is :real and result.inside is :members(all) {
    abi.has_abi_offsets(kind, all)
      and abi.has_abi_alignment(all, result.alignment)
      and abi.has_abi_size(all, result.alignment, result.size)
  }

  overlaps = kind is :union and not rules.has(:union_as_struct)
  var placed = members.map(member => Placed { offset: 0, layout: member })
  var end: Size = 0
  for done, at in placing_order(members, rules) {
    invariant placed.size == members.size
    invariant if rules is :real {
      abi.has_abi_offsets(kind, placed[..done])
        and (every i in 0..done { abi.end_of(placed[i]) <= end })
        and (end == 0 or any i in 0..done { abi.end_of(placed[i]) == end })
        and if kind is :struct {
          end == if done == 0 { 0 } else { abi.end_of(placed[done - 1]) }
        }
    }

    offset = if overlaps { 0 } else { end.round_up(member_alignment(members, at, rules)) }
    placed[at].offset = offset
    end = max(end, offset + members[at].size)
  }

  alignment = record_alignment(members, rules)
  Layout { size: padded_size(end, alignment, rules), alignment, inside: :members(placed) }
}

fn placing_order(members: [Layout], rules: Rules) -> List<Int> {
  claim if rules is :real {
    result.size == members.size and every at in 0..members.size { result[at] == at }
  }

  var order = List.filled_by(members.size, at => at)
  if rules.has(:reordered) { order.sort_by(at => -members[at].alignment) }
  order
}

fn member_alignment(members: [Layout], at: Size, rules: Rules) -> Alignment {
  member = members[at]
  if rules.has(:no_padding) { return 1 }
  if rules.has(:all_aligned_to_eight) { return 8 }
  if rules.has(:aligned_to_size) { return alignment_of_scalar_holding(member.size) }

  alignment = if rules.has(:all_as_most_aligned) {
    members.map(each => each.alignment).max() else panic("the record has this member")
  } else {
    member.alignment
  }

  if rules.has(:aligned_to_four) { min(alignment, 4) } else { alignment }
}

table alignment_of_scalar_holding(size: Size) -> Alignment {
  0..=1 => 1
  2     => 2
  3..=4 => 4
  else  => 8
}

fn record_alignment(members: [Layout], rules: Rules) -> Alignment {
  claim if rules is :real {
    (every member in members { member.alignment <= result })
      and (result == 1 or any member in members { member.alignment == result })
  }

  if rules.has(:aligned_as_first) and not members.is_empty() {
    return member_alignment(members, 0, rules)
  }

  var alignment: Alignment = 1
  for at in 0..members.size {
    alignment = max(alignment, member_alignment(members, at, rules))
  }

  alignment
}

fn padded_size(end: Size, alignment: Alignment, rules: Rules) -> Size {
  if rules.has(:no_trailing_padding) { return end }
  end.round_up(if rules.has(:rounded_to_eight) { 8 } else { alignment })
}

// Finds a part by its route, which has to come from the type that was laid out.
pub fn Layout.find(self, route: [Size]) -> Span {
  claim abi.locate(self, route) is some(part)
    and result.offset == part.offset
    and result.size == part.layout.size
    and result.alignment == part.layout.alignment

  [step, ..] = route else return Span { offset: 0, size: @size, alignment: @alignment }
  proof abi.locate_in_stages(self, [step], route[1..])
  match @inside {
    :nothing => panic("a route can't enter a scalar")
    :elements(element) => element.find(route[1..]).moved_by(step * element.size)
    :members(members) => members[step].layout.find(route[1..]).moved_by(members[step].offset)
  }
}

fn Span.moved_by(self, distance: Size) -> Span { Span { ..self, offset: @offset + distance } }

pub fn Span.end(self) -> Size { @offset + @size }
