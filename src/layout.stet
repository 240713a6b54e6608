// Works out where each part of a C type is in memory.
import ./c_types { CType, Kind }

pub type Alignment = Int where it == 1 or it == 2 or it == 4 or it == 8

pub data Layout { size: Size, alignment: Alignment, inside: Inside }
pub type Inside = nothing | elements(Layout) | members(List<Placed>)

// A member's layout, and its offset from the start of the record that declares it.
pub data Placed { offset: Size, layout: Layout }

// A part's offset from the start of the whole variable, and its size and alignment.
pub data Span { offset: Size, size: Size, alignment: Alignment }

pub fn lay_out(c_type: CType) -> Layout {
  match c_type {
    :scalar(scalar) => Layout { size: scalar.size, alignment: scalar.size, inside: :nothing }
    :array(element_type, length) => {
      element = lay_out(element_type)
      Layout {
        size: element.size * length,
        alignment: element.alignment,
        inside: :elements(element),
      }
    }
    :record(kind, members) => arrange(kind, members.map(member => lay_out(member.c_type)))
  }
}

fn arrange(kind: Kind, members: [Layout]) -> Layout {
  var placed = List<Placed>()
  var end: Size = 0
  var alignment: Alignment = 1
  for member in members {
    offset = if kind is :union { 0 } else { end.round_up(member.alignment) }
    placed.push(Placed { offset, layout: member })
    end = max(end, offset + member.size)
    alignment = max(alignment, member.alignment)
  }

  Layout { size: end.round_up(alignment), alignment, inside: :members(placed) }
}

// Finds a part by its route, which has to come from the type that was laid out.
pub fn Layout.find(self, route: [Size]) -> Span {
  [step, ..] = route else return Span { offset: 0, size: @size, alignment: @alignment }
  match @inside {
    :nothing => panic("a route can't enter a scalar")
    :elements(element) => element.find(route[1..]).moved_by(step * element.size)
    :members(members) => members[step].layout.find(route[1..]).moved_by(members[step].offset)
  }
}

fn Span.moved_by(self, distance: Size) -> Span { Span { ..self, offset: @offset + distance } }

pub fn Span.end(self) -> Size { @offset + @size }
