// What the System V ABI requires of a layout. This is only for claims, and is written from the
// ABI's words, so it calls none of the code that it judges.
import ./c_types { CType, Kind, Scalar }
import ./layout { Layout, Placed }

pub spec fn is_abi_layout(c_type: CType, layout: Layout) -> Bool {
  match c_type {
    :scalar(scalar) => layout.size == scalar_size(scalar) and layout.alignment == layout.size
    :array(element_type, length) => layout.inside is :elements(element)
      and is_abi_layout(element_type, element)
      and layout.size == element.size * length
      and layout.alignment == element.alignment
    :record(kind, members) => layout.inside is :members(placed)
      and placed.size == members.size
      and (every at in 0..members.size { is_abi_layout(members[at].c_type, placed[at].layout) })
      and has_abi_offsets(kind, placed)
      and has_abi_alignment(placed, layout.alignment)
      and has_abi_size(placed, layout.alignment, layout.size)
  }
}

spec fn scalar_size(scalar: Scalar) -> Int {
  match scalar {
    :char => 1
    :short => 2
    :int | :float => 4
    :long | :double | :pointer => 8
  }
}

// A union's members are all at 0. Each of a struct's is at the lowest aligned offset that's free.
pub spec fn has_abi_offsets(kind: Kind, placed: [Placed]) -> Bool {
  every at in 0..placed.size {
    if kind is :union or at == 0 {
      placed[at].offset == 0
    } else {
      is_next_multiple(placed[at].offset, end_of(placed[at - 1]), placed[at].layout.alignment)
    }
  }
}

// A record is aligned like its most strictly aligned member.
pub spec fn has_abi_alignment(placed: [Placed], alignment: Int) -> Bool {
  (every member in placed { member.layout.alignment <= alignment })
    and (alignment == 1 or any member in placed { member.layout.alignment == alignment })
}

// A record's size is the least multiple of its alignment that holds all of its members.
pub spec fn has_abi_size(placed: [Placed], alignment: Int, size: Int) -> Bool {
  (every member in placed { end_of(member) <= size })
    and (size == 0 or any member in placed { is_next_multiple(size, end_of(member), alignment) })
}

pub spec fn is_next_multiple(number: Int, from: Int, step: Int) -> Bool {
  step > 0 and number % step == 0 and from <= number < from + step
}

pub spec fn end_of(member: Placed) -> Int { member.offset + member.layout.size }
