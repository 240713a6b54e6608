// What the System V ABI requires of a layout. This is only for claims, and is written from the
// ABI's words, so it calls none of the code that it judges.
import ./c_types { CType, Kind, Scalar }
import ./exercise { Answer, Question, Store }
import ./layout { Layout, Placed }

part proofs/abi

pub spec fn is_abi_layout(c_type: CType, layout: Layout) -> Bool {
  match c_type {
    :scalar(scalar) => layout.size == scalar_size(scalar) and layout.alignment == layout.size
    :array(element_type, length) => layout.inside is :elements(element)
      and is_abi_layout(element_type, element)
      and layout.size == element.size * length
      and layout.alignment == element.alignment
    :record(kind, members) => layout.inside is :members(placed)
      and placed.size == members.size
      and (every at in 0..members.size { is_abi_layout(members[at].c_type, placed[at].layout) })
      and has_abi_offsets(kind, placed)
      and has_abi_alignment(placed, layout.alignment)
      and has_abi_size(placed, layout.alignment, layout.size)
  }
}

spec fn scalar_size(scalar: Scalar) -> Int {
  match scalar {
    :bool | :char => 1
    :short => 2
    :int | :float => 4
    :long | :long_long | :double | :pointer => 8
  }
}

// A union's members are all at 0. Each of a struct's is at the lowest aligned offset that's free.
pub spec fn has_abi_offsets(kind: Kind, placed: [Placed]) -> Bool {
  every at in 0..placed.size {
    if kind is :union or at == 0 {
      placed[at].offset == 0
    } else {
      is_next_multiple(placed[at].offset, end_of(placed[at - 1]), placed[at].layout.alignment)
    }
  }
}

// A record is aligned like its most strictly aligned member.
pub spec fn has_abi_alignment(placed: [Placed], alignment: Int) -> Bool {
  (every member in placed { member.layout.alignment <= alignment })
    and (alignment == 1 or any member in placed { member.layout.alignment == alignment })
}

// A record's size is the least multiple of its alignment that holds all of its members.
pub spec fn has_abi_size(placed: [Placed], alignment: Int, size: Int) -> Bool {
  (every member in placed { end_of(member) <= size })
    and (size == 0 or any member in placed { is_next_multiple(size, end_of(member), alignment) })
}

pub spec fn is_next_multiple(number: Int, from: Int, step: Int) -> Bool {
  step > 0 and number % step == 0 and from <= number < from + step
}

pub spec fn end_of(member: Placed) -> Int { member.offset + member.layout.size }

// The type of the part that a route leads to, or none if C has no such member or element.
pub spec fn type_at(whole: CType, route: [Int]) -> CType? {
  step = route.last() else return whole
  match try type_at(whole, route[..route.size - 1]) {
    :array(element, length) if 0 <= step < length => element
    :record(_, members) if 0 <= step < members.size => members[step].c_type
    else => none
  }
}

// A part's layout, and its offset from the start of the whole variable.
pub spec data Located { offset: Int, layout: Layout }

// As C defines them, `p[i]` is i elements past `p`, and `p.m` is m's own offset past `p`.
pub spec fn locate(whole: Layout, route: [Int]) -> Located? {
  claim if result is some(part) { part.offset >= 0 }

  step = route.last() else return Located { offset: 0, layout: whole }
  outer = try locate(whole, route[..route.size - 1])
  match outer.layout.inside {
    :elements(element) if 0 <= step => {
      Located { offset: outer.offset + step * element.size, layout: element }
    }
    :members(placed) if 0 <= step < placed.size => {
      Located { offset: outer.offset + placed[step].offset, layout: placed[step].layout }
    }
    else => none
  }
}

// `whole` is the layout of the variable that the question is about.
pub spec fn is_answer(answer: Answer, question: Question, whole: Layout) -> Bool {
  match question {
    :offset_of(part) => answer is :number(offset) and locate(whole, part.route)?.offset == offset
    :size_of(part) => answer is :number(size)
      and locate(whole, part.route) is some(found)
      and found.layout.size == size
    :total_size => answer == :number(whole.size)
    :contents(stores) => answer is :bytes(bytes) and is_memory_after(bytes, stores, whole)
  }
}

pub spec fn is_memory_after(bytes: [u8], stores: [Store], whole: Layout) -> Bool {
  bytes.size == whole.size and every at, byte in bytes { byte == byte_after(stores, whole, at) }
}

// A byte is zero until it's assigned, and then comes from the last value that covered it. A value's
// least significant byte has the lowest address.
spec fn byte_after(stores: [Store], whole: Layout, at: Int) -> Int {
  store = stores.last() else return 0
  if locate(whole, store.part.route) is some(part) and 0 <= at - part.offset < part.layout.size {
    Int(store.value) / pow256(at - part.offset) % 256
  } else {
    byte_after(stores[..stores.size - 1], whole, at)
  }
}
