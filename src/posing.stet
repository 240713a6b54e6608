// What makes a question mean to a reader of C what it means to the tutor. This is only for claims.
import ./abi { type_at }
import ./c_types { CType, Part }
import ./exercise { Question, Store }

pub spec fn are_well_posed(questions: [Question], record: CType) -> Bool {
  every question in questions {
    match question {
      :offset_of(part) | :size_of(part) => is_part_of(part, record)
      :total_size => true
      :contents(stores) => every store in stores { is_part_of(store.part, record) and fits(store) }
    }
  }
}

// The student sees a part's name and is marked by its route, so both have to lead to the same
// place.
pub spec fn is_part_of(part: Part, record: CType) -> Bool {
  type_at(record, part.route) == part.c_type and part.name.bytes == name_at(record, part.route)
}

spec fn name_at(record: CType, route: [Int]) -> [u8] {
  step = route.last() else return []
  above = route[..route.size - 1]
  match type_at(record, above) {
    some(:record(_, members)) if 0 <= step < members.size => {
      if above.size == 0 {
        members[step].name
      } else {
        name_at(record, above) + "." + members[step].name
      }
    }
    else => name_at(record, above) + "[" + signed_decimal(step) + "]"
  }
}

// C stores the value unchanged, because it goes in a signed integer that can hold it.
pub spec fn fits(store: Store) -> Bool {
  match store.part.c_type {
    :scalar(:char) => store.value <= 0x7f
    :scalar(:short) => store.value <= 0x7fff
    :scalar(:int | :long | :long_long) => store.value <= 0x7fff_ffff
    else => false
  }
}
