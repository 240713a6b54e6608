// Short ways for tests to write C types and name their parts.
import ./c_types { CType, Kind, Member, Part }

pub fn char() -> CType { :scalar(:char) }
pub fn short() -> CType { :scalar(:short) }
pub fn int() -> CType { :scalar(:int) }
pub fn long() -> CType { :scalar(:long) }
pub fn double() -> CType { :scalar(:double) }
pub fn pointer() -> CType { :scalar(:pointer) }

// The members are named a, b, c and so on.
pub fn struct_of(types: [CType]) -> CType { record_of(:struct, types) }
pub fn union_of(types: [CType]) -> CType { record_of(:union, types) }

fn record_of(kind: Kind, types: [CType]) -> CType {
  :record(kind, List.filled_by(types.size, at => Member {
    name: "{Char(u8(97 + at))}",
    c_type: types[at],
  }))
}

pub fn part_of(record: CType, name: Str) -> Part {
  record.parts().first_where(part => part.name == name) else panic("no part is named {name}")
}
