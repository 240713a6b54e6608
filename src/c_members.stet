// Gathers the members of a record in a student's file, and keeps the record within its limits.
import ./c_scope { Scope, Type }
import ./c_tokens { Token }
import ./c_types { CType, Kind, Member }
import ./layout { lay_out }

const max_record_size = 65_536
const max_members = 100

// The members so far of the record that begins at `keyword`.
pub type Body { kind: Kind, keyword: Token, members: List<Member> = [] }

pub fn Body.new(kind: Kind, take keyword: Token) -> Body { Body { kind, keyword } }

pub fn Body.add(edit self, name: Token, declared: Type, scope: Scope) {
  if @members.any(earlier => earlier.name == name.text) {
    fail name.refusal("this {@kind.name} already has a member {name.text}")
  }

  member = scope.written_out(name.text, declared)
    else fail name.refusal("the type of {name.text} has no known size")
  @check_size(member.c_type)  // A huge member is caught before it can overflow the record's size.
  @members.push(member)

  so_far = CType.record(@kind, @members)
  @check_size(so_far)
  if member_count(so_far) > max_members {
    fail @keyword.refusal("this {@kind.name} has over {max_members} members when written out")
  }
}

pub fn Body.finish(take self) -> CType {
  if @members.is_empty() { fail @keyword.refusal("this {@kind.name} has no members") }
  :record(@kind, @members)
}

fn Body.check_size(self, c_type: CType) {
  if lay_out(c_type, :real).size > max_record_size {
    fail @keyword.refusal("this {@kind.name} is over {max_record_size.with_commas()} bytes")
  }
}

fn member_count(c_type: CType) -> Int {
  match c_type {
    :scalar(_) => 0
    :array(element, _) => member_count(element)
    :record(_, members) => members.sum(member => 1 + member_count(member.c_type))
  }
}
