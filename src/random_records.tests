// Records such as a student's file may have, including shapes that the tutor never makes up: a
// union at the top, a lone member, long names, long arrays of records and no padding at all.
import random { Rng }
import ./c_types { CType, Definition, Kind, Member, Scalar }

pub fn random_definitions(seed: Int, count: Size, most_members: Int = 4) -> List<Definition> {
  var rng = random.new(seed)
  List.filled_by(count, at => Definition {
    name: "r{at}",
    record: random_record(edit rng, 2, most_members),
  })
}

fn random_record(edit rng: Rng, depth: Int, most_members: Int = 4) -> CType {
  kind: Kind = if rng.chance(0.3) { :union } else { :struct }
  :record(
    kind,
    List.filled_by(rng.between(1, most_members), at => random_member(edit rng, at, depth)),
  )
}

fn random_member(edit rng: Rng, at: Int, depth: Int) -> Member {
  name = "{"m".repeat(if rng.chance(0.1) { rng.between(2, 30) } else { 1 })}{at}"
  var c_type = if depth > 0 and rng.chance(0.3) {
    random_record(edit rng, depth - 1)
  } else {
    CType.scalar(Scalar.all[rng.below(Scalar.all.size)])
  }

  for longest in [6, 2] {
    if rng.chance(0.25) { c_type = :array(c_type, rng.between(1, longest)) }
  }

  Member { name, c_type }
}
