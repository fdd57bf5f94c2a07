// Each names earlier sets by how many steps ago they were made.
type Step = adding(u8, u8) | without(u8, u8) | union(u8, u8) | difference(u8, u8)

data Made { id: SetId, model: Set<Size> }

fn recent(made: [Made], age: u8) -> Made { made[made.size - 1 - age % min(made.size, 6)] }

test "every set that's made has the members of a plain one, and keeps them" (steps: List<Step>) {
  spacing = each(1, 23, 4096)
  var sets = Sets(), made: List<Made> = [Made { id: empty, model: Set() }]
  for step in List.filled_by(40, n => Step.adding(0, u8(6 * n))) + steps {
    (:adding(age, n) | :without(age, n) | :union(age, n) | :difference(age, n)) = step
    (a, b, number) = (recent(made, age), recent(made, n), Size(n * spacing))
    single = Set.of([number])
    made.push(match step {
      :adding(_, _) => Made { id: sets.adding(a.id, number), model: a.model.union(single) }
      :without(_, _) => Made { id: sets.without(a.id, number), model: a.model.difference(single) }
      :union(_, _) => Made { id: sets.union(a.id, b.id), model: a.model.union(b.model) }
      :difference(_, _) => Made {
        id: sets.difference(a.id, b.id),
        model: a.model.difference(b.model),
      }
    })

    expect (sets.union(a.id, b.id) == a.id) == a.model.has_all(b.model)
    var visited = List<Size>()
    sets.each_except(a.id, b.id, member => visited.push(member))
    expect visited.sorted() == a.model.difference(b.model).keys().sorted()
  }

  for Made { id, model } in made {
    expect sets.members(id).sorted() == model.keys().sorted() and (id == empty) == model.is_empty()
    for n in 0..256 { expect sets.has(id, n * spacing) == model.has(n * spacing) }
    expect if sets.any_member(id) is some(member) { model.has(member) } else { model.is_empty() }
    found = sets.which_of(id, List.filled_by(64, n => Size(n * spacing)))
    for n in 0..64 { expect ((found >> n) % 2 == 1) == model.has(n * spacing) }
  }
}

test "a set that differs a little from a large one takes few nodes" {
  var sets = Sets(), large = empty
  for number in 0..65_536 { large = sets.adding(large, number) }
  size = sets.nodes.size
  smaller = sets.without(large, 777)
  expect sets.members(sets.difference(large, smaller)) == [777]
  expect sets.union(smaller, large) == large and sets.nodes.size - size < 16
}
