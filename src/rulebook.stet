// A list of rules, with an index that finds the few that a family could match.
import ./families { Address, Family, Term, filled, fits }
import ./marks { Marks }
import ./routing { Rule }
import ./segments { Segment, Segments }

pub type Rulebook { pub readonly rules: List<Rule>, groups: List<Group>, marks: Marks }
  claim every rule in @rules {
    every slot in rule.pattern.slots { @marks.outline(slot) }
  }

  claim every group in @groups { is_indexed(@rules, group) }
  claim every index, rule in @rules {
    any group in @groups {
      group.size == rule.pattern.slots.size and group.members.has(index)
    }
  }

// The rules whose patterns have `size` segments, with literals at the same positions. Even a large
// site has only a few such shapes.
data Group { size: Size, members: List<Size>, columns: List<Column> }

// A group's rules, by the literal that they have at one position.
data Column { at: Size, literals: Segments, by_literal: Map<Segment, List<Size>> }

spec fn is_indexed(rules: [Rule], group: Group) -> Bool {
  every column in group.columns {
    column.at < group.size and every index in group.members { is_listed(rules, index, column) }
  }
}

// True if the column lists the rule under every segment that the rule matches there.
spec fn is_listed(rules: [Rule], index: Size, column: Column) -> Bool {
  rules.get(index)?.pattern.slots.get(column.at) is some(slot) and every segment: Segment {
    if slot.contains(segment) { column.lists(index, segment) }
  }
}

spec fn Column.lists(self, index: Size, segment: Int) -> Bool {
  @literals.contains(segment) and @by_literal.get(segment) is some(listed) and listed.has(index)
}

// True if each column lists the rule under the address's segment.
spec fn Group.files_under(self, index: Size, address: [Int]) -> Bool {
  every column in @columns {
    address.get(column.at) is some(segment) and column.lists(index, segment)
  }
}

pub fn Rulebook.new(take rules: List<Rule>) -> Rulebook {
  claim result.rules == old rules

  by_shape = List
    .filled_by(rules.size, index => Size(index))
    .group_by(index => rules[index].pattern.slots.map(slot => slot.sole_member() is none))
  groups = by_shape.map((shape, members) => Group(rules, shape.size, members))
  marks = Marks(rules.flat_map(rule => rule.pattern.slots))
  Rulebook { rules, groups, marks }
}

fn Group.new(rules: [Rule], size: Size, members: [Size]) -> Group {
  claim result.size == size and result.members == members and is_indexed(rules, result)

  var columns = List<Column>()
  for at in 0..size {
    if column_at(rules, members, at) is some(column) { columns.push(column) }
  }

  Group { size, members, columns }
}

// Returns none unless all of the members have a literal there.
fn column_at(rules: [Rule], members: [Size], at: Size) -> Column? {
  claim if result is some(column) {
    column.at == at and every index in members { is_listed(rules, index, column) }
  }

  var by_literal = Map<Segment, List<Size>>()
  for done, index in members {
    invariant every each in members[..done] {
      rules.get(each)?.pattern.slots.get(at) is some(slot) and every segment: Segment {
        if slot.contains(segment) { by_literal.get(segment) is some(listed) and listed.has(each) }
      }
    }

    literal = try rules[index].pattern.slots[at].sole_member()
    by_literal.get_or_insert(literal, []).push(index)
  }

  literals = segments.union(members.map(index => rules[index].pattern.slots[at]))
  Column { at, literals, by_literal }
}

// True if the list has every rule that matches a member once the form has rewritten it.
pub spec fn has_all_matches(rules: [Rule], family: Family, form: [Term], listed: [Size]) -> Bool {
  every address: Address {
    every index, rule in rules {
      if family.contains(address) and rule.pattern.contains(filled(form, address)) {
        listed.has(index)
      }
    }
  }
}

// Returns, in order, the rules that the family has to be tried against.
pub fn Rulebook.candidates(self, family: Family, form: [Term]) -> List<Size> {
  claim result.is_sorted() and has_all_matches(@rules, family, form, result)

  var found = List<Size>()
  for at, group in @groups {
    invariant every address: Address {
      every done in @groups[..at] {
        every index in done.members {
          if done.size == form.size
              and family.contains(address)
              and @rules.get(index) is some(rule)
              and rule.pattern.contains(filled(form, address)) {
            found.has(index)
          }
        }
      }
    }

    if group.size == form.size { found.append(group.candidates(family, form)) }
  }

  found.sort()
  found
}

// Each segment that's known rules some members out, and this goes by the one that rules out most.
fn Group.candidates(self, family: Family, form: [Term]) -> List<Size> {
  claim every address: Address {
    every index in @members {
      if family.contains(address) and @files_under(index, filled(form, address)) {
        result.has(index)
      }
    }
  }

  var fewest = @members[..]
  for column in @columns {
    :fixed(segment) = family.resolve(form[column.at]) else continue
    listed = column.by_literal.get(segment) else return []
    if listed.size < fewest.size { fewest = listed[..] }
  }

  if fewest.size <= few_rules { return fewest }

  // So does a slot's list of exceptions, which may be thousands long.
  for column in @columns {
    :slot(at) = family.resolve(form[column.at]) else continue
    if column.literals.is_plainly_in(family.slots[at]) { continue }
    listed = column.listed_under(family.slots[at])
    if listed.size < fewest.size { return listed }
  }

  fewest
}

// It's quicker to try this many rules than to go through a long list of exceptions.
const few_rules = 100

fn Column.listed_under(self, set: Segments) -> List<Size> {
  claim every segment: Segment {
    every index: Size {
      if set.contains(segment) and @lists(index, segment) { result.has(index) }
    }
  }

  shared = @literals.intersection(set) else return []
  shared.members().flat_map(literal => @by_literal[literal])
}

pub spec fn is_alike(rules: [Rule], one: Int, other: Int) -> Bool {
  every rule in rules {
    every slot in rule.pattern.slots { slot.contains(one) == slot.contains(other) }
  }
}

// True if no pattern can tell the two segments apart. It can wrongly say no.
pub fn Rulebook.treats_alike(self, one: Segment, other: Segment) -> Bool {
  claim if result { is_alike(@rules, one, other) }

  not @marks.separate(one, other)
}
