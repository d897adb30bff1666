// A list of rules, with an index that finds the few that a family could match.
import ./families { Address, Family, Term, filled, fits }
import ./routing { Rule }
import ./segments { Segment }

pub type Rulebook { pub readonly rules: List<Rule>, groups: List<Group> }
  claim every group in @groups { is_indexed(@rules, group) }
  claim every index, rule in @rules {
    any group in @groups {
      group.size == rule.pattern.slots.size and group.members.has(index)
    }
  }

// The rules whose patterns have `size` segments, with literals at the same positions. Even a large
// site has only a few such shapes.
data Group { size: Size, members: List<Size>, columns: List<Column> }

// A group's rules, by the literal that they have at one position.
data Column { at: Size, by_literal: Map<Segment, List<Size>> }

spec fn is_indexed(rules: [Rule], group: Group) -> Bool {
  every column in group.columns {
    column.at < group.size and every index in group.members { is_listed(rules, index, column) }
  }
}

// True if the column lists the rule under every segment that the rule matches there.
spec fn is_listed(rules: [Rule], index: Size, column: Column) -> Bool {
  rules.get(index)?.pattern.slots.get(column.at) is some(slot) and every segment: Segment {
    if slot.contains(segment) {
      column.by_literal.get(segment) is some(listed) and listed.has(index)
    }
  }
}

pub fn Rulebook.new(take rules: List<Rule>) -> Rulebook {
  claim result.rules == old rules

  by_shape = List
    .filled_by(rules.size, index => Size(index))
    .group_by(index => rules[index].pattern.slots.map(slot => slot.sole_member() is none))
  groups = by_shape.map((shape, members) => Group(rules, shape.size, members))
  Rulebook { rules, groups }
}

fn Group.new(rules: [Rule], size: Size, members: [Size]) -> Group {
  claim result.size == size and result.members == members and is_indexed(rules, result)

  var columns = List<Column>()
  for at in 0..size {
    if column_at(rules, members, at) is some(column) { columns.push(column) }
  }

  Group { size, members, columns }
}

// Returns none unless all of the members have a literal there.
fn column_at(rules: [Rule], members: [Size], at: Size) -> Column? {
  claim if result is some(column) {
    column.at == at and every index in members { is_listed(rules, index, column) }
  }

  var column = Column { at, by_literal: Map() }
  for index in members {
    literal = try rules[index].pattern.slots[at].sole_member()
    column.by_literal.get_or_insert(literal, []).push(index)
  }

  column
}

// True if the list has every rule that matches a member once the form has rewritten it.
pub spec fn has_all_matches(rules: [Rule], family: Family, form: [Term], listed: [Size]) -> Bool {
  every address: Address {
    every index, rule in rules {
      if family.contains(address) and rule.pattern.contains(filled(form, address)) {
        listed.has(index)
      }
    }
  }
}

// Returns, in order, the rules that the family has to be tried against.
pub fn Rulebook.candidates(self, family: Family, form: [Term]) -> List<Size> {
  claim result.is_sorted() and has_all_matches(@rules, family, form, result)

  var found = List<Size>()
  for at, group in @groups {
    invariant every address: Address {
      every done in @groups[..at] {
        every index in done.members {
          if done.size == form.size
              and family.contains(address)
              and @rules.get(index) is some(rule)
              and rule.pattern.contains(filled(form, address)) {
            found.has(index)
          }
        }
      }
    }

    if group.size == form.size { found.extend(group.candidates(family, form)) }
  }

  found.sort()
  found
}

// Each segment that's known rules some members out, and this goes by the one that rules out most.
fn Group.candidates(self, family: Family, form: [Term]) -> [Size] {
  var fewest = @members[..]
  for column in @columns {
    :fixed(segment) = family.resolve(form[column.at]) else continue
    listed = column.by_literal.get(segment) else return []
    if listed.size < fewest.size { fewest = listed[..] }
  }

  fewest
}
