// A closed book is final, so the desk is told of any allotment that its investor may not want.
import ./book_file { Line }
import ./instruction { Instruction }

// A line's warnings come in this order.
pub table Doubt | wording: Str {
  missed        | "was missed"
  later_round   | "has a later round"
}

// `line` is allotted `share` millions, and `other` is a line for the same order.
pub data Warning { line: Int, share: Int, other: Int, doubt: Doubt }

pub fn Warning.message(self) -> Text {
  "warning: line {@line} is allotted {@share}m, "
    + "but line {@other} for the same order {@doubt.wording}"
}

// A line below an allotted one was missed, or it would have replaced it.
fn doubt_raised(allotted: Instruction, other: Instruction) -> Doubt? {
  if other.line > allotted.line { return :missed }
  if other.round > allotted.round { :later_round } else { none }
}

// It's its order's last in the file, and none of that order's lines has a later round.
spec fn is_last_word(given: Instruction, lines: [Line]) -> Bool {
  every other in lines {
    if other.instruction.order_name == given.order_name {
      other.instruction.line <= given.line and other.instruction.round <= given.round
    }
  }
}

spec fn is_founded(warning: Warning, lines: [Line], shares: Map<Int, Int>) -> Bool {
  shares.get(warning.line) == warning.share and any given in lines {
    given.instruction.line == warning.line and any other in lines {
      other.instruction.line == warning.other
        and other.instruction.order_name == given.instruction.order_name
        and match warning.doubt {
          :missed => warning.other > warning.line
          :later_round => other.instruction.round > given.instruction.round
        }
    }
  }
}

// `shares` has just the lines that are allotted bonds.
pub fn find_warnings(lines: [Line], shares: Map<Int, Int>) -> List<Warning> {
  // No line is allotted bonds without a warning, unless it's its order's last word.
  claim every given in lines {
    if shares.has(given.instruction.line) and not is_last_word(given.instruction, lines) {
      any warning in result { warning.line == given.instruction.line }
    }
  }

  // Nor is there a false alarm.
  claim every warning in result { is_founded(warning, lines, shares) }

  places = places_of_allotted_orders(lines, shares)
  var warnings = List<Warning>()
  for given in lines {
    Instruction { line, order_name, .. } = given.instruction
    share = shares.get(line) else continue
    for doubt in Doubt.all {
      last = places[order_name].last_where(
        at => doubt_raised(given.instruction, lines[at].instruction) == doubt
      ) else continue
      warnings.push(Warning { line, share, other: lines[last].instruction.line, doubt })
    }
  }

  warnings
}

// For each order that's allotted bonds, the index of each of its lines.
fn places_of_allotted_orders(lines: [Line], shares: Map<Int, Int>) -> Map<Text, List<Int>> {
  claim every given in lines {
    if shares.has(given.instruction.line) { result.has(given.instruction.order_name) }
  }

  claim every at, given in lines {
    if result.get(given.instruction.order_name) is some(found) { found.has(at) }
  }

  claim every order_name, found in result {
    every at in found {
      lines.get(at) is some(given) and given.instruction.order_name == order_name
    }
  }

  var places = Map<Text, List<Int>>()
  for given in lines {
    if shares.has(given.instruction.line) { places[given.instruction.order_name] = [] }
  }

  for at, given in lines {
    if edit places.get(given.instruction.order_name) is some(found) { found.push(at) }
  }

  places
}
