// Reads a desk's file of instructions.
import csv
import unicode
import ./committee { BankId, Committee, RoundCount }
import ./instruction { Instruction }
import ./terms { Millions, Terms }

const header: List<Text> = ["round", "banks", "order", "investor", "amount", "yield"]
const line_breaks = ascii_set("\n\r")

// An instruction, and the banks that are given it for their batches of its round.
pub data Line { banks: Set<BankId>, instruction: Instruction }

pub table Problem  | message: LogLine {
  not_utf8         | "the text isn't UTF-8"
  not_csv          | "a quote or a carriage return is out of place"
  wrong_header     | "the header has to be round,banks,order,investor,amount,yield"
  line_break       | "a field has a line break in it, so a quote may be out of place"
  wrong_size       | "there have to be six fields"
  bad_round        | "the round has to be a whole number from 1 to 4294967295"
  no_banks         | "no bank is named"
  unknown_bank     | "a bank is named that isn't in this run"
  no_order         | "the order is empty"
  padded_order     | "the order begins or ends with white space, which may be invisible"
  no_investor      | "the investor is empty"
  bad_amount       | "the amount has to be whole millions, from 0 to 4294967295"
  bad_yield        | "the yield has to be from 0 to 99.99, with two decimals at most"
  changed_investor | "an earlier line has this order under another investor"
  unknown_order    | "no earlier line has the order that this one withdraws"
}

pub data BadLine { line: Int, problem: Problem }

spec fn has_order(lines: [Line], order_name: Str) -> Bool {
  any line in lines { line.instruction.order_name == order_name }
}

spec fn withdrawals_have_orders(lines: [Line]) -> Bool {
  every at, line in lines {
    if line.instruction.terms is none { has_order(lines[..at], line.instruction.order_name) }
  }
}

// Fails at the first line that's wrong in any way.
pub fn read_lines(file: [u8], committee: Committee) -> List<Line> {
  claim if succeeds { withdrawals_have_orders(result) }

  var rows = csv.line_reader(','), at = 0
  rows.max_row_bytes = file.size
  if not (next_row(edit rows, first_line(file), edit at) and rows.row == header) {
    fail BadLine { line: 1, problem: :wrong_header }
  }

  bank_names = committee.names()
  var lines = List<Line>(), investors = Map<Text, Text>()
  while next_row(edit rows, file, edit at) {
    invariant every known, _ in investors { has_order(lines, known) }

    // A spreadsheet saves an empty row as a line of commas.
    if rows.row.all(field => field.is_blank()) { continue }

    line = parse_line(rows.line, rows.row, bank_names) catch problem {
      fail BadLine { line: rows.line, problem }
    }

    Instruction { order_name, investor, terms, .. } = line.instruction
    if terms is none and not investors.has(order_name) {
      fail BadLine { line: rows.line, problem: :unknown_order }
    }

    if investors.get_or_insert(order_name, investor) != investor {
      fail BadLine { line: rows.line, problem: :changed_investor }
    }

    lines.push(line)
  }

  lines
}

fn first_line(text: [u8]) -> [u8] { text.first_items(text.find_or_end('\n') + 1) }

// Reading bytes a line at a time lets an error name the line that isn't UTF-8.
fn next_row(edit rows: csv.LineReader, file: [u8], edit at: Int) -> Bool {
  while at < file.size or rows.is_mid_row() {
    line = first_line(file[at..])
    at += line.size
    step = if line.is_empty() { rows.end() } else { rows.add_line(line) }
    match step {
      :row => return true
      :need_input => {}
      :invalid(:invalid_utf8) => fail BadLine { line: rows.line, problem: :not_utf8 }
      :invalid(_) => fail BadLine { line: rows.line, problem: :not_csv }
    }
  }

  false
}

fn parse_line(line: Int, fields: [Text], bank_names: [Text]) -> Line {
  // Two stray quotes would otherwise make one field of all the lines between them.
  if fields.any(field => field.find_in(line_breaks) is not none) { fail Problem.line_break }

  [digits, names, order_name, investor, amount, percentage] = fields else fail Problem.wrong_size
  round = RoundCount.of(digits.to_u64() else fail Problem.bad_round) else fail Problem.bad_round
  banks =
    names.words().map(name => bank_names.find(name.upper_ascii()) else fail Problem.unknown_bank)
  if banks.is_empty() { fail Problem.no_banks }
  if order_name.is_blank() { fail Problem.no_order }
  if unicode.trim_where(order_name, is_padding) != order_name { fail Problem.padded_order }
  if investor.is_blank() { fail Problem.no_investor }

  terms = parse_terms(amount, percentage)
  Line {
    banks: Set.of(banks),
    instruction: Instruction { line, round, order_name, investor, terms },
  }
}

fn is_padding(char: Char) -> Bool { char.is_space() or char is '\u{200b}' | '\u{feff}' }

// Returns none for a withdrawal.
fn parse_terms(digits: Str, percentage: Str) -> Terms? {
  amount = u32.of(digits.to_u64() else fail Problem.bad_amount) else fail Problem.bad_amount
  if amount == 0 and percentage.is_empty() { return none }

  yield_basis_points = parse_yield(percentage) else fail Problem.bad_yield
  if amount == 0 { none } else { Terms { amount: Millions(amount), yield_basis_points } }
}

fn parse_yield(percentage: Str) -> u16? {
  (digits, after_point) = percentage.cut('.')
  whole = try digits.to_u64()
  decimals = after_point else "0"
  if whole > 99 or decimals.size > 2 { return none }

  fraction = try decimals.to_u64()
  u16(100 * whole + if decimals.size == 1 { 10 * fraction } else { fraction })
}
