import random
import server/scenarios { CommandResult, run_command, write_file }
import ./helpers { book_header, four_banks }
import ./main { expect_allotments, expect_refusal, one_order, run_book, with_tool }

fn read(body: Str) -> List<Line> { read_lines("{book_header}{body}", four_banks) }

fn refusal(file: [u8]) -> Text {
  _ = read_lines(file, four_banks) catch e { return "{e.line} {e.problem.name}" }
  "accepted"
}

test "each field reaches the instruction" {
  terms = Terms { amount: 65, yield_basis_points: 415 }
  instruction = Instruction {
    line: 2,
    round: 3,
    order_name: "X1",
    investor: "Elm Assurance",
    terms,
  }

  expect read("3,{each("A D", " d  A a")},X1,Elm Assurance,65,4.15{each("", "\n", "\r\n")}")
    == [Line { banks: Set.of([0, 3]), instruction }]
}

test "amount 0 withdraws, with or without a yield" {
  expect read("1,A,X1,Elm,1,1\n1,A,X1,Elm,0,{each("", "4.15")}")[1].instruction.terms is none
}

test "a spreadsheet's mark, quotes and empty rows are read, and every line is counted" {
  body = "\r\n1,A,X1,\"Fir, \"\"G\"\" & Cö\",1,1\r\n,,,\"\r\n\",,\r\n,,,,,\r\n \n\"2\",B,X2,Ivy,1,1\r\n\r\n"
  lines = read_lines("\u{feff}\"round\",banks,order,investor,amount,yield\r\n{body}", four_banks)
  expect lines.map(line => line.instruction.line) == [3, 8]
  expect lines[0].instruction.investor == "Fir, \"G\" & Cö"
}

test "a spreadsheet's file is allotted despite two cheats" with scenarios {
  with_tool(() => {
    file = "\u{feff}{book_header}1,A F G,X1,Hazel Savings,45,5\n\n2,E G,X2,Ivy Endowment,45,4.5\n"
    write_file("book.csv", file.replace("\n", "\r\n"))
    options = "--banks 7 --dishonest 2 --tactic equivocate --tactic replay --seed 5 --issue 60"
    stdout = """
      line,order,investor,status,allotted,yield
      2,X1,Hazel Savings,live,15,5.00
      4,X2,Ivy Endowment,live,45,5.00

      """
    expect run_command("--book book.csv --allotments {options}") == CommandResult { stdout }
  })
}

test "a file may repeat a bank or a withdrawal, and case matters only in an order" with scenarios {
  body = "1,a b A,X1,Elm,60,4\n,,,,,\n2,B,X1,Elm,0,\n3,c,X1,Elm,0,4.5\n3,C,x1,Elm,20,0"
  with_tool(() => expect_allotments("", body, [
    "2,X1,Elm,replaced,0,",
    "4,X1,Elm,replaced,0,",
    "5,X1,Elm,withdrawn,0,",
    "6,x1,Elm,live,20,0.00",
  ]))
}

test "a file may have no instructions, but its first line is the header" {
  expect refusal(each(book_header, book_header.trim())) == "accepted"
  for file in [
    "",
    "\u{feff}",
    "\n{book_header}",
    "\n\"",
    "1,A,X1,Elm,1,1\n",
    book_header.upper_ascii(),
    "banks,round,order,investor,amount,yield\n",
    "{book_header.trim()},note\n",
  ] {
    expect refusal(file) == "1 wrong_header"
  }
}

// The line after it is wrong too.
fn refusal_of_third(line: Str) -> Text { refusal("{book_header}1,A,X1,Elm,1,1\n{line}\n\"") }

test refusal_of_third {
  "4294967295,A,X1,Elm,4294967295,99.99" => "4 not_csv"
  "1,A,X2,E\"l\"m,1,1"                   => "3 not_csv"
  "1,A,X2,Elm,0"                         => "3 wrong_size"
  "1,A,X2,Elm,1,1,"                      => "3 wrong_size"
  "0,A,X2,Elm,1,1"                       => "3 bad_round"
  "1, ,X2,Elm,1,1"                       => "3 no_banks"
  "1,A E,X2,Elm,1,1"                     => "3 unknown_bank"
  "1,AB,X2,Elm,1,1"                      => "3 unknown_bank"
  "1,A,,Elm,1,1"                         => "3 no_order"
  "1,A,X2, ,1,1"                         => "3 no_investor"
  "1,A,X2,Elm,1,"                        => "3 bad_yield"
  "1,A,X1,Ivy,1,1"                       => "3 changed_investor"
  "1,A,X1,Ivy,0,"                        => "3 changed_investor"
  "1,A,x1,Elm,0,4"                       => "3 unknown_order"
  "9,A,X2,Elm,0,\n1,A,X2,Elm,1,1"        => "3 unknown_order"
  "1,A,X1,Elm,0,\n1,A,X1,Elm,0,"         => "5 not_csv"
}

test "a file that's missing or wrong is refused, at its first bad line" with scenarios {
  with_tool(() => {
    expect_refusal(run_command("--book missing.csv"), 2, "missing.csv")
    body = "{one_order}\n2,B,X1,Birch Life,65,4.15\n2,E,X2,Birch Life,10,4.125"
    expect_refusal(run_book("", body), 2, "line 3:")
  })
}

test "an order can't begin or end with a space or a tab, even in quotes" {
  (pad, quote) = (each(" ", "\t"), each("", "\""))
  for order in ["{pad}X1", "X1{pad}", "{pad}X2{pad}"] {
    expect refusal_of_third("2,A,{quote}{order}{quote},Elm,0,") == "3 padded_order"
  }

  expect refusal_of_third("2,A,{quote}{pad}{quote},Elm,0,") == "3 no_order"
}

// Unicode's White_Space, the zero-width space and the byte-order mark.
fn is_unseen(code: Int) -> Bool {
  code is 0x09..=0x0d | 0x20 | 0x85 | 0xa0 | 0x1680 | 0x2000..=0x200b | 0x2028 | 0x2029 | 0x202f
    | 0x205f | 0x3000 | 0xfeff
}

test "an order is refused just when it begins or ends with an unseen space" {
  for code in 0..=0xffff {
    char = Char.of(u32(code)) else continue
    escaped = "{char}".replace(`"`, `""`)
    for order in ["{escaped}X1", "X1{escaped}"] {
      expect (refusal("{book_header}1,A,\"{order}\",Elm,1,1") != "accepted") == is_unseen(code)
    }
  }
}

test "a withdrawal with a stray space is refused, so its order isn't left live" with scenarios {
  body = "1,A,X1,Elm Assurance,60,4.15\n2,A,X1 ,Elm Assurance,0,"
  with_tool(() => expect_refusal(run_book("--allotments", body), 2, "line 3: the order begins or"))
}

test "a mistyped withdrawal, or an order with an unseen space, is refused" with scenarios {
  typo = each("x1,Elm,0,", "x1,Elm,0,\n3,A,x1,Elm,20,4", "X1\u{a0},Elm,0,", "X1\u{a0},Elm,70,4")
  with_tool(
    () => expect_refusal(run_book("--allotments", "1,A,X1,Elm,60,4\n2,A,{typo}"), 2, "line 3:")
  )
}

test "an order with no space at either end is read just as it's written" {
  order = each("x1", "X 1", "X\t1", "Xà")
  lines = read("1,A,X1,Elm,1,1\n1,A,{order}, Ivy ,1,1\n2,A,{order}, Ivy ,0,")
  expect lines[2].instruction
    == Instruction { line: 4, round: 2, order_name: order, investor: " Ivy ", terms: none }
}

test "rounds and amounts are plain whole numbers" {
  number = each("", "-1", "+1", "1.0", "1e3", " 1", "x", "4294967296", "99999999999999999999")
  expect refusal_of_third("{number},A,X2,Elm,1,1") == "3 bad_round"
  expect refusal_of_third("1,A,X2,Elm,{number},1") == "3 bad_amount"
}

test "a bad yield is refused, even on a withdrawal" {
  wrong = each("100", "4.125", "4.150", "-0", "+4", "4.-1", "4.", ".5", "4.1.", "4%", "1e1", " 4")
  expect refusal_of_third("1,A,X2,Elm,{each(0, 1)},{wrong}") == "3 bad_yield"
}

test "every yield is read exactly, with or without its last zeros" {
  for points in 0..10_000 {
    full = (F64(points) / 100.0).to_fixed(2)
    expect parse_yield(full) == u16(points)
    expect parse_yield(full.without_trailing_zeros()) == u16(points)
  }
}

test "text that isn't UTF-8 is refused in its turn" {
  expect refusal(concat([book_header, "\n1,A,X1,Caf", [0xe9], ",1,1\n"])) == "3 not_utf8"
  expect refusal(concat([book_header, "0\n1,A,X1,Caf", [0xe9], ",1,1\n"])) == "2 wrong_size"
}

test "whatever follows a good line, the error isn't put on that one" (rest: List<u8>) {
  said = refusal(concat([book_header, "1,A,X1,Elm,1,1\n", rest]))
  expect not said.starts_with("1 ") and not said.starts_with("2 ")
}

test "whatever quotes stray into a file, each line is read or refused as it is alone" (seed: Int) {
  var rng = random.new(seed), body = "", first_bad: Int? = none
  column = each(0..6)
  for line in 2..6 {
    var fields: List<Text> = ["1", "A", "X{line}", "Elm", "{line}", "4"]
    field = fields[column]
    typed: List<Text> = [field, field, "\"{field}\"", "\"", "\"{field}", "{field}\""]
    fields[column] = typed[rng.below(typed.size)]
    text = "{fields.join(",")}\n"
    if first_bad is none and refusal(book_header + text) != "accepted" { first_bad = line }
    body += text
  }

  match first_bad {
    some(line) => expect refusal(book_header + body).starts_with("{line} ")
    none => expect read(body).map(given => given.instruction.amount()) == [2, 3, 4, 5]
  }
}

test "no field may hold a line break" {
  var fields: List<Text> = ["1", "A", "X2", "Elm", "1", "4"]
  edit field = fields[each(0..6)]
  field = "\"{field}{each("\n", "\r", "\r\n")}{field}\""
  expect refusal_of_third(fields.join(",")) == "3 line_break"
}

test "two ditto marks are refused, so they don't swallow the orders between them" with scenarios {
  body = """
    1,A,X1,Elm,100,4
    1,A,X2,",50,4.1
    1,A,X3,Birch,80,4
    1,A,X4,",20,4.5
    """
  with_tool(() => expect_refusal(run_book("--allotments", body), 2, "line 3:"))
}
