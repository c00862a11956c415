// The banks that share a book, and the numbers that follow from how many there are.

// Banks are numbered from 0, and shown as letters.
pub type BankId = Int
pub type BankCount = Int where 1 <= it <= 65_535
pub type RoundCount = Int where 1 <= it <= 4_294_967_295

// A place in the graph. Each bank has one in every round, and rounds count from 1.
pub data Slot { round: Int, author: BankId }

pub data Committee { size: BankCount }

pub fn Committee.has(self, bank: BankId) -> Bool { 0 <= bank < @size }

pub spec fn Committee.banks(self) -> List<Int> { range_list(0, @size) }

pub fn Committee.count(self, passes: fn(BankId) -> Bool) -> Int {
  claim result == @banks().count(bank => passes(bank))

  var count = 0
  for bank in 0..@size {
    if passes(bank) { count += 1 }
  }

  count
}

// The most dishonest banks that are still fewer than a third.
pub fn Committee.tolerated(self) -> Int {
  claim 3 * result < @size <= 3 * (result + 1)

  (@size - 1) / 3
}

// How many signatures certify a batch, and how many of the previous round's batches it points to.
pub fn Committee.quorum(self) -> Int {
  // The honest banks can make a quorum by themselves.
  claim result <= @size - @tolerated()

  // It takes more than two thirds of the banks.
  claim 3 * result > 2 * @size

  // Two quorums share more banks than can be dishonest.
  claim 2 * result - @size > @tolerated()

  @size - @tolerated()
}

// How many of the next round's batches have to point to an anchor for it to commit.
pub fn Committee.votes_needed(self) -> Int {
  // Every quorum includes one of the voters.
  claim result + @quorum() > @size

  // A third of the banks are always enough.
  claim 3 * (result - 1) < @size

  @tolerated() + 1
}

pub fn has_anchor(round: Int) -> Bool { round >= 2 and round % 2 == 0 }

// The anchor of a round that has one. The banks take turns.
pub fn Committee.anchor(self, round: Int) -> Slot {
  claim result.round == round and @has(result.author)

  Slot { round, author: (round / 2 - 1).floor_mod(@size) }
}

pub fn Committee.is_anchor(self, slot: Slot) -> Bool {
  has_anchor(slot.round) and slot == @anchor(slot.round)
}

// Names run from A to Z, and then from AA on, as a spreadsheet's columns do.
pub fn bank_name(bank: BankId) -> Text {
  require bank >= 0

  letter = Char(u8('A' + bank % 26))
  if bank < 26 { "{letter}" } else { "{bank_name(bank / 26 - 1)}{letter}" }
}

pub fn Committee.names(self) -> List<Text> { List.filled_by(@size, bank_name) }

pub fn Slot.name(self) -> Text { "{bank_name(@author)}{@round}" }
