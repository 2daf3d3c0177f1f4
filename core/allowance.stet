// Counts the unsaved blocks of each disk against one fixed allowance.
//
// Each disk has a guaranteed share, which is set aside whether or not the disk uses it. The rest is
// spare, and any disk may borrow it. Part of each guarantee is a reserve for small writes.
//
// This module alone decides whether a block fits. The estimates that divide the spare can only ask
// for less than it allows, so a bad estimate can't break the allowance or a guarantee.

// A page's number has to fit in a u32.
pub type Blocks = Int where 0 <= it < 1 << 32

// How much room a disk's waiting writers lack, and whether any of them is owed a small write.
pub data Shortage { blocks: Size = 0, is_owed: Bool = false }

// How many freed blocks go to such writers for each that refills the reserve, if any is owed. With
// fewer, many small writes get just a part in through the reserve and then wait, and each of those
// parts costs the disk a request.
const owed_weight = 8

pub type Account {
  pub readonly guaranteed: Blocks,
  pub readonly reserve: Blocks,
  // The blocks that the disk holds outside its reserve, and those inside it.
  pub readonly ordinary: Blocks = 0,
  pub readonly reserved: Blocks = 0,
  // How many of the next blocks to be freed are for waiting writers, and not for the reserve.
  due_to_waiting: Size = 0,
} where reserved <= reserve <= guaranteed

pub fn Account.held(self) -> Int { @ordinary + @reserved }

// The part of the guarantee that heavy writers may use.
pub fn Account.floor(self) -> Int { @guaranteed - @reserve }

// Whether all of the guarantee is in use, both the reserve and the rest, but for room that's kept.
pub spec fn Account.is_full(self, kept: Int) -> Bool {
  @reserved == @reserve and @ordinary + kept >= @floor()
}

// What no other disk can have: the guarantee, and whatever is borrowed beyond it.
fn Account.committed(self) -> Int { max(@ordinary, @floor()) + @reserve }

pub type Allowance {
  pub readonly total: Blocks,
  pub readonly accounts: List<Account>,
  uncommitted: Blocks,
}
  claim @accounts.sum(account => account.committed()) + @uncommitted == @total

// Returns none if the guarantees add up to more than the total. A disk's reserve is `reserve`
// blocks, or half of its guarantee if that's less.
pub fn Allowance.new(total: Blocks, guarantees: [Blocks], reserve: Blocks) -> Allowance? {
  claim (result is none) == (guarantees.sum() > total)
  claim if result is some(made) {
    made.total == total
      and made.accounts.size == guarantees.size
      and every disk, account in made.accounts {
        account.guaranteed == guarantees[disk]
          and account.held() == 0
          and account.reserve == min(reserve, account.guaranteed / 2)
      }
  }

  var accounts = List<Account>(), uncommitted = total
  for guaranteed in guarantees {
    if guaranteed > uncommitted { return none }
    uncommitted -= guaranteed
    accounts.push(Account { guaranteed, reserve: min(reserve, guaranteed / 2) })
  }

  Allowance { total, accounts, uncommitted }
}

pub spec fn Allowance.held(self) -> Int { @accounts.sum(account => account.held()) }

// The most that the disk could hold outside its reserve, given what the others hold now.
pub fn Allowance.ceiling(self, disk: Size) -> Int {
  require disk < @accounts.size

  account = @accounts[disk]
  max(account.ordinary, account.floor()) + @uncommitted
}

// How many more blocks the disk may take outside its reserve, if it's asked to stay within `limit`.
pub fn Allowance.ordinary_room(self, disk: Size, limit: Blocks) -> Size {
  require disk < @accounts.size

  account = @accounts[disk]
  max(min(max(limit, account.floor()), @ceiling(disk)) - account.ordinary, 0)
}

// How many more blocks the disk may take from a write. Only a small one may use the reserve.
pub fn Allowance.room(self, disk: Size, limit: Blocks, is_small: Bool) -> Size {
  require disk < @accounts.size

  spec mine = @accounts[disk]

  // Whatever the other disks hold, and whatever the limit, the guarantee is there to be used.
  claim mine.held() + result >= mine.guaranteed - if is_small { 0 } else { mine.reserve }
  claim if is_small { result >= mine.reserve - mine.reserved }
  claim @held() + result <= @total

  account = @accounts[disk]
  @ordinary_room(disk, limit) + if is_small { account.reserve - account.reserved } else { 0 }
}

// Counts new blocks against a disk, and leaves `kept` blocks of room outside its reserve. The
// reserve is used last.
pub fn Allowance.charge(
  edit self,
  disk: Size,
  blocks: Size,
  limit: Blocks,
  is_small: Bool,
  kept: Size = 0,
) {
  require disk < @accounts.size, kept <= @ordinary_room(disk, limit)
  require blocks <= @room(disk, limit, is_small) - kept

  claim @accounts[disk].held() == (old @accounts)[disk].held() + blocks
  claim @held() == (old self).held() + blocks
  claim is_small or @accounts[disk].reserved == (old @accounts)[disk].reserved
  claim if is_small and blocks == (old self).room(disk, limit, true) - kept {
    @accounts[disk].is_full(kept)
  }

  claim @ordinary_room(disk, limit) >= kept
  claim only_holdings_changed(old self, self, disk)

  ordinary = min(blocks, @ordinary_room(disk, limit) - kept)
  before = @accounts[disk]
  after = Account {
    ..before,
    ordinary: before.ordinary + ordinary,
    reserved: before.reserved + blocks - ordinary,
  }

  @uncommitted -= after.committed() - before.committed()
  @accounts[disk] = after
}

// Gives blocks back. The reserve is refilled first, whoever wrote the blocks that were saved.
// But small writes could take it all again each time, so it takes turns with writers who lack room.
pub fn Allowance.release(edit self, disk: Size, blocks: Size, shortage: Shortage = Shortage {}) {
  require disk < @accounts.size, blocks <= @accounts[disk].held()

  claim @accounts[disk].held() == (old @accounts)[disk].held() - blocks
  claim @held() == (old self).held() - blocks
  claim @accounts[disk].reserved
    <= max((old @accounts)[disk].reserved - max(blocks - shortage.blocks, 0), 0)
  claim only_holdings_changed(old self, self, disk)

  before = @accounts[disk]
  for_waiting = min(min(blocks, before.ordinary), min(before.due_to_waiting, shortage.blocks))
  reserved = min(blocks - for_waiting, before.reserved)
  due = max(before.due_to_waiting - blocks, 0)
    + reserved * if shortage.is_owed { owed_weight } else { 1 }
  after = Account {
    ..before,
    ordinary: before.ordinary - (blocks - reserved),
    reserved: before.reserved - reserved,
    due_to_waiting: min(due, shortage.blocks - for_waiting),
  }

  @uncommitted += before.committed() - after.committed()
  @accounts[disk] = after
}

spec fn only_holdings_changed(before: Allowance, after: Allowance, disk: Int) -> Bool {
  after.total == before.total
    and after.accounts.size == before.accounts.size
    and every at, account in after.accounts {
      account.guaranteed == before.accounts[at].guaranteed
        and account.reserve == before.accounts[at].reserve
        and (at == disk or account == before.accounts[at])
    }
}

// The blocks held never exceed the allowance. They wouldn't even if every disk that's below its
// guarantee filled it at once.
pub proof fn never_overdrawn(allowance: Allowance) {
  claim allowance.accounts.sum(account => account.held()) <= allowance.total
  claim allowance.accounts.sum(account => max(account.held(), account.guaranteed))
    <= allowance.total
}
