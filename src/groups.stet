// Which vacancies, or which names of employers, have been merged. Each is alone until it is.
import server/store

data ByLeader<K: store.SavedKey> { leader: store.Index<K> }

ByLeader<K> is store.Indexes<K, K> {
  fn add_keys(edit self, _member: K, leader: K) { @leader.add(leader) }
}

// One member of each group is its leader, and stands for all of them.
pub type Groups<K: store.SavedKey> {
  leaders: store.Table<K, K, store.InMemory, ByLeader<K>> = store.Table(),
}

pub Groups<K: store.Row> is store.Tables

pub fn Groups.new() -> Groups<K> { Groups {} }

pub spec fn Groups.leader_of(self, member: K) -> K { @leaders.row(member) else member }

pub spec fn Groups.are_one(self, a: K, b: K) -> Bool { @leader_of(a) == @leader_of(b) }

// Nothing that was one has been split.
pub spec fn Groups.keeps(self, before: Groups<K>) -> Bool {
  every a: K {
    every b: K {
      if before.are_one(a, b) { @are_one(a, b) }
    }
  }
}

// The groups of these two have become one, and no others have changed.
pub spec fn Groups.joins(self, before: Groups<K>, first: K, second: K) -> Bool {
  leader = @leader_of(first)
  (leader == before.leader_of(first) or leader == before.leader_of(second)) and every member: K {
    is_joined = before.are_one(member, first) or before.are_one(member, second)
    @leader_of(member) == if is_joined { leader } else { before.leader_of(member) }
  }
}

pub fn Groups.leader(self, member: K) -> K {
  claim result == @leader_of(member)

  @leaders.get(member) else member
}

pub fn Groups.lowest(self, member: K) -> K {
  leader = @leader(member)
  @leaders.all_with_key(it => it.leader, leader).limit(1).keys().first() else leader
}

pub fn Groups.size_of(self, member: K) -> Int {
  max(@leaders.count_by(it => it.leader, @leader(member)), 1)
}

pub fn Groups.merged_count(self) -> Int { @leaders.size() }

// Returns up to `limit` of the members that have been merged, in order.
pub fn Groups.merged_after(self, after: K?, limit: Int) -> List<K> {
  @leaders.all().after(after).limit(limit).keys()
}

// Moves one member's group into another's. That writes a row for each that moves, so move the
// smaller group, or a chain of merges takes quadratic time.
pub fn Groups.move(edit self, moving: K, staying: K) {
  claim @joins(old self, moving, staying) and @leader_of(staying) == (old self).leader_of(staying)
  claim if (old self).are_one(moving, staying) { identical(self, old self) }

  (was, leader) = (@leader(moving), @leader(staying))
  if was == leader { return }

  if not @leaders.has(leader) { @leaders.insert(leader, leader) }
  if not @leaders.has(was) { @leaders.insert(was, leader) }
  members = @leaders.all_with_key(it => it.leader, was).keys()
  spec before = @leaders
  prove every member: K { members.has(member) == (before.row(member) == some(was)) }
  for done, member in members {
    invariant every other: K {
      @leaders.row(other)
        == if members[..done].has(other) { some(leader) } else { before.row(other) }
    }

    @leaders.put(member, leader)
  }

  prove every member: K {
    @leader_of(member)
      == if (old self).leader_of(member) == was { leader } else { (old self).leader_of(member) }
  }
}
