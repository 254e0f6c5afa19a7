// Which vacancies, or which names of employers, have been merged. Each is alone until it is.
import server/store

data ByLeader<K: store.SavedKey> { leader: store.Index<K> }

ByLeader<K> is store.Indexes<K, K> {
  fn add_keys(edit self, _member: K, leader: K) { @leader.add(leader) }
}

// One member of each group is its leader, and stands for all of them.
pub type Groups<K: store.SavedKey> {
  leaders: store.Table<K, K, store.InMemory, ByLeader<K>> = store.Table(),
}

pub Groups<K: store.Row> is store.Tables

pub fn Groups.new() -> Groups<K> { Groups {} }

pub spec fn Groups.leader_of(self, member: K) -> K { @leaders.row(member) else member }

pub spec fn Groups.are_one(self, a: K, b: K) -> Bool { @leader_of(a) == @leader_of(b) }

pub fn Groups.leader(self, member: K) -> K {
  claim result == @leader_of(member)

  @leaders.get(member) else member
}

pub fn Groups.lowest(self, member: K) -> K {
  leader = @leader(member)
  @leaders.all_with_key(it => it.leader, leader).limit(1).keys().first() else leader
}

pub fn Groups.size_of(self, member: K) -> Int {
  max(@leaders.count_by(it => it.leader, @leader(member)), 1)
}

// Moves one member's group into another's. That writes a row for each that moves, so move the
// smaller group, or a chain of merges takes quadratic time.
pub fn Groups.move(edit self, moving: K, staying: K) {
  (was, leader) = (@leader(moving), @leader(staying))
  if was == leader { return }

  if not @leaders.has(leader) { @leaders.insert(leader, leader) }
  if not @leaders.has(was) { @leaders.insert(was, leader) }
  for member in @leaders.all_with_key(it => it.leader, was).keys() { @leaders.put(member, leader) }
}
