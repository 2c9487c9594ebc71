// The group of replicas: who leads it, and what makes a majority of it.

// Replicas are numbered from 0.
pub type ReplicaId = Size
pub type GroupSize = Size where it >= 1

// The switch begins a new session each time that it restarts.
pub type Session = Size

// A period with one leader and one session. Views are ordered by session, and then by term.
pub data View { session: Session = 0, term: Size = 0 }

pub View is Ordered

pub fn View.leader(self, group_size: GroupSize) -> ReplicaId {
  claim result < group_size

  @term % group_size
}

// Who a replica is.
pub data Seat { id: ReplicaId, group_size: GroupSize } where id < group_size

// The rest of the group.
pub fn Seat.others(self) -> List<ReplicaId> {
  List.filled_by(@group_size - 1, at => if at < @id { at } else { at + 1 })
}

// A set of replicas. It has one flag for each, so that a repeated vote can't count twice.
pub data Votes { flags: List<Bool> }

pub fn Votes.new(group_size: GroupSize) -> Votes { Votes { flags: List.filled(group_size, false) } }

pub fn Votes.everyone(group_size: GroupSize) -> Votes {
  Votes { flags: List.filled(group_size, true) }
}

pub fn Votes.add(edit self, voter: ReplicaId) { @flags[voter] = true }

pub fn Votes.is_majority(self) -> Bool {
  claim result == (@flags.count(flag => flag) > @flags.count(flag => not flag))

  2 * @flags.count(flag => flag) > @flags.size
}

pub fn Votes.voters(self) -> List<ReplicaId> { @with_flag(true) }

pub fn Votes.absentees(self) -> List<ReplicaId> { @with_flag(false) }

fn Votes.with_flag(self, wanted: Bool) -> List<ReplicaId> {
  claim if not @flags.has(wanted) { result.is_empty() }

  var ids = List<ReplicaId>()
  for id, flag in @flags {
    if flag == wanted { ids.push(id) }
  }

  ids
}

// Any two majorities share a replica. That's how a new leader learns what an old one agreed.
pub proof fn majorities_overlap(a: Votes, b: Votes) {
  require a.flags.size == b.flags.size, a.is_majority(), b.is_majority()
  claim any id in 0..a.flags.size { a.flags[id] and b.flags[id] }
}

test "half isn't a majority, however often it votes" {
  var votes = Votes(4)
  for voter in [0, 3, 3, 0] { votes.add(voter) }
  expect not votes.is_majority()
  expect votes.voters() == [0, 3] and votes.absentees() == [1, 2]

  votes.add(1)
  expect votes.is_majority()
}

expect Seat { id: 1, group_size: 4 }.others() == [0, 2, 3]
expect View { session: 1, term: 0 } > View { session: 0, term: 9 }
expect View { session: 7, term: 4 }.leader(3) == 1
